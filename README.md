# Goodnight Again, Uncle

This is a web page that tells a story about random walks, in chalk, as you scroll. Uncle Ivo and Uncle Otto toss coins
for every step home from a wedding, and must say goodnight whenever they meet. Their niece Polly draws their walk on a
slate at three ages: in a lane, in a grid of streets and among the stars. Behind each night she chalks a thousand others,
and piles them into two charts, by their goodnights and by their longest gap. Among the stars most pairs never meet
again, and you may *mend* such a night by turning over one coin so that they do.

## Run it, and mend a night

The page is written in Stet, whose pages are experimental, and it has been tried only in Chromium. This serves it:

    stet run --watch

1. Open <http://127.0.0.1:8080/?seed=1864>, click "One coin" under the slate, and scroll down to the six coins.
2. Move the slider to step 5, and press Otto's copper, which is the first of his three coins.
3. Polly wipes the old path and draws the new one. Then she gives her verdict: "Otto’s copper at step 5 now says south.
   And at step 53, bump! You’ve bought them another goodnight."

The address now ends in `?seed=1864&coin=5-otto-copper`, and you can send it to a friend. For a story with other coins,
use the form at the bottom of the page, or open `?seed=12`.

These commands check the page and build it:

    stet prove          # proves the claims
    stet test           # runs the tests, which need Chromium
    stet test --scripts # also checks the slate in forced colors, which needs Python
    stet release        # writes the site to site/dist

The rest of this file uses a few words of its own.

- The **seed** is the number that all of a story's coins are tossed from.
- A **telling** is one run of the story. Either button of that form begins a new one, even with the same seed.
- The **tray** is the passage with the slider, the six coins of one step and Polly's four hints. The night that's being
  mended there, which is Polly's own or one of the thousand, is "on the tray". With its turned coin, it's the **puzzle**.
- The uncles are so many **coins apart** if that many would have to be turned to bring them together. A **near miss** is
  a step at which they're one coin apart.
- The **spare night** is laid out by hand. Polly tells it among the stars if she has tossed no night that can be mended.
- The **white pile** has the nights with no goodnight.

## What is proved, and what is only tested

The proofs are about the functions that work out nights and numbers, and none is about the page itself. So it's always
only tested that the page asks about the right night, puts each answer in the right sentence, and draws it rightly. The
tests compare the page with a slow walk that counts heads (`by_hand.tests`). They read a few ordinary seeds, and some
odd ones (`odd_seeds.tests`): 1498 and 5803, where no night suits the story, 3882, where the uncles get 45 coins apart,
and two of 18 digits.

Tossing a seed's story is proved to end, and never to panic, which is to stop with an error. Most other proofs say that
an answer is right if there is one, and not that there will be one. So it's only tested that the rest doesn't panic.

### Turning a coin leaves all other tosses alone

It's proved that the coin changes face and no other does. Its owner moves two paces along one axis from that step on,
and nothing else moves. For any night on the tray, with any coin turned or none, the night that's worked out for the
slate differs from it in just that coin.

It's only tested that earlier moves leave no trace, which page tests check after every event, that a button turns the
coin that it shows, and that every telling puts the coin back. `moves.tests` reads the page after each move in three
shuffled runs of presses, hints, drags, other nights, rereadings, retellings and reloads.

### At least one coin always reunites them

These are proved:

- Every seed has a story, and in Polly's night among the stars the uncles never meet. That night has a lucky coin, and
  turning it makes them meet at a near miss. The same holds of any night that can be put on the tray.
- The facts behind the hints are true. At that near miss, the lucky coin's owner is two paces from his brother, the way
  that its face points, and level on the other axes. Any coin of the same owner, metal and face, up to that step, closes
  that gap, and no later coin or other metal does.
- Given some nights to choose from, Polly takes one of them, unless no one coin would mend any. Only then does she take
  the spare night, and it's marked as the spare.

It's only tested that she chooses from nights that the seed tossed, and that the closing passage owns up to a spare
night. She has 1,500 to choose from, and nearly half of all nights can be mended, so no seed is known or expected to need
the spare. Its sentence and endings are tested by themselves, and not on the page.

### Any of the thousand can be opened

These are proved for any crowd of nights:

- On each chart, every night is listed for exactly one pile, which is the one that its dot is on. Each pile's list is in
  order, and has no night twice.
- A night's place is its place in that list, and the nights that are worked out for Previous and Next are its neighbors
  there, or none at the ends.
- The nights with more goodnights than a given one, or a longer gap, are counted rightly.

It's only tested that a click, the list or a button opens the night that was worked out, that the right pile is boxed,
and that a telling closes every night. What a screen reader hears is tested only by the page's markup.

### Just the pairs that one coin reunites are offered

These are proved for any night:

- It counts as mendable if it's among the stars, the uncles never meet, and turning one coin would reunite them. No
  other night does.
- A mendable night always makes a puzzle, whose hints lead to its last near miss.
- The fewest coins that would reunite them is found rightly, and so is the earliest step at which that many would do.

It's only tested that just the mendable nights get the offer, and that the tray begins afresh with the one that was open.

### A friend sees what you saw

These are proved for any story:

- For Polly's night or any that's offered, with any coin turned or none, the `seed`, `night` and `coin` that are written
  for it read back as that same seed, night and coin.
- Whatever an address has for those three, reading them never panics, never gives a night that can't be mended, and
  never follows one of `night` and `coin` while dropping the other.
- A night or coin is followed only in the story of the very seed that the address has, or of 1864 if it has none. An
  address with no night or coin is never refused.

It's only tested that those three get into the browser's address and out again, that the story on the page is that
seed's, and that the verdict and ending are then the same. Page tests check after every event that the address names
what's on the tray. Which spellings are refused, the scrolling, the focus, the history and Polly's remark are only tested.

### The whole quarrel can be heard

It's proved for any night and step that the stop that's worked out for "Next goodnight" or "Previous goodnight" skips no
goodnight, and is itself one unless it's dawn or the door. Going from stop to stop from the door reaches every goodnight,
once each and in order, and from dawn reaches them in reverse. It's also proved that in the lane and the streets, the
uncles' exchange at any goodnight differs from the one at the door, and from the three before it.

It's only tested that a press scrolls to just that stop, however quick it is, and that the page then reads as if the
reader had scrolled there, with the exchange for the latest goodnight.

### They're inseparable in youth, and the gaps grow long in middle age

A night is true to its age if no gap is over 25 steps in the lane, or one is 45 or more in the streets. It's proved that
if any of the 200 nights that Polly picks from is true to its age, so is the one that she picks. It's left to chance that
one of them is. It's only tested that the story tells the night that she picked, and so is the check for "true to its
age" itself, which the claim shares with the code.

### Every figure and sentence agrees with the walks

These are proved for any coins:

- Each path follows its coins, and a night's goodnights are exactly the steps at which the uncles are together, in order.
- For one night, the goodnights so far, the last meeting, the number of places that they meet in and who has the
  umbrella are right. So is the longest gap, which is the earliest if there's a tie.
- For a crowd, the total of goodnights, the most in one night and the pairs still waiting at each step are right. So are
  the average longest gap and the steps for each goodnight, to the nearest step.
- The count of coins apart is right: that many will do, and no fewer. It's 0 exactly when they meet. The nearest that
  they come after a turned coin is found rightly.
- The coins that the ending counts are exactly those of the 600 that would reunite them, each once.
- Each age has a thousand other nights, all of its own age. Each gets one dot, on the pile for its goodnights or its
  longest gap, and the piles are counted rightly.

These are only tested:

- Heads is a pace north, east or up, and each age has its own metals. The claims share these with the code.
- A seed always tosses the same coins, and they're fair. No claim says that a crowd's nights differ, or weren't picked.
- The dots are drawn in their piles with no holes and none hidden.
- The piles' labels, the numbers written over them and the charts' scales are right.
- The choice of sentence, such as "Most pairs never meet again", follows the counts.
- A reader who counts an open night's stars gets Polly's number, unless she says that one may be hidden.

### The page can be read in any window, and no key works a hidden control

A type sets a smallest size for chalk writing on the slate. The other rules for windows, keys, fingers and the compass
are only tested, and these are the limits of those tests:

- The layout is tried in windows from 320 by 256 up (`windows.tests`).
- Every control in the text is scrolled out of sight at 1280 by 800 and at 390 by 760 (`focus.tests`).
- At 390 by 760, one label is measured to come to 12px, and four seeds' labels are checked not to touch.
- A finger is tried on an emulated touch screen.
- Forced colors are tried in Chromium's emulation, where they change no pixel of the slate beside any passage
  (`test/forced_colors.py`).

## The rules

### The walk

- A night is 100 steps. For each, an uncle tosses one coin per axis and moves one pace along every axis. The lane has
  copper for north or south, the streets add silver for east or west, and the stars add gold for up or down.
- They meet when they're in the same place at the same step. The goodnight at the door isn't counted. A gap runs from
  the door or a goodnight to the next one or dawn.
- "Never" means "not by dawn", even when Polly says "Most pairs never meet again".
- The three nights that are told are picked to suit the story, from pools that the seed tosses. The thousands behind them
  are tossed separately and aren't picked, and the page says so.
- If no night in the lane's pool or the streets' suits, Polly tells the busiest of those that are true to their age, or
  the busiest of all if none is. Her words follow the night that she tells.
- Ivo has the umbrella, except that among the stars Otto has it from their first goodnight on. That holds on the tray
  and in open nights too.
- Once the uncles' quarrel is over, weary lines come round again.
- The remark about Pólya is his theorem, and doesn't come from the simulation. The cover, the chapter openings and the
  ending are illustrations.

### Reading

- The walks in the lane and the streets have "Previous goodnight" and "Next goodnight". Each scrolls to the nearest
  goodnight before or after the step that's shown, or else to the door or dawn.
- A walk's buttons and a chart's controls stay at the foot of the window while their passage is being read. They keep
  the focus when they're pressed. A button that would do nothing, such as Previous at the door, looks unavailable.
- Each control that Tab reaches in the text is brought into sight, and it keeps the focus only while it's in sight. Once
  it has been scrolled out of the window, behind the slate or a chart's controls, or has faded with its passage, no key
  works it: the keys that scroll go on from where the reader is, and Enter does nothing. That's so even if it was the page
  that scrolled, to show a hint or a verdict in a very small window. It takes a click or Tab to get the focus back.
- Every telling begins afresh. No night is open, and Polly's own is on the tray, at step 30, with no coin turned and no
  hints. So does a reload, except for the puzzle that's in the address. Scrolling back and the chapter links leave it
  all alone.
- A finger that scrolls only scrolls, even if it starts on a chart or the slider.
- In any window, the controls at its foot are in sight, and words that stay put can be read to their end. A change of
  window keeps the reader's place. A chart's controls are 44 pixels high, unless they're under the slate in a window less
  than 320 high.
- Wherever paths are drawn, a compass shows that age's ways, clear of the uncles. Its arrows are a pace each, all enlarged
  alike. Among the stars it circles with the view, and Polly says why paths can cross without a meeting.
- The charts' labels are easy to read at 390 by 760, and none overlaps another.
- The slate keeps its dark ground and all its chalks in a high-contrast theme, light or dark. The words and controls
  beside it follow the theme.

### Opening a night

- Each age's nights are numbered 1 to 1,000, in the order that they're chalked in. On its two charts of piles, a click or
  tap anywhere in a pile's column opens that pile's first night. There are no columns to press while the dots are being
  chalked, or are in the air.
- A list of the piles, with their counts, does the same for a keyboard or a finger. Beside it are "Previous night", "Next
  night" and "Close this night". Choosing an empty pile closes any open night, and Polly says that it's empty.
- A pile runs from most goodnights to fewest, or from longest gap to shortest. Ties go to the lower number.
- The open night is drawn whole in place of Polly's. The view moves to fit it, the thousand fade behind it, and its dot
  is ringed.
- She gives its number, its place in the pile, its goodnights and its longest gap, and a screen reader hears that once. A
  choice scrolls the page if her words are out of sight, or the dots haven't landed.
- Goodnights that are said in the same place share a star, and she then says how many places they were said in. In the
  lane none do, since time runs across the slate there. Among the stars, if they were said in two places or more, she
  adds that from here one star may hide another.
- Each age remembers its own open night, and shows it only at its two charts. The ring, the place and the buttons follow
  its dot from one chart to the other.
- With no night open, the pile where Polly's would fall is boxed, and gets no dot. She says how many of the thousand have
  more goodnights, or a longer gap. The charts of gaps have a key to white and yellow.
- The piles and the open nights always show the coins as they first fell, and opening or closing a night leaves the
  puzzle alone.

### Mending a night

- One coin is turned at a time, and the reader may try as often as they like.
- On the last chart or the slider, a tap or a sideways drag picks a step. The mouse picks one as soon as it's pressed.
- Both endings are true of any night, even the spare one, which isn't tossed.
- Among the stars, Polly says how many of the white pile one coin could reunite. Just those nights offer "Try a coin on
  this night". It takes the reader and the focus to the tray, and begins that puzzle afresh, even if it's already there.
  "Back to Polly's night" does the same for hers.
- The paths, coins, chart, hints, verdict and endings are then that night's. The tray, the passage before it and the
  endings give its number.
- For any other pair on that pile, she gives the fewest coins that it would take, and the earliest step after the door at
  which that many would do.
- When one of the thousand is won, the verdict and "Hear what they say" are in sight together at 390 by 760. If they
  aren't, the page scrolls to them, unless the reader has left the tray. The verdict comes first in a window too small
  for both.

### The address

    ?seed=1864&night=6&coin=4-ivo-silver

- `seed` is a whole number from -9223372036854775808 to 9223372036854775807, and is 1864 if it's left out. `night` is the
  number of the night on the tray, and is left out for Polly's own. `coin` is the turned coin's step, owner and metal, and
  is left out when none is turned. If a part is repeated, the first one counts.
- The address follows the tray at once, without moving the page or the focus, or adding to the history. After Enter has
  been held down on a coin, it may lag a little before it catches up. The seed is always written, and hints, the slider
  and open nights never are. Writing the address drops a chapter's `#` and anything else.
- An address with no `night` or `coin` starts at the cover, or at its `#`.
- Opening or reloading one with either part starts at the tray, whatever its `#`, with that night and no hints. The tray
  is at the coin's step, or else at step 30. The path is already redrawn, the uncles stand where they met or at dawn, and
  Polly's verdict is scrolled into sight.
- Back and Forward bring the puzzle that their address names, in the same way, but the browser chooses where to scroll.
  If that puzzle is already on the tray, its hints and slider are left alone.
- Polly can't follow a `night` or `coin` that's empty or misspelled, a step or a night that there isn't, or a night that
  she wouldn't offer. She says so at the tray, which has her own night with no coin turned, and the address keeps just its
  seed. Her remark goes when a coin is turned, or another puzzle or telling begins.
- A `seed` that's empty, too large or not a whole number gives the story of 1864. By itself it gets no remark. If a
  `night` or `coin` comes with it, Polly says in the same way that she can't follow it, and the address becomes
  `?seed=1864`.
- A seed that's spoiled into another whole number, or lost altogether, can't be noticed. The friend then gets that seed's
  story, or 1864's, with no remark. The same goes for a night or coin that's spoiled into another.

## The code

The code is in site/src, and starts at `app.stet`. In it, a night's `index` counts from 0, and its number from 1.

| Part | Files |
|-|-|
| The rules | `night`, `tally`, `story`, `parting`, `piles`, `ranking`, `stops`, `umbrella` and `link` have the rules and their claims. `fewest_coins` is all proofs. |
| The words | `prose`, `crowd_prose`, `night_prose`, `coin_prose`, `hints` and `quarrels` have what Polly and the uncles say. |
| The reader | `telling` has the seed, `reading` follows the scrolling through `script`, and `opening` has the open nights. |
| The puzzle | `puzzle` has what's on the tray, `redrawing` moves the sleeve and the chalk, and `sending` keeps the address. `mending` has the reader's moves, which change all three. |
| What's in sight | `showing` scrolls to what Polly has just said, and `focus` keeps the control that has the keys in sight. |
| The text column | `passages` lays it out, with `picker`, `tray`, `colophon`, `pinned_bar` and `paragraphs`. `contents` has the chapter links. |
| The slate | `slate` chooses a picture. `camera`, `pile_layout` and `chalk` do the geometry, and `writing` and `alphabet` are Polly's handwriting. The other files each draw a picture, or a part of one. |
| The tests | Most are beside the file that they test. `windows`, `moves` and `odd_seeds` try the whole page. `page_helpers`, `slate_helpers` and the slow walk in `by_hand` are what they share. |

The page uses Stet's look and the browser's own slider and select. Of Stet's other parts, extra/zoomable was left out
because a drag on the slate has to scroll the story, and tabs because the chapter links move through one page and don't
switch panels. The piles are a short list of plain words, so they need neither combobox's typing nor menus' markup.
There's no table or dialog.
