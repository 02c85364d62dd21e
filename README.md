# Goodnight Again, Uncle

A scrolling chalk story about random walks. Uncle Ivo and Uncle Otto toss coins for every step home
from a wedding, and must say goodnight whenever they meet. Their niece Polly chalks one night in a
lane, one in a grid of streets and one among the stars, with a thousand other nights behind each.

Scroll to read it, or press a walk's buttons to go from one goodnight to the next. Choose a pile to
open any of the thousand nights. At the end, pick a step with the slider or on the chart, and press a
coin to turn it over. Polly has four hints. Copy the address to send a friend your coin. The form at the
bottom, or `?seed=12` in the address, tells the story with other coins.

    stet run --watch    # serves it at http://127.0.0.1:8080
    stet prove
    stet test           # the page tests need Chromium
    stet test --scripts # also checks the slate in forced colors, which needs Python
    stet release        # writes the site to site/dist

It's written in Stet, whose pages are experimental. It has been tried only in Chromium.

## How it's read

- The walks in the lane and the streets have "Previous goodnight" and "Next goodnight". Each scrolls to
  the nearest goodnight before or after the step that's shown, or else to the door or dawn. Previous
  at the door and Next at dawn do nothing, and look unavailable. They stay at the foot of the window
  while their walk is being read, and keep the focus.
- A control keeps the focus only while it's in sight. Once it has been scrolled out of the window, behind
  the slate or a chart's controls, or has faded with its passage, no key works it: the keys that scroll go
  on from where the reader is, and Enter does nothing. It takes a click or Tab to get the focus back. That's
  so even if it was the page that scrolled, to show a hint or a verdict in a very small window.
- No goodnight in the lane or the streets has the same exchange as the door, or as any of the three
  before it. Once the quarrel is over, weary lines come round again.
- Every telling begins afresh, even of the same seed: no night open, and Polly's own on the tray, at step
  30, with no coin turned and no hints. So does a reload, except for the puzzle that's in the address.
  Scrolling back and the chapter links leave it all alone.
- On the last chart or the slider, a tap or a sideways drag picks a step, and a finger that scrolls only
  scrolls. The mouse picks a step as soon as it's pressed.
- Both endings are true of any night, even the spare one, which isn't tossed.
- Wherever paths are drawn, a compass shows that age's ways, clear of the uncles. Its arrows are a pace
  each, all enlarged alike. Among the stars it circles with the view, and Polly says why paths can cross
  without a meeting.
- The charts' labels are easy to read at 390 by 760, and none overlaps another.
- The slate keeps its dark ground and all its chalks in a high-contrast theme, light or dark. The words and
  controls beside it follow the theme.
- Polly says "Most pairs never meet again", though she has counted only to dawn.

### Opening a night

- Each age's nights are numbered 1 to 1,000, in the order that they're chalked in. On its two charts of
  piles, a click or tap anywhere in a pile's column opens that pile's first night. A finger that scrolls
  only scrolls. There are no columns to press while the dots are being chalked, or are in the air.
- A list of the piles, with their counts, does the same for a keyboard or a finger. It stays at the foot
  of the window while its chart is on the slate, with "Previous night", "Next night" and "Close this
  night". Those keep the focus, and look unavailable when they'd do nothing.
- A pile runs from most goodnights to fewest, or from longest gap to shortest. Ties go to the lower
  number. Choosing an empty pile closes any open night, and Polly says that it's empty.
- The open night is drawn whole in place of Polly's. The view moves to fit it, the thousand fade behind
  it, and its dot is ringed. Goodnights that are said in the same place have their stars in the same place.
- She gives its number, its place in the pile, its goodnights and its longest gap, and a screen reader
  hears that once. A choice scrolls the page if her words are out of sight, or the dots haven't landed.
- If some of its goodnights share a star, she says how many places they were said in. In the lane none
  do, since time runs across the slate there. Among the stars, if they were said in two places or more,
  she adds that from here one star may hide another.
- Otto has the umbrella in an open night among the stars that has a goodnight. In any other, Ivo has it.
- Each age remembers its own open night, and shows it only at its two charts. The ring, the place and
  the buttons follow its dot from one chart to the other.
- With no night open, the pile where Polly's would fall is boxed, and gets no dot. She says how many of
  the thousand have more goodnights, or a longer gap. The charts of gaps have a key to white and yellow.
- The piles and the open nights always show the coins as they first fell.

### Mending another parting

- Among the stars, Polly says how many of the white pile one coin could reunite. Just those nights offer
  "Try a coin on this night". It takes the reader and the focus to the tray, and begins that puzzle
  afresh, even if it's already there. "Back to Polly's night" does the same for hers.
- The paths, coins, chart, hints, verdict and endings are then that night's. The tray, the passage before
  it and the endings give its number. Its hints lead to its last near miss.
- For any other parted pair there, she gives the fewest coins that it would take, and the earliest step
  after the door at which that many would do.
- Opening or closing a night leaves the puzzle alone.
- When another night is won, the verdict and "Hear what they say" are in sight together at 390 by 760.
  If they aren't, the page scrolls to them, unless the reader has left the tray. The verdict comes first
  in a window too small for both.

### Sending a friend your coin

    ?seed=1864&night=6&coin=4-ivo-silver

- `night` is the number of the night on the tray, and is left out for Polly's own. `coin` is the turned
  coin's step, owner and metal, and is left out when none is turned. The seed is always written with them.
- A seed is a whole number from -9223372036854775808 to 9223372036854775807. Any other is too large.
- If an address repeats `seed`, `night` or `coin`, the first one counts.
- The address follows the tray at once, without moving the page or the focus, or adding to the history.
  After Enter has been held down on a coin, it may lag a little before it catches up.
  Hints, the slider and open nights stay out of it. Writing it drops a chapter's `#` and anything else.
- Opening or reloading an address with either part starts at the tray, whatever its `#`, with that night
  and no hints. The tray is at the coin's step, or else at step 30. The path is already redrawn, the uncles
  stand where they met or at dawn, and Polly gives her verdict, which is scrolled into sight.
- Back and Forward bring the puzzle that their address names, in the same way, but the browser chooses
  where to scroll. If that puzzle is already on the tray, its hints and slider are left alone.
- Polly can't follow a part that's empty or misspelled, a step or a night that there isn't, or a night
  that she wouldn't offer, because they meet in it or no one coin reunites them. She says so at the tray,
  which has her own night with no coin turned, and the address keeps just its seed. Her remark goes when a
  coin is turned, or another puzzle or telling begins.
- Nor can she follow a `night` or `coin` whose `seed` is empty, too large or not a whole number. She says so
  in the same way, in the story of seed 1864, and the address becomes `?seed=1864`. No `seed` at all means 1864.
- A seed that's spoiled into another whole number, or lost altogether, can't be noticed. The friend then gets
  that seed's story, or 1864's, with no remark. The same goes for a night or coin that's spoiled into another.
- A friend who opens a copied address sees the same night, turned coin, verdict and ending. An address
  with only a seed starts at the cover, or at its `#`.

## How the walk works

- A night is 100 steps. For each, an uncle tosses one coin per axis and moves one pace along every
  axis: copper for north or south, then silver for east or west, then gold for up or down.
- They meet when they're in the same place at the same step. The goodnight at the door isn't counted,
  and "never" means "not by dawn". A gap runs from the door or a goodnight to the next one or dawn.
- The three nights that are told are picked to suit the story, from pools that the seed tosses. The
  thousands behind them are tossed separately and aren't picked. The page says so. If no night in the
  lane's pool or the streets' suits, the busiest of those that are true to their age is told.
- One coin is turned at a time, and the reader may try as often as they like.
- A seed in the address that isn't a whole number is ignored, unless a night or a coin comes with it.
- The remark about Pólya is his theorem, and doesn't come from the simulation. The cover, the chapter
  openings and the ending are illustrations.

## The rules, and what holds them

The proofs are about the functions that work out nights and numbers, and none is about the page itself.
So for every rule below, it's only tested that the page asks about the right night, puts each answer in
the right sentence, and draws it rightly. The tests compare the page with a slow walk that counts heads
(`by_hand.tests`).

### Turning a coin leaves all other tosses alone

Proved:

- The coin changes face and no other does. Its owner moves two paces along one axis from that step
  on, and nothing else moves.
- For any night on the tray, with any coin turned or none, the night that's worked out for the slate
  differs from it in just that coin.

Only tested: that earlier moves leave no trace, which page tests check after every event; that a button
turns the coin that it shows; and that every telling puts the coin back. `moves.tests` reads the page
after each move in three shuffled runs of presses, hints, drags, other nights, rereadings, retellings
and reloads.

### At least one coin always reunites them

Proved:

- Every seed has a story, and in Polly's night among the stars the uncles never meet. That night has a
  lucky coin. Turning it makes them meet, at a step that's called the near miss.
- The same holds of any night that can be put on the tray.
- The facts behind the hints. At the near miss they're one coin apart. The lucky coin's owner is two
  paces from the other, the way that its face points, and level on the other axes. Any coin of the
  same owner, metal and face, up to that step, closes that gap, and no later coin or other metal does.
- Given some nights to choose from, Polly takes one of them, unless no one coin would mend any. Only then
  does she take a spare night that's laid out by hand, and it's marked as the spare.

Only tested: that she chooses from nights that the seed tossed, and that the closing passage owns up to
a spare night. She has 1,500 to choose from, and nearly half of all nights can be mended, so no seed is
known or expected to need the spare. Its sentence and endings are tested by themselves, not on the page.

### Any of the thousand can be opened

Proved, for any crowd:

- On each chart, every night is listed for exactly one pile, which is the one that its dot is on. Each
  pile's list is in order, and has no night twice.
- A night's place is its place in that list, and the nights that are worked out for Previous and Next
  are its neighbors there, or none at the ends.
- The nights with more goodnights than a given one, or a longer gap, are counted rightly.

Only tested: that a click, the list or a button opens the night that was worked out; which pile is boxed;
and that a telling closes every night. What a screen reader hears is tested only by the page's markup.

### Just the pairs that one coin reunites are offered

Proved, for any night:

- It counts as mendable if it's among the stars, the uncles never meet, and turning one coin would reunite
  them. No other night does.
- A mendable night always makes a puzzle. Its near miss is the last step at which they're one coin apart.
- The fewest coins that would reunite them is found rightly, and so is the earliest step at which that
  many would do.

Only tested: that just the mendable nights get the offer, that the tray gets the night that was open, and
that it begins afresh.

### A friend sees what you saw

Proved, for any story:

- For Polly's night or any that's offered, with any coin turned or none, the `seed`, `night` and `coin`
  that are written for it read back as that same seed, night and coin.
- Whatever an address has for those three, reading them never panics, never gives a night that can't be
  mended, and never follows one of `night` and `coin` while dropping the other.
- A night or coin is followed only if the seed to be told is the very number that the address has, or is
  1864 because it has none. An address with neither is never refused.

Only tested: that the seed, night and coin get into the browser's address and out again; that the story
on the page is that seed's; that the address names what's on the tray, which page tests check after every
event; that the verdict and ending are then the same; which misspellings are refused; and the scrolling,
the focus, the history and Polly's remark.

### The whole quarrel can be heard

Proved:

- For any night and step, the stop that's worked out for Next or Previous is the nearest goodnight that
  way, or else dawn or the door. Going from stop to stop from the door reaches every goodnight, once
  each and in order, and from dawn reaches them in reverse.
- In the lane and the streets, the exchange for a goodnight of any number differs from the door's, and
  from those of the three numbers before it.

Only tested: that a press scrolls to just that stop, however quick it is, and that the page then reads as
if the reader had scrolled there, with the exchange for the latest goodnight.

### They're inseparable in youth, and the gaps grow long in middle age

A night is true to its age if no gap is over 25 steps in the lane, or one is 45 or more in the streets.

Proved: if any of the 200 nights that Polly picks from is true to its age, so is the one that she picks.

Only tested: that the story tells the night that she picked, and the check for "true to its age" itself,
which the claim shares with the code. It's left to chance that one of the 200 is. If none is, the busiest
is told, and the words follow it.

### Every figure and sentence agrees with the walks

Proved, for any coins:

- Each path follows its coins, and a night's goodnights are exactly the steps at which the uncles are
  together, in order.
- These are right for one night: the goodnights so far, the last meeting, how many places they meet in,
  and the longest gap, which is the earliest if there's a tie.
- These are right for a crowd: the total of goodnights, the most in one night, and the pairs still waiting
  at each step. So are the average longest gap and the steps for each goodnight, to the nearest step.
- "Coins apart" is the fewest coins that would have to be turned to bring the uncles together at that
  step: that many will do, and no fewer. It's 0 exactly when they meet. The nearest that they come
  after a turned coin is found rightly.
- The coins that the ending counts are exactly those of the 600 that would reunite them, each once.
- Each chapter has a thousand other nights, all of its own age. Each gets one dot, on the pile for its
  goodnights or its longest gap. The piles are counted rightly.

Only tested, besides the words and drawing:

- That heads is a pace north, east or up, and which metals an age has. The claims share these with the
  code.
- That a seed always tosses the same coins, and that they're fair. No claim says that a crowd's nights
  differ, or that they weren't picked.
- That the dots are drawn in their piles with no holes and none hidden.
- The piles' labels, the numbers written over them, and the charts' scales.
- The choice of sentence, such as "most pairs never meet again", which follows the counts.
- That a reader who counts an open night's stars gets Polly's number, unless she says that one may be
  hidden, and that the right uncle has the umbrella.

Page tests read a few ordinary seeds, and some odd ones (`odd_seeds.tests`): 1498 and 5803, where no
night suits and a busy one is told, 3882, where the uncles get 45 coins apart, and two of 18 digits.

### The page can be read in any window

Only tested, in windows from 320 by 256 up (`windows.tests`): words that stay put can be read to their
end, a walk's buttons and a chart's controls stay put and in sight, each control that Tab reaches in the
text is in sight, and a change of window keeps the reader's place. A chart's controls are 44 pixels high,
unless they're under the slate in a window less than 320 high.

A type sets a smallest size for chalk writing on the slate. Only tested: that this comes to 12px at 390 by
760, for one label; that labels there don't touch, for four seeds; that the compass matches the strokes
and keeps clear of the uncles; what a finger does, on an emulated touch screen; and that forced colors
change no pixel of the slate beside any passage (`test/forced_colors.py`), in Chromium's emulation of them.

### No key works a control that's out of sight

Only tested (`reading.tests`): every control in the text is scrolled away, at 1280 by 800 and 390 by 760.
It has the focus while it's seen, and after that, keys only scroll.

### Panics

A panic is an error that stops part of the page. Tossing a seed's story is proved to end, and never to
panic. Most other proofs say that an answer is right if there is one, and not that there will be one.
So it's only tested that the rest of the page doesn't panic.

## The code, in site/src

| | |
|-|-|
| The rules | `night`, `parting`, `tally`, `story`, `stops`, `ranking`, `link`, and `fewest_coins`, which is all proofs |
| The words | `prose`, `crowd_prose`, `night_prose`, `coin_prose`, `quarrels`, `hints` |
| The state | `reading` follows the seed and the scrolling through `script`, `focus` takes the keys from a hidden control, `opening` has the open nights, and `mending` has the puzzle and keeps it in the address |
| The text column | `passages`, `picker`, `tray`, `colophon` |
| The slate | `slate` chooses a picture. `camera`, `heaps` and `chalk` do the geometry, and `alphabet` is Polly's handwriting |

The page uses Stet's look and the browser's own slider and select. Of Stet's other parts, extra/zoomable
was left out because a drag on the slate has to scroll the story, and tabs because the chapter links move
through one page and don't switch panels. The piles are a short list of plain words, so they need
neither combobox's typing nor menus' markup. There's no table or dialog.
