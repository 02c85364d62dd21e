# Goodnight Again, Uncle

A scrolling chalk story about random walks. Uncle Ivo and Uncle Otto toss coins for every step home
from a wedding, and must say goodnight whenever they meet. Their niece Polly chalks one night in a
lane, one in a grid of streets and one among the stars, with a thousand other nights behind each.

Scroll to read it. At the end, pick a step with the slider or on the chart, and press a coin to turn
it over. Polly has four hints. The form at the bottom, or `?seed=12` in the address, tells the story
with other coins.

    stet run --watch    # serves it at http://127.0.0.1:8080
    stet prove
    stet test           # the page tests need Chromium
    stet release        # writes the site to site/dist

It's written in Stet, whose pages are experimental. It has been tried only in Chromium.

## How the walk works

- A night is 100 steps. For each, an uncle tosses one coin per axis and moves one pace along every
  axis: copper for north or south, then silver for east or west, then gold for up or down.
- They meet when they're in the same place at the same step. The goodnight at the door isn't counted,
  and "never" means "not by dawn". A gap runs from the door or a goodnight to the next one or dawn.
- The three nights that are told are picked to suit the story, from pools that the seed tosses. The
  thousands behind them are tossed separately and aren't picked. The page says so.
- One coin is turned at a time, and the reader may try as often as they like. A new seed or a reload
  puts it back. A seed in the address that isn't a whole number is ignored.
- The remark about Pólya is his theorem, and doesn't come from the simulation. The cover, the chapter
  openings and the ending are illustrations.

## The rules, and what holds them

**Turning a coin leaves all other tosses alone.** Proved: that coin changes face and no other does.
Its owner moves two paces along one axis from that step on, and nothing else moves.

**At least one coin always reunites them.** Proved for every seed's story: the uncles never meet in
the night among the stars, and they do once its lucky coin is turned. So they do for any coin of the
same owner, metal and face, up to their near miss. If none of a seed's 1,500 candidate nights could be
mended, a fixed spare night would be told, and that one isn't tossed from the seed. That seeds don't
need it is only tested, as is that the hints name the lucky coin and the buttons turn the coin shown.

**Every figure and sentence agrees with the walks.** Partly proved:

- Each path follows its coins, and a night's goodnights are exactly the steps at which the uncles are
  together, in order.
- Piling up nights loses none, counts each pile rightly, and gives no two the same spot in a pile.

The rest is only tested: which way a face points, which pile a night goes on, the totals, gaps and
distances, the fairness of the coins, and all of the words and drawing. Sentences such as "most pairs
never meet again" are chosen by the counts. For a few seeds, page tests read back the strokes, dots,
curves and numbers, and compare them with a slow walk that counts heads (`by_hand.tests`).

The proofs are about calls that return, and don't show that the page never panics.

## The code, in site/src

| | |
|-|-|
| The rules | `night`, `parting`, `tally`, `story` |
| The words | `prose`, `crowd_prose`, `coin_prose`, `quarrels`, `hints` |
| The state | `reading` follows the seed and the scrolling through `script`, and `mending` has the coin |
| The text column | `passages`, `tray`, `colophon` |
| The slate | `slate` chooses a picture. `camera`, `heaps` and `chalk` do the geometry, and `alphabet` is Polly's handwriting |

The page uses Stet's look and the browser's own slider. Of Stet's other parts, extra/zoomable was left
out because a drag on the slate has to scroll the story, and tabs because the chapter links move
through one page and don't switch panels. There's no table, dialog or menu.
