# Reviews

## 2027-01-08, at 2905a12

**No bug found.** The served page was tried in Chromium, and in no other browser.

- **Figures.** For seeds 1864, 25, 0, -7, 777 and 31337, a separate script walked the same coins. The page
  agreed with it on the totals and averages, the first nights of every pile (about 1,300 openings), the
  counts of places, the nights that are offered, the verdicts and the endings' counts. The last hint's coin
  won each puzzle tried, and a reload gave the same paths, verdict and ending.
- **Addresses.** Parts that are repeated, padded, cut short or out of range, the largest and smallest
  seeds, a `#`, a tab opened in the background, and a reload on a slowed processor.
- **Changing one's mind.** Back and Forward across coins, chapter links, tellings, reloads and another
  page. Leaving the tray during a wipe, the same link twice, and Enter held down on a coin.
- **Windows.** Opening five addresses in 20 sizes from 320 by 256 to 1920 by 1080, winning night 6 by touch
  at 390 by 760, and turning the phone. Polly's verdict or remark was in sight whenever an address opened.

### For the owner to decide

1. **A spoiled seed gives a friend another story, without a word.** `?seed=25&coin=27-ivo-copper` says "No
   goodnight". `?seed=25x&coin=27-ivo-copper` becomes `?seed=1864&coin=27-ivo-copper`, and says "And at step
   53, bump!" A seed too large to read, such as twenty nines, is dropped in the same way. README.md says
   that a bad seed is ignored, so this looks deliberate. But a spoiled `night` or `coin` gets "I couldn't
   follow that address". Should a spoiled seed that comes with one of them get that too?
2. **The address isn't always "at once".** After Enter had been held on a coin for ten seconds, the address
   was up to half a second behind each further press. It always caught up, and the tray stayed right.

## 2027-01-08, at 0fab1a5

**No bug found.** This review looked where the last one didn't, and used the release build, in Chromium only.

- **The slate, at 390 by 760.** No label touched another or left the slate: on the charts of seeds 1 to 239,
  at every step of the walks of 12 seeds, or with any of seed 1864's 3,000 nights open. Each of those nights
  drew as many goodnights and places as Polly said, and her report was in sight.
- **The puzzle.** The last hint's coin won all 459 of seed 1864's offered nights, with the verdict and the way
  on in sight. All 600 coins were turned in three puzzles. Each changed no other on the tray, every coin that
  the third hint promised won, and the wins came to the endings' 54, 50 and 76. At a script's pace the
  address lagged, as in point 2 above.
- **Hands and keys.** Double presses in nine windows, a drag released off the chart, reading by the space
  bar alone, Tab after a button is disabled, and odd text in the seed box.
- **The browser.** Back with its page cache off, larger text, high contrast, square and 4K windows, and 31
  tellings in a row, which didn't grow slower or use much more memory.

### For the owner to decide

1. **A key that should scroll throws the reader back a chapter.** At 1280 by 800, open a night at the lane's
   piles, click "Next night", and scroll on to the streets with the wheel. Press Space to read on: the page
   jumps back 9,000 pixels, and opens another night. It jumps back too on Space after "Previous goodnight",
   and on Down or Page Down after the list of piles. After "Next goodnight", Space does nothing. README.md
   says that these controls keep the focus. Should they still keep it once they're out of sight?
2. **Ivo keeps the umbrella in open nights where they meet.** Among the stars, Polly says that he'll give it
   back "the next time they bump into each other", and on the tray he does. But open night 225 or 953 of seed
   1864, on pile 2: after two goodnights, he still holds it at dawn. Is her promise only for the tray?
3. **Two goodnights can still look like one star.** Those same two nights say "2 goodnights", and each shows
   one slightly thick star. The places differ, but lie almost one behind the other, so she gives no count of
   places. It looks like the miscount that TICKET.md raised for night 358 in the streets.
4. **The slate is hard to read in a light high-contrast theme.** With forced colors, it turns a speckled
   white. The yellow piles, "met again" and the compass's "east" nearly vanish, and "the white pile" is drawn
   in black. Nothing promises this mode, and Polly's words can still be read.
