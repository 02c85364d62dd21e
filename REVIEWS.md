# Reviews

## 2027-01-08, at 2905a12

**No bug found.** The served page was tried in Chromium, and in no other browser.

- **Figures.** For seeds 1864, 25, 0, -7, 777 and 31337, a separate script walked the same coins. The page
  agreed with it on the totals and averages, the first nights of every pile (about 1,300 openings), the
  counts of places, the nights that are offered, the verdicts and the endings' counts. The last hint's coin
  won each puzzle tried, and a reload gave the same paths, verdict and ending.
- **Addresses.** Parts that are repeated, padded, cut short or out of range, the largest and smallest
  seeds, a `#`, a tab opened in the background, and a reload on a slowed processor.
- **Changing one's mind.** Back and Forward across coins, chapter links, tellings, reloads and another
  page. Leaving the tray during a wipe, the same link twice, and Enter held down on a coin.
- **Windows.** Opening five addresses in 20 sizes from 320 by 256 to 1920 by 1080, winning night 6 by touch
  at 390 by 760, and turning the phone. Polly's verdict or remark was in sight whenever an address opened.

### For the owner to decide

1. **A spoiled seed gives a friend another story, without a word.** `?seed=25&coin=27-ivo-copper` says "No
   goodnight". `?seed=25x&coin=27-ivo-copper` becomes `?seed=1864&coin=27-ivo-copper`, and says "And at step
   53, bump!" A seed too large to read, such as twenty nines, is dropped in the same way. README.md says
   that a bad seed is ignored, so this looks deliberate. But a spoiled `night` or `coin` gets "I couldn't
   follow that address". Should a spoiled seed that comes with one of them get that too?
2. **The address isn't always "at once".** After Enter had been held on a coin for ten seconds, the address
   was up to half a second behind each further press. It always caught up, and the tray stayed right.
