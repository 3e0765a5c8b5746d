# Reviews

## 2027-01-08: independent review
No bug found.

### What was tried
- **A real browser.** In Chromium, every rest of 1 to 200 with interludes, and a sample of those up
  to 1,000, had the right caption and number of dots, with none touching or off the screen. So did
  `--repeat` on its fourth round, paces of 1ms and 1h, and 4:3 and upright windows.
- **Moves.** A separate checker found rule 5 and the two rules about neighbors kept in all 7,998
  moves up to 4,001, with and without interludes. test/playback.py's checks passed up to 693.
- **Layout.** No check stopped the program on any single number up to 6,000, any count from 1 to
  at most 300, 300 random steps up to 150,000, or a few numbers around a million.
- **The command line and the output.** Odd numbers and paces, a link, a named pipe, a closed pipe,
  a full device, a write that fails partway, two runs saving one file, and a kill during a save.
  Each gave the right file, or left the old one alone.
- **What the claims permit.** A copy with oval rings, and captions off the screen, passed every proof
  and test. Both are tested now. The claim about colors would allow one color for all, and stops
  short of the circles in the file, so README.md now says less about it.

### For the owner to decide
The owner has since settled all five, and NOTES.md has the rules.

1. **Should a huge range be refused?** It has no limit, as README.md says, so a slip of the finger
   gets no message. `dots 1000000000` took 3 GB of memory in 4 seconds, and `dots 1 100000` was still
   silent after 30. Both were stopped by hand. A limit would prevent that, but the spec gives none.
2. **Should it warn of a count that's too long to play well?** In Chromium without a GPU, with
   interludes, 1 to 100 played at 60 frames a second, the end of 1 to 500 at 13, and the end of 1 to
   1,000 at 6. 1 to 2,000 took 46 seconds to open, and by then its first two pictures had gone by.
3. **Should it warn of dots that are too small to count?** A prime is always one ring. At 1600 by
   900, its dots are under a pixel apart from 317, and under a pixel wide from 1,861. `dots 10007`
   looks blank above its caption. The alternative to a warning is to give up the single ring.
4. **Do hundreds of groups each need a color?** The gap in NOTES.md is real: `dots 694` has 346 colors
   for 347 groups, and `dots 1994` has 771 for 997. The dots are by then too small for it to show,
   so we'd leave it.
5. **Should Ctrl-C clean up?** Stopping `--out x.svg` partway keeps the old x.svg, but leaves a hidden
   `.x.svg.….saving~` beside it (114 MB in our try) until the next save of that name. That's how
   Stet's library saves. The program could catch the signal and remove it.
