# Reviews

## 2027-01-08: independent review
No bug found.

### What was tried
- **A real browser.** In Chromium, every rest of 1 to 200 with interludes, and a sample of those up
  to 1,000, had the right caption and number of dots, with none touching or off the screen. So did
  `--repeat` on its fourth round, paces of 1ms and 1h, and 4:3 and upright windows.
- **Moves.** A separate checker found rule 5 and the two rules about neighbors kept in all 7,998
  moves up to 4,001, with and without interludes. test/playback.py's checks passed up to 693.
- **Layout.** No check stopped the program on any single number up to 6,000, any count from 1 to
  at most 300, 300 random steps up to 150,000, or a few numbers around a million.
- **The command line and the output.** Odd numbers and paces, a link, a named pipe, a closed pipe,
  a full device, a write that fails partway, two runs saving one file, and a kill during a save.
  Each gave the right file, or left the old one alone.
- **What the claims permit.** A copy with oval rings, and captions off the screen, passed every proof
  and test. Both are tested now. The claim about colors would allow one color for all, and stops
  short of the circles in the file, so README.md now says less about it.

### For the owner to decide
The owner has since settled all five, and NOTES.md has the rules.

1. **Should a huge range be refused?** It has no limit, as README.md says, so a slip of the finger
   gets no message. `dots 1000000000` took 3 GB of memory in 4 seconds, and `dots 1 100000` was still
   silent after 30. Both were stopped by hand. A limit would prevent that, but the spec gives none.
2. **Should it warn of a count that's too long to play well?** In Chromium without a GPU, with
   interludes, 1 to 100 played at 60 frames a second, the end of 1 to 500 at 13, and the end of 1 to
   1,000 at 6. 1 to 2,000 took 46 seconds to open, and by then its first two pictures had gone by.
3. **Should it warn of dots that are too small to count?** A prime is always one ring. At 1600 by
   900, its dots are under a pixel apart from 317, and under a pixel wide from 1,861. `dots 10007`
   looks blank above its caption. The alternative to a warning is to give up the single ring.
4. **Do hundreds of groups each need a color?** The gap in NOTES.md is real: `dots 694` has 346 colors
   for 347 groups, and `dots 1994` has 771 for 997. The dots are by then too small for it to show,
   so we'd leave it.
5. **Should Ctrl-C clean up?** Stopping `--out x.svg` partway keeps the old x.svg, but leaves a hidden
   `.x.svg.….saving~` beside it (114 MB in our try) until the next save of that name. That's how
   Stet's library saves. The program could catch the signal and remove it.

## 2027-01-08: second review, after steps, lists and `--groups-of`
One bug found, in numbers far beyond a classroom's. None found in the new options.

### The bug: in Chromium, a very large number's dots pile up on a line
- **Input.** `dots 400000 --out a.svg`, opened in Chromium 156. This shows it, in about a minute:
  `chromium --headless --screenshot=a.png --window-size=1000,650 a.svg`.
- **Right answer.** Five alike groups, each holding its own dots. The count is within the limit, and
  SPEC.md says that no resting dots overlap, and that the nesting matches the factors exactly.
- **What it did.** The outlines and the caption are right. But the dots that belong to the right of
  x = 839, out of 1600, are drawn on top of each other on that upright line. That's 46% of them, and
  the upper right group is left empty. The run exits with 0. It warns that the dots are too small to
  see, but the line is plain to see. The positions in the file are right, so no test notices.
- **How far it goes.** 300000 has a short line, and 250000 looks right. A high-density screen gets it
  sooner: with `--force-device-scale-factor=2`, 200000 is as bad as 400000.
- **Small pictures in the same count** seem to suffer too. With `--numbers 8,499979`, the 8 shows as
  four dots. That was seen in a copy of the file with the later dots cut out, so that it would open.

### What was tried
- **The given cases,** and some 75 odd command lines: the edges of `--by`, `--numbers`, `--groups-of`
  and the limit, signs, spaces, line breaks, repeated options, two mistakes at once, and bad `--out`s.
- **Moves.** test/playback.py's checks passed on 7,058 random jumps up to 300, with and without
  `--groups-of` and interludes. A separate checker followed 63,000 moves up to 1,500. A table's groups
  always stayed whole between two multiples, including every step of the tables up to 24 × 40.
- **`--groups-of`.** 3,000 random pictures up to 12,000 had the right number of dots, and warned just
  when they should. 300 ranges gave the same file as their lists, and as without the option wherever
  it changed no caption. Pictures from the tables of 3, 7, 10 and 12 looked right in Chromium.
- **The largest inputs.** None of 385 lists near the limit panicked. The slowest took 13 seconds.

### For the owner to decide
The owner has since settled this, and the bug is mended. NOTES.md and README.md have the rules.

1. **May the files of very large numbers change?** The bug can't be mended while every count stays
   the same, byte for byte (rule 8 in NOTES.md). Such files barely open anyway: Chromium without a GPU
   gave no screenshot of `dots 1000000` in 3 minutes, or of `--numbers 14,300007 -i` in 5.
2. **Should `--numbers` refuse an item with a leading zero?** A teacher who types thousands with a
   comma, as in `--numbers "512, 1,024, 2,048"`, gets 512, 1, 24, 2 and 48, with no message.
   `--numbers 1,000` is refused, but only because its second item is 0.
3. **Should an option that's given twice be a mistake?** The last one wins, with no message. So
   `--numbers 6,12 --numbers 24` shows only 24, and `--groups-of 1 --groups-of 7` is accepted.
4. **Should the caption name N when N isn't prime?** With `--groups-of 10`, 40 is
   "40 = 2 × 2 × 5 × 2", "2 groups of 2 groups of 5 pairs". The four tens are there to point at, but
   no words say ten. NOTES.md has this as a rule, and it affects the tables of 4, 6, 8, 9, 10 and 12.
5. **Does a scattered ring matter?** The gap in NOTES.md is real, but only one of those 63,000 moves
   had it: `--numbers 232,220 --groups-of 29`, where one dot is parted from its run. We'd leave it.

## 2027-01-08: third review, of how counts play in real time
One bug found, in short counts that reach the thousands. None found in the pictures or the moves.

### The bug: a short count with 10,000 in it freezes Chromium, and skips pictures
- **Input.** `dots --numbers 10000,1000,100,10,1 --out a.svg`, as for a lesson on place value. Open
  it in Chromium 156, and let it play. To time the freeze, run
  `chromium --headless --screenshot=a.png --window-size=1000,650 a.svg`, which takes 50 seconds.
- **Right answer.** The five pictures in turn, in 18 seconds. Rule 6 in NOTES.md says that exactly
  the numbers asked for are shown. The count has about 1% of the dots that are allowed, and its dots
  are big enough to see. README.md says that it may play jerkily, but not that numbers go missing.
- **What it did.** It exited with 0, and gave no warning. In a recording of the screen, the window was
  blank for 6 seconds, and stuck on 10000 for 30 more. Then it showed 10 for half a second, and ended
  on 1. **1000 and 100 never appeared.** The times vary, but each of three plays lost those two.
- **Going up, too.** `--numbers 10,100,1000,10000,1000,100,10` froze for 27 seconds, and never showed
  10000 at rest, nor the two pictures after it. `--numbers 1,10,100,1000,10000` froze for 16 to 28.
- **How far it goes.** `--numbers 1000,100,10,1` plays well. Doubling up to 4096 stalls for up to 4
  seconds. `1000 10000 --by 1000` lost eight of its ten pictures, and `--numbers 6,15,100000` hadn't
  opened after 7 minutes. Those last two warn, but only of tiny dots.
- **It isn't the number of dots alone.** The still `dots 20000` gives a screenshot in 2 seconds.
  `--numbers 20000,20000`, in which no dot moves, gave none in 100. A copy of that file, edited to
  draw the same dots another way, took 2. We didn't try such a copy with dots that move.
- All of this was in headless Chromium without a GPU, the only browser at hand. The values in the
  file are right, and no test uses a browser. Pausing the count and seeking to a rest also hides it.

### What was tried
- **Real time.** Some 20 counts were left to play in Chromium, with their frames timed or their last
  pictures looked at. Small countdowns, lists and tables ended on the right picture. They did so in
  an `<img>` and an `<object>` too, and with two files pasted into one page.
- **Every classroom jump,** where the last review took a sample. A new checker followed 66,866 moves:
  each between two numbers up to 150, with and without interludes, and up to 144 in groups of 3 to 12.
  It also followed 800 jumps between about 1,500 and 30,000. All kept rule 5 and the rules about
  neighbors. It does find the two known scattered rings, so that gap is beyond those classroom sizes.
- **Layout.** No check stopped the program on any multiple of any N up to 3,000, or on 628 pictures up
  to 1,000,000 that were chosen for their shape, such as rings of grids and grids of rings.
- **Many middling moves.** 15 lists that swing between two numbers thousands of times, most of them
  up to the limit, took 11 seconds at most.
- **The command line and the output.** Some 80 more lines, with units of pace, other ways to write a
  number, bytes that aren't UTF-8, odd file names, and a closed or full standard error or a closed
  standard output. On four counts, `stet release` gave the same bytes as `stet build`.

### For the owner to decide
The owner has since settled this, and the bug is mended. NOTES.md and README.md have the rules.

1. **May the files change, to mend the freeze?** As with the last review's bug, that goes against
   rule 8 in NOTES.md, but here for numbers that a teacher might well choose. If they may not, should
   such a count get a warning? NOTES.md says that a long count gets none for playing jerkily, but
   these are short, and lose whole pictures. The last review's five questions are still open.
