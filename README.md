# Dots Dance Into Factors

`dots` counts with dots that regroup into nested rings of prime factors, so twelve becomes
three groups of two pairs. It writes one animated SVG, with the multiplication beneath each picture.
Open that in a web browser, and it fills the window.

Build it with `stet release -o out/dots`. Then:

    out/dots 1 30 --out count.svg                # count from 1 to 30
    out/dots 4 20 --interludes --out sums.svg    # also split even numbers into two prime rings
    out/dots 1 100 --pace 2.5s --repeat > a.svg  # faster than the usual 4s a picture, over and over
    out/dots 360 > still.svg                     # one number is a still picture

Besides counting up by ones, you can choose the numbers in three ways:

    out/dots 7 84 --by 7 --out sevens.svg           # in steps, never passing 84
    out/dots 20 1 --by 5 --out down.svg             # downward: 20, 15, 10, 5, or by ones without --by
    out/dots --numbers 6,12,24,12 --out double.svg  # just these, in this order

In a list, write thousands without a comma. An item of two or more digits that starts with 0 is
refused, which catches `1,024` and `1,000`. But `2,500` is read as 2 and then 500.

Dots keep their old group's color as they travel, so you can see the groups stay together. Going up,
the new dots join in dark ink. Going down, the spare ones shrink away where they sat. So from 4 to 8
the old four becomes one half of the eight, and from 12 to 8 one whole group of four leaves.

To show a times table as groups of its own number, add `--groups-of`:

    out/dots 7 84 --by 7 --groups-of 7 --out sevens.svg  # one seven, two sevens, three sevens

With `--groups-of N`, each multiple of N is drawn as groups of N dots, arranged as that many single
dots would be. So 14 is "2 × 7", two rings of 7, and 42 is "3 × 2 × 7". N is a whole number from 2
up. If it isn't prime, each group is nested like N's own picture, so 12 in groups of 6 is
"2 × 3 × 2". N itself, other numbers and interludes look as usual. It works with every way to count.

A count can have at most 1,000,000 dots, added up over all the pictures shown, interludes included.
That's 1 to 1,413, or 1 to 1,154 with interludes. A bigger one is refused at once. The file grows
with the dots: with interludes, 1 to 100 is 1.4 MB and 1 to 1,000 is 137 MB. A screen gives out
sooner: beyond a few hundred, a prime's dots run together.

A heavy count may play jerkily, freeze or skip pictures, and gets no warning of that. Round numbers
are much lighter than ones with a large prime factor. In Chromium without a GPU, these were seen to
open within 2 seconds, never freeze for 2, and show every picture:
- `--numbers 10000,1000,100,10,1`, reversed or with interludes, and the same list from 100000 down
- doubling from 1 to 4096, `1000 10000 --by 1000`, and `--numbers 9973,5000,7919`
- `1 100 --interludes`, at over 50 frames a second

But `1 500 --interludes` took 4 seconds to open, and `1000 10000 --by 999` froze and skipped pictures.

If a picture's dots are less than one pixel wide at 1600 by 900, `dots` still writes the SVG, and
warns on standard error that they're too small to see, naming the first such number shown. It goes by
the size of the dots: the prime 1861 is the first to get the warning, while 10000 gets none.

It exits with 2 for a mistake on the command line, such as a count that's too big, or an option with
a value that's given twice. Repeating `--interludes` or `--repeat` is harmless. It exits with 1 if it
can't write the SVG.

## How sure it is
The proofs and checks start once the command line has been read. They cover the pictures, the pace
and `--repeat` as they're handed to the SVG writer. They say nothing of what it puts in the file,
including each dot's color, or of how a browser draws that.

**Proved**
- Exactly the numbers asked for are shown, in their order. A range never passes LAST, and doesn't
  stop while it has room for another step.
- Each picture has exactly as many dots as its number, and at each depth as many outlines as its
  factors call for.
- A picture's factors are primes that multiply to its number.
- Factors go largest first, from the outside in. But with `--groups-of N`, a multiple of N has N's
  factors last, and each of the two lots goes largest first.
- With `--groups-of N`, every multiple of N is made of groups of exactly N dots, except in its
  interlude. That the dots lie inside their outlines is checked on every run, as below.
- With `--interludes`, every even number that two primes add up to is followed by its interlude,
  each time. Without it, none is.
- An interlude's two numbers are primes that add up to its number, smaller first, and no such pair
  is closer.
- Dots join only when the number goes up, as many as it goes up by, and leave only when it goes down.
- If a number comes twice running, with no interlude between, no dots trade places.
- Resting dots in the same outermost group are given the same color.
- A count is refused for its size exactly when its pictures would hold more than 1,000,000 dots.
  Then nothing is drawn, no SVG is printed, and no file is touched.
- A run warns of tiny dots once at most, and only after its SVG has been written.

**Checked on every run,** after rounding, by checks that are proved to miss nothing. The program
stops, and writes nothing, if one fails.
- No two resting dots touch, and no two outlines of one depth overlap.
- Every dot and outline is on the screen, above the space that's kept for the caption.
- Each dot lies wholly inside its own group's outline at every depth, and each inner outline lies
  inside one of the depth above.
- After each move, every place in the picture has exactly one dot.
- In each move, the dots of one old ring that land in one new group, at any depth, were one run of
  neighbors.

Outlines are checked to a tenth of a pixel or finer, on a screen of 1600 by 900.

**Only tested**
- That the layout passes those checks: every picture up to 1,000, and a few up to 1,000,000. With
  `--groups-of`, every picture up to 600 in groups of any size, and a few of the largest.
- That rings are round and evenly spaced, and that pictures are sized to fill the screen.
- That the captions match the pictures, and fit on the screen.
- Reading the range, the list or `--groups-of` from the command line, and what's said of each mistake.
- That the same numbers give the same SVG however they're asked for, and that `--groups-of` changes
  nothing where it changes no picture. test/unchanged.py pins the pictures and moves of 17 counts.
- That the farthest jumps are written without a long wait. The slowest that we know takes 12 seconds.
- That a refusal comes at once, and what it says.
- That the warning comes just when the file has dots under a pixel wide, and names the first number.
- That up to 337 groups all get different colors.
- That moves keep as many groups whole as there's room for, from the outside in, and that groups
  that join one ring sit side by side on it.
- That a times table's groups stay whole from one multiple's product to another's, up to 12 × 12.
- Writing the SVG and its timing. test/playback.py plays the file for 1 to 130, every move between
  two numbers up to 24, the times tables up to 12, and a few other ranges and lists, at several
  paces and with `--repeat`. It counts, measures and groups the dots through each whole rest, reads
  their colors, follows each one through every move, and looks at what a viewer that can't animate
  would show. It reads the file itself, without a browser.
- How Chromium draws and plays the file. No other browser was tried. test/browser.py looks at small
  pictures in counts with huge ones, at single and double density. Two more scripts take minutes, and
  are run by hand, as in `PROGRAM=out/dots slow/huge.py`. That one looks at pictures of up to
  1,000,000 dots, and slow/lessons.py times five short lessons as they play.
