# Dots Dance Into Factors

`dots` makes factoring visible on a classroom screen while children count. It shows each number as
dots in nested rings of its prime factors, so twelve is three groups of two pairs, with the
multiplication beneath. Then the dots regroup into the next number. It writes the whole count as one
animated SVG, which fills the window of a web browser.

## Making a count
Build the program, and then count from 1 to 30:

    stet release -o out/dots
    out/dots 1 30 --out count.svg

Open count.svg in a web browser, and it plays, with a new picture every 4 seconds.

Dots keep their old group's color as they travel, so you can see the groups stay together. Going up,
the new dots join in dark ink. Going down, the spare ones shrink away where they sat. So from 4 to 8
the old four becomes one half of the eight, and from 12 to 8 one whole group of four leaves.

Without `--out`, the SVG is printed. `out/dots --help` lists all the options, and these show a few:

    out/dots 4 20 --interludes --out sums.svg             # also split even numbers into two prime rings
    out/dots 1 100 --pace 2.5s --repeat --out faster.svg  # go faster, and play over and over
    out/dots 360 > still.svg                              # one number is a still picture

### Choosing the numbers
Besides counting up by ones, you can choose the numbers in three ways:

    out/dots 7 84 --by 7 --out steps.svg            # in steps, never passing 84
    out/dots 20 1 --by 5 --out down.svg             # downward: 20, 15, 10, 5, or by ones without --by
    out/dots --numbers 6,12,24,12 --out double.svg  # just these, in this order

In a list, write thousands without a comma. An item of two or more digits that starts with 0 is
refused, which catches `1,024` and `1,000`. But `2,500` is read as 2 and then 500.

### Times tables
A picture usually has its largest factor outermost, so 14 is seven pairs. To show a times table as
groups of its own number, add `--groups-of`:

    out/dots 7 84 --by 7 --groups-of 7 --out sevens.svg  # one seven, two sevens, three sevens

With `--groups-of N`, each multiple of N is drawn as groups of N dots, arranged as that many single
dots would be. So 14 is "2 × 7", two rings of 7, and 42 is "3 × 2 × 7". N is a whole number from 2
up. If it isn't prime, each group is nested like N's own picture, so 12 in groups of 6 is
"2 × 3 × 2". N itself, other numbers and interludes look as usual. It works with every way to count.

### Exit codes
`dots` exits with 2 for a mistake on the command line, such as a count that's too big, or an option
with a value that's given twice. Repeating `--interludes` or `--repeat` is harmless. It exits with 1
if it can't write the SVG.

## Limits
### The size of a count
A count can have at most 1,000,000 dots, added up over all the pictures shown, interludes included.
That's 1 to 1,413, or 1 to 1,154 with interludes. A bigger one is refused at once. The file grows
with the dots: with interludes, 1 to 100 is 1.4 MB and 1 to 1,000 is 137 MB. The slowest count that
we know of takes up to 12 seconds to write.

### Dots that are too small to see
A screen gives out long before that limit: beyond a few hundred, a prime's dots run together.

If a picture's dots are less than one pixel wide at 1600 by 900, `dots` still writes the SVG, and
warns on standard error that they're too small to see, naming the first such number shown. It goes by
the size of the dots: the prime 1861 is the first to get the warning, while 10000 gets none.

### What plays well
A heavy count may play jerkily, freeze or skip pictures, and gets no warning of that. Round numbers
are much lighter than ones with a large prime factor. In Chromium without a GPU, these were seen to
open within 2 seconds, never freeze for 2, and show every picture:
- `--numbers 10000,1000,100,10,1`, also reversed or with interludes, and the same list from 100000 down
- doubling from 1 to 4096, `1000 10000 --by 1000`, and `--numbers 9973,5000,7919`
- `1 100 --interludes`, at over 50 frames a second

But `1 500 --interludes` took 4 seconds to open, and `1000 10000 --by 999` froze and skipped pictures.
No other browser was tried.

## How sure it is
The proofs and checks start once the command line has been read. They cover the pictures, the pace
and `--repeat` as they're handed to the SVG writer. They say nothing of what it puts in the file,
including each dot's color, or of how a browser draws that.

### Proved
- Exactly the numbers asked for are shown, in their order. A range never passes LAST, and doesn't
  stop while it has room for another step.
- Each picture has exactly as many dots as its number, and at each depth as many outlines as its
  factors call for.
- A picture's factors are primes that multiply to its number.
- Factors go largest first, from the outside in. But with `--groups-of N`, a multiple of N has N's
  factors last, and each of the two lots goes largest first.
- With `--groups-of N`, every multiple of N is made of groups of exactly N dots, except in its
  interlude. That the dots lie inside their outlines is checked on every run, as below.
- With `--interludes`, every even number that two primes add up to is followed by its interlude,
  each time. Without it, none is.
- An interlude's two numbers are primes that add up to its number, smaller first, and no such pair
  is closer.
- Dots join only when the number goes up, as many as it goes up by, and leave only when it goes down.
- If a number comes twice running, with no interlude between, no dots trade places.
- Resting dots in the same outermost group are given the same color.
- A count is refused for its size exactly when its pictures would hold more than 1,000,000 dots.
  Then nothing is drawn, no SVG is printed, and no file is touched.
- A run warns of tiny dots once at most, and only after its SVG has been written.

### Checked on every run
The program checks these rules after rounding, by checks that are proved to miss nothing. If one
fails, it stops and writes nothing.
- No two resting dots touch, and no two outlines of one depth overlap.
- Every dot and outline is on the screen, above the space that's kept for the caption.
- Each dot lies wholly inside its own group's outline at every depth, and each inner outline lies
  inside one of the depth above.
- After each move, every place in the picture has exactly one dot.
- In each move, the dots of one old ring that land in one new group, at any depth, were one run of
  neighbors.

Outlines are checked to a tenth of a pixel or finer, on a screen of 1600 by 900.

### Only tested
**The command line.** Tests cover how a range, a list and `--groups-of` are read, and what's said of
each mistake. They check that the same numbers give the same SVG however they're asked for, and that
`--groups-of` changes nothing where it changes no picture. They also check that the warning comes
just when the file has dots under a pixel wide, and that it names the first such number.

**The pictures.** It isn't proved that a picture will pass the checks above. Every picture up to 1,000
does, and so do a few up to 1,000,000. With `--groups-of`, every picture up to 600 does in groups of
any size, along with a few of the largest. Tests also check that rings are round and evenly spaced,
that pictures fill the screen, that captions match their pictures and fit on the screen, and that up
to 337 groups all get different colors.

**The moves.** Tests check that a move keeps as many groups whole as there's room for, from the
outside in, and that groups that join one ring sit side by side on it. They follow a times table's
groups from one multiple's product to another's, up to 12 × 12, to see that they stay whole.

**The file.** test/playback.py reads the SVG without a browser. It plays 1 to 130, every move between
two numbers up to 24, the times tables up to 12, and a few other counts, at several paces and with
`--repeat`. It counts, measures and groups the dots through each rest, reads their colors, follows
each one through every move, and looks at what a viewer that can't animate would show.
test/unchanged.py pins the pictures and moves of 17 counts.

**Speed.** test/large.sh checks that the largest counts and the farthest jumps are written without a
long wait, and that a refusal comes at once.

**The browser.** test/browser.py has Chromium draw small pictures in counts with huge ones, at single
and double density. slow/huge.py looks at pictures of up to 1,000,000 dots there, and slow/lessons.py
times five short lessons as they play.

### Running the proofs and tests
`stet prove` checks the proofs, and `stet test --scripts` runs the tests and the scripts in test/.
The two scripts in slow/ take minutes, so they're run by hand, as in `PROGRAM=out/dots slow/huge.py`.
