# Dots Dance Into Factors

`dots` counts upward with dots that regroup into nested rings of prime factors, so twelve becomes
three groups of two pairs. It writes one animated SVG, with the multiplication beneath each picture.
Open that in a web browser, and it fills the window.

Build it with `stet release -o out/dots`. Then:

    out/dots 1 30 --out count.svg                # count from 1 to 30
    out/dots 4 20 --interludes --out sums.svg    # also split even numbers into two prime rings
    out/dots 1 100 --pace 2.5s --repeat > a.svg  # faster than the usual 4s a picture, over and over
    out/dots 360 > still.svg                     # one number is a still picture

Dots keep their old group's color as they travel, so you can see the groups stay together, and each
new dot joins in dark ink.

It exits with 2 for a mistake on the command line, and with 1 if it can't write the SVG. The range
has no limit, but the file and the memory grow with all the dots of all the pictures. With
interludes, 1 to 100 is 1.4 MB and 1 to 1,000 is 130 MB. 1 to 5,000 is 3.3 GB, and takes half a
minute and 1 GB of memory.

## How sure it is
**Proved**
- The factors that a picture is built from are primes, and multiply to its number.
- An interlude's two numbers are primes that add up to its number, and no such pair is closer.
- The count goes from the first number to the last, and skips none.
- Each picture is laid out with exactly as many dots as its number.

**Checked on every run,** by checks that are proved to miss nothing. The program stops, and writes
nothing, if one fails.
- No two resting dots touch, and all are on the screen above the caption's strip. This is checked on
  the rounded positions that go in the file.
- After each move, every place in the picture has exactly one dot.

**Only tested**
- That the rings and outlines nest as the factors say, and that the captions match.
- That `--interludes` gives each even number above 2 its interlude.
- That moves keep as many groups whole as there's room for.
- Writing the SVG and its timing. test/playback.py plays the file, and counts, measures and groups
  the dots of each resting picture from 1 to 130, and of a few larger ones.
