# Notes

## Open questions about the spec
None.

## Rules that must always hold
1. Every resting picture has exactly as many dots as its number.
2. No two dots of a resting picture overlap, and all of them are on the screen, above the caption.
3. A picture's nesting is its number's prime factors, and the caption says the same.
4. An interlude shows the two primes, closest together, that add up to its number.
5. In a move, each new group takes in as many whole old groups as it has room for. That's what keeping old groups together means.
6. The count skips no number, and no dot is lost on the way: each step up adds just one.
7. A count is refused for its size exactly when its pictures, interludes included, hold more than 1,000,000 dots in all, and a refusal writes nothing.

## Other rules
- The largest factor is the outermost ring, and the caption lists the factors from the outside in.
- A prime is always one ring, however small that makes its dots.
- A prime's caption is like "13 is prime", and the caption of 1 is "1".
- Nested pairs alternate between across and down, so a power of two is a grid.
- An interlude comes after its number's product, with the smaller ring on the left. 2 has none, and nor does an odd number.
- An interlude's two primes may be equal, so 10 is 5 + 5.
- Old groups that join one ring sit side by side on it. A ring that has to break up parts into runs of neighbors.
- Dots may pass over each other while they travel.
- Each outermost group has its own color, and a prime's ring is a rainbow. Beyond 337 groups, neighbors may share a shade.
- A picture rests for half of the pace. Its caption and outlines fade as the dots leave, and the next ones appear once they've arrived.
- The count ends on its last picture and stays there. With `--repeat`, it cuts straight back to the first.
- A viewer that can't animate shows the first picture.
- A refusal for size comes at once, for any numbers that the command can read. Its one line gives the limit, and suggests smaller numbers or a shorter range. Any other mistake on the command line is reported in its place.
- If a resting picture's dots are less than one pixel wide, as the file draws them at 1600 by 900, the SVG is written all the same and the exit code is 0. One line on standard error, which begins "dots: warning:", names the first such number in plain digits. An interlude counts as a picture of its number, so 4096 gets the warning only with `--interludes`.
- A run that's refused, or can't write its SVG, gives only its error, and no warning.
- A long count gets no warning that it may play jerkily.
- Ctrl-C during a save may leave a hidden partial file beside the `--out` file.
