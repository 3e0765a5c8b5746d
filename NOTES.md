# Notes

## Open questions about the spec
None.

## Rules that must always hold
1. Every resting picture has exactly as many dots as its number.
2. No two dots of a resting picture overlap, and all of them are on the screen, above the caption.
3. A picture's nesting is its number's prime factors, and the caption says the same.
4. An interlude shows the two primes, closest together, that add up to its number.
5. In a move, old groups stay together, from the outside in. A product's whole picture counts as a group. First, as many old groups of each depth stay whole on the screen as the new number has room for. Then, of those that land whole in a new group, as many of each depth go on whole into its parts as the parts have room for. An interlude's rings take in whole groups in the same way.
6. Exactly the numbers asked for are shown, in their order. In each move, exactly as many dots join or leave as the two numbers differ by, never some of each.
7. A count is refused for its size exactly when the pictures shown, interludes included and counted each time that they're shown, hold more than 1,000,000 dots in all, and a refusal writes nothing.
8. The same numbers in the same order give the same SVG, however they were asked for. `--groups-of` changes nothing where it changes no picture.
9. With `--groups-of N`, the product picture of every multiple of N is made of groups of exactly N dots.
10. Chromium draws every picture's dots in their places, at single and double pixel density, whatever else is in the count.
11. In every move, the dots of one old ring that land in one new group, at any depth, were one run of neighbors.

## Other rules
- The largest factor is the outermost ring, and the caption lists the factors from the outside in. But with `--groups-of N`, a multiple of N has N's factors innermost, and the others around them, each lot largest first.
- If N isn't prime, each group of N is nested as N's own picture is, which keeps rule 3. So with `--groups-of 6`, 12 is "12 = 2 × 3 × 2", "2 groups of 3 pairs". A caption lists only primes.
- A prime is always one ring, however small that makes its dots.
- A prime's caption is like "13 is prime", and the caption of 1 is "1".
- Nested pairs alternate between across and down, so a power of two is a grid.
- An interlude comes after its number's product, each time that's shown and in either direction, with the smaller ring on the left. 2 has none, and nor does an odd number.
- An interlude's two primes may be equal, so 10 is 5 + 5.
- Old groups that join one ring sit side by side on it.
- Going up, the extra dots grow from nothing in their places, in dark ink. Going down, the spare dots shrink to nothing where they sat, in their old color.
- The dots that leave are the last ones, going clockwise around each ring. If only one of an interlude's rings can stay whole, it's the smaller, which fits in more of the new groups.
- If a number comes twice running, with no interlude between, its dots stay still. Its caption and outlines still fade and come back.
- Dots may pass over each other while they travel.
- Each outermost group has its own color, and a prime's ring is a rainbow. Beyond 337 groups, neighbors may share a shade.
- A picture rests for half of the pace. Its caption and outlines fade as the dots leave, and the next ones appear once they've arrived.
- The count ends on its last picture and stays there. With `--repeat`, it cuts straight back to the first.
- A viewer that can't animate shows the first picture.
- A number, a step, the N of `--groups-of` or an item of `--numbers` above 9223372036854775807 can't be read, and is a mistake on the command line.
- An item of `--numbers` with a leading zero is a mistake even after a plus sign, as in `+08`. FIRST, LAST and the other options' numbers may have leading zeros.
- An allowed count is written in seconds, however far it jumps.
- A refusal for size comes at once, for any numbers that the command can read. Its one line gives the limit, and suggests smaller numbers or a shorter range. Any other mistake on the command line is reported in its place.
- If a resting picture's dots are less than one pixel wide, as the file draws them at 1600 by 900, the SVG is written all the same and the exit code is 0. One line on standard error, which begins "dots: warning:", names the first such number, in the order shown, in plain digits. An interlude counts as a picture of its number, so 4096 gets the warning only with `--interludes`.
- A run that's refused, or can't write its SVG, gives only its error, and no warning.
- In Chromium without a GPU, `--numbers 10000,1000,100,10,1` opens within 2 seconds, never freezes for 2, and shows every picture at rest. So does that list reversed or with `--interludes`, doubling from 1 to 4096, and `1000 10000 --by 1000`.
- A heavier count gets no warning that it may play jerkily, freeze or skip pictures.
- Chromium paints dots that are under a pixel wide in a stronger color than their size calls for.
- Ctrl-C during a save may leave a hidden partial file beside the `--out` file.
