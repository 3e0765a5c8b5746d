# Notes

## Open questions about the spec
None.

## Rules that must always hold
1. Every resting picture has exactly as many dots as its number.
2. No two dots of a resting picture overlap, and all of them are on the screen, above the caption.
3. A picture's nesting is its number's prime factors, and the caption says the same.
4. An interlude shows the two primes, closest together, that add up to its number.
5. In a move, old groups stay together, from the outside in. A product's whole picture counts as a group. First, as many old groups of each depth stay whole on the screen as the new number has room for. Then, of those that land whole in a new group, as many of each depth go on whole into its parts as the parts have room for. An interlude's rings take in whole groups in the same way.
6. Exactly the numbers asked for are shown, in their order. In each move, exactly as many dots join or leave as the two numbers differ by, never some of each.
7. A count is refused for its size exactly when the pictures shown, interludes included and counted each time that they're shown, hold more than 1,000,000 dots in all, and a refusal writes nothing.
8. The same numbers in the same order give the same SVG, however they were asked for. `--groups-of` changes nothing where it changes no picture.
9. With `--groups-of N`, the product picture of every multiple of N is made of groups of exactly N dots.
10. Chromium draws every picture's dots in their places, at single and double pixel density, whatever else is in the count.
11. In every move, the dots of one old ring that land in one new group, at any depth, were one run of neighbors.

## Other rules
- A prime is always one ring, however small that makes its dots. Nested pairs alternate between across and down, so a power of two is a grid.
- A caption lists only primes, from the outside in, and says under them how to read the picture. So 12 with `--groups-of 6` is "2 groups of 3 pairs". A prime's caption is like "13 is prime", and the caption of 1 is "1".
- Each outermost group has its own color, though beyond 337 groups neighbors may share a shade. A prime's ring is a rainbow.
- An interlude has its smaller ring on the left, and its two primes may be equal, so 10 is 5 + 5. An odd number has no interlude, and nor does 2.
- Dots that join grow from nothing in their places. Dots that leave keep their color, and are the last ones, going clockwise around each ring. If only one of an interlude's rings can stay whole, it's the smaller, which fits in more of the new groups.
- Dots may pass over each other while they travel.
- A picture rests for half of the pace. Its caption and outlines fade as the dots leave, and the next ones appear once they've arrived. They do so even if the same picture comes twice running, and its dots stay still.
- The count ends on its last picture and stays there. With `--repeat`, it cuts straight back to the first.
- A viewer that can't animate shows the first picture.
- Any number above 9223372036854775807 can't be read, and is a mistake on the command line. So is a leading zero in an item of `--numbers`, even after a plus sign, as in `+08`. Other numbers may have leading zeros.
- A refusal for size is one line, which gives the limit and suggests smaller numbers or a shorter range. Any other mistake on the command line is reported in its place.
- An allowed count is written in seconds, however far it jumps.
- The warning of tiny dots is one line, which begins "dots: warning:" and has its number in plain digits, and the exit code stays 0. An interlude counts as a picture of its number, so 4096 gets the warning only with `--interludes`.
- Chromium paints dots that are under a pixel wide in a stronger color than their size calls for.
- Ctrl-C during a save may leave a hidden partial file beside the `--out` file.
