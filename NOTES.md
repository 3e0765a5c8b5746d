# Notes

## Open questions about the spec
- May the two primes of an interlude be equal? We say yes, so 10 is 5 + 5 and not 3 + 7. Otherwise 4 and 6 would have no interlude.
- What multiplication goes under a prime, or under 1? We write "13 is prime" and "1", since 1 × 13 would make 1 look like a prime factor.
- What does "keep old groups together where possible" ask for? We take it as rule 5.
- Do hundreds of groups still each need a color of their own? Up to 337 get one. Beyond that, first at 694 = 347 × 2, neighbors can round to the same shade. We leave that, since no eye could tell the next shade from it, and the outlines still part them.
- How high may a count go? We set no limit and give no warning, though a huge range can use up the memory, a long one plays jerkily, and a large prime's dots are too small to see. REVIEWS.md has the figures.

## Rules that must always hold
1. Every resting picture has exactly as many dots as its number.
2. No two dots of a resting picture overlap, and all of them are on the screen, above the caption.
3. A picture's nesting is its number's prime factors, and the caption says the same.
4. An interlude shows the two primes, closest together, that add up to its number.
5. In a move, each new group takes in as many whole old groups as it has room for.
6. The count skips no number, and no dot is lost on the way: each step up adds just one.

## Other rules
- The largest factor is the outermost ring, and the caption lists the factors from the outside in.
- Nested pairs alternate between across and down, so a power of two is a grid.
- An interlude comes after its number's product, with the smaller ring on the left. 2 has none, and nor does an odd number.
- Old groups that join one ring sit side by side on it. A ring that has to break up parts into runs of neighbors.
- Dots may pass over each other while they travel.
- Each outermost group has its own color (but see the open question), and a prime's ring is a rainbow.
- A picture rests for half of the pace. Its caption and outlines fade as the dots leave, and the next ones appear once they've arrived.
- The count ends on its last picture and stays there. With `--repeat`, it cuts straight back to the first.
- A viewer that can't animate shows the first picture.
