# Notes

## Open questions about the spec
- May the two primes of an interlude be equal? We say yes, so 10 is 5 + 5 and not 3 + 7. Otherwise 4 and 6 would have no interlude.
- What multiplication goes under a prime, or under 1? We write "13 is prime" and "1", since 1 × 13 would make 1 look like a prime factor.
- What does "keep old groups together where possible" ask for? We take it as rule 5.

## Rules that must always hold
1. Every resting picture has exactly as many dots as its number.
2. No two dots of a resting picture overlap, and all of them are on the screen, above the caption.
3. A picture's nesting is its number's prime factors, and the caption says the same.
4. An interlude shows the two primes, closest together, that add up to its number.
5. In a move, each new group takes in as many whole old groups as it has room for.
6. The count skips no number, and no dot is lost on the way: each step up adds just one.
