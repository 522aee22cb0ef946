# Notes

## Rules that must always hold
1. The raw scan reports every position where the pattern ends within my allowance, with the fewest
   errors that it takes, and no other position. Position 0 is never an ending, since a hit covers at
   least one symbol.
2. A position of a pattern accepts its own symbol and those that I allowed there, and no others.
3. How I cut the stream into chunks never changes what's found, or its order.
4. Each ending of a pattern has one hit, which takes the shortest stretch that reaches it with the
   fewest errors. That's the same alone or in a list. If tidying drops it, no shorter or worse stretch
   is tried in its place.
5. A hit's edits turn its own pattern into exactly the stretch that the hit names, even once it's
   widened. As many of them are errors as the hit says, which is within that pattern's allowance.
6. Tidied hits come in the order of the stream and never overlap, whatever their patterns, and even
   once they're widened. A hit is only dropped if it overlaps a better one that I was given. The better
   one has fewer errors, then starts first, then has the longer pattern, then ends first, and then is
   earlier in the list. So of one pattern's hits with as many errors, the one that ends first wins.
7. Widening adds no hit, drops none, and keeps their order and their numbers of errors. Hits are chosen
   first and then widened, so rule 4 and the order of choosing in rule 6 describe them before that.
8. When a `push` returns, I have every flawless hit that tidying keeps in the stream so far, and every
   kept hit before it. The one exception is in a search for a list, where a flawless hit may wait while
   it lies inside an exact but unfinished copy of a longer pattern, which runs up to the latest symbol.
9. A list of one gives the hits that its pattern gives alone, and none later. If the pattern is long,
   the list takes at most a few times as long as the pattern alone.
10. After `finish`, a Finder or a ListFinder answers every call just as a new one would, so I'm never
    given a hit twice.
11. A longer stream doesn't need more memory.
12. A search always returns, short of the limits that README.md gives.

## Other rules
- Hits that only touch, where one ends just as the next starts, don't overlap.
- A copy of a pattern is exact if each of its symbols is accepted, whether by a set or as the
  position's own.
- A list's flawless hit waits inside an unfinished copy even if that copy is sure to be dropped.
- A program that makes no claims can be released with any symbols, and has nothing to prove.
