# Notes

## Open questions about the spec
There are none.

## Rules that must always hold
1. The raw scan reports every position where the pattern ends within my allowance, with the fewest
   errors that it takes, and no other position.
2. How I cut the stream into chunks never changes what's found.
3. A hit's edits turn the pattern into exactly the stretch that the hit names, and as many of them
   are errors as the hit says.
4. Tidied hits never overlap, even once they're widened, and come in the order of the stream.
5. Among overlapping hits, the one with the fewest errors is chosen first. A hit is only dropped if
   it overlaps one that I was given, which has no more errors.
6. A longer stream doesn't need more memory.
7. A position accepts its own symbol and those that I allowed there, and no others.
8. A search always returns, short of the limits that README.md gives.
9. After `finish`, a Finder or a ListFinder answers every call just as a new one would, so I'm never
   given a hit twice.
10. A hit takes the shortest stretch that reaches its end with the fewest errors. Of one pattern's
    overlapping hits with as many errors, the one that ends first wins.
11. Position 0 is never an ending, since a hit covers at least one symbol.
12. Each ending of a pattern has one hit. If tidying drops it, no shorter or worse stretch is tried
    in its place.
13. When a `push` returns, I have every flawless hit that tidying keeps in the stream so far, and
    every kept hit before it. The one exception is in a search for a list, where a flawless hit may
    wait while it lies inside an exact but unfinished copy of a longer pattern, which runs up to the
    latest symbol.
14. A list's hit is just the one that the pattern at its place has alone for that ending. So its
    edits turn that pattern into exactly its stretch, within that pattern's allowance.
15. A list's tidied hits never overlap, whatever their patterns. A hit is only dropped if it overlaps
    a better one that I was given. The better one has fewer errors, then starts first, then has the
    longer pattern, then ends first, and then is earlier in the list.
16. How I cut the stream never changes which of a list's hits I get, or their order.
17. A list of one gives the hits that its pattern gives alone, and none later.
18. Widening adds no hit, drops none, and keeps their order. Hits are chosen first and then widened,
    so what rules 5, 10, 12, 14 and 15 say of a hit's ending, its shortest stretch and the order of
    choosing describes it before that.
19. A widened hit's edits turn its pattern into exactly its stretch, with as many errors as before.
20. A list of one long pattern takes at most a few times as long as that pattern alone.

## Other rules
- Hits that only touch, where one ends just as the next starts, don't overlap.
- A copy of a pattern is exact if each of its symbols is accepted, whether by a set or as the
  position's own.
- A list's flawless hit waits inside an unfinished copy even if that copy is sure to be dropped.
- Widening turns each deletion at the start or the end of a hit's edits into a substitution by one more
  symbol on that side. Those nearest the rest of the hit go first, and one that gets no symbol stays.
- Widening never delays a flawless hit. One that ends with a deletion may wait until the stream is a few
  times the longest pattern's length past it, or longer if other hits keep turning up.
- A program that makes no claims can be released with any symbols, and has nothing to prove.
