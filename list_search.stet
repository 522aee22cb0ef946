// What a search for a list of patterns should find, in terms of one search for each of them.

// A hit of the pattern at `place` in the list, which has `size` positions. Working out a start is
// costly, so only the proofs know it.
internal data Span { place: Size, size: Size, start: ProofOnly<Int>, end: Size, errors: Size }
