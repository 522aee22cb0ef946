// What a search should find, by the textbook rule for edit distance. Claims are made in these
// terms. None of it runs, and none of it calls the code that it judges.

part proofs/search, proofs/occurrence

import ./masks { Class, Masks }

// The pattern can end just before position `end`, and the fewest errors that it takes is `errors`.
pub data Ending { end: Size, errors: Size }

// A position is a Size, and this leaves room to add a few hits' lengths to one.
internal const longest_stream = 15 << 52

// A pattern, the symbols that have been given so far, and the errors that are allowed.
internal spec data Search { masks: Masks, stream: List<Class>, allowance: Size }
  where stream.size <= longest_stream and every class in stream { class < masks.class_count }

// Nothing calls this. The prover needs some Search to stand in for a proof-only one, and would find
// none in an importer that's given patterns and never makes one.
internal spec fn some_search() -> Search { Search { masks: Masks(1), stream: [], allowance: 0 } }

// Whether a row of the pattern accepts the stream's symbol at a position.
internal spec fn Search.matches(self, row: Int, at: Int) -> Bool {
  0 <= at < @stream.size and @masks.has(row, @stream[at])
}

// The fewest errors for a pair of prefixes, from those that it takes without the last symbol of
// both, of just one, and of just the other.
internal spec fn next_cell(matches: Bool, without_both: Int, left: Int, up: Int) -> Int {
  min(if matches { without_both } else { without_both + 1 }, min(left, up) + 1)
}

// The fewest edits that turn the pattern's rows `top..row` into the stretch `start..end`.
internal spec fn Search.distance(self, top: Int, start: Int, row: Int, end: Int) -> Int {
  decreases max(row - top, 0) + max(end - start, 0)
  claim result >= 0
  claim if top <= row and start <= end {
    (row - top - (end - start)).abs() <= result <= max(row - top, end - start)
  }

  if row <= top or end <= start { return max(row - top, 0) + max(end - start, 0) }
  next_cell(
    @matches(row - 1, end - 1),
    @distance(top, start, row - 1, end - 1),
    @distance(top, start, row, end - 1),
    @distance(top, start, row - 1, end),
  )
}

// The same for the pattern's first rows, and the best stretch that starts at `origin` or later.
internal spec fn Search.cell(self, origin: Int, row: Int, end: Int) -> Int {
  decreases max(row, 0) + max(end - origin, 0)
  claim 0 <= result <= max(row, 0)

  if row <= 0 or end <= origin { return max(row, 0) }
  next_cell(
    @matches(row - 1, end - 1),
    @cell(origin, row - 1, end - 1),
    @cell(origin, row, end - 1),
    @cell(origin, row - 1, end),
  )
}

// The fewest errors with which the whole pattern can end at a position.
internal spec fn Search.errors_at(self, end: Int) -> Int { @cell(0, @masks.size, end) }

internal spec fn Search.ends_at(self, end: Int) -> Bool {
  1 <= end <= @stream.size and @errors_at(end) <= @allowance
}

internal spec fn Search.has_ending(self, ending: Ending) -> Bool {
  @ends_at(ending.end) and ending.errors == @errors_at(ending.end)
}

// Every ending after `from` and up to `to` that's within the allowance, in order. Stretches that
// start before `origin` aren't counted.
internal spec fn Search.endings(self, origin: Int, from: Int, to: Int) -> [Ending] {
  decreases max(to, 0)

  if to <= max(from, 0) { return [] }
  before = @endings(origin, from, to - 1)
  errors = @cell(origin, @masks.size, to)
  if errors > @allowance or to > @stream.size { return before }
  before + [Ending { end: to, errors }]
}

// Where the hit with this end starts: as late as it can, with one symbol or more and no more
// errors.
internal spec fn Search.start_of(self, end: Int) -> Int {
  opaque

  @latest_fit(end, end - 1)
}

spec fn Search.latest_fit(self, end: Int, start: Int) -> Int {
  decreases max(start, 0)

  if start <= 0 or @distance(0, start, @masks.size, end) <= @errors_at(end) { return start }
  @latest_fit(end, start - 1)
}

// No hit is longer than this. Any ending can be reached with an error for each row.
internal spec fn Search.longest_hit(self) -> Int { @masks.size + min(@allowance, @masks.size) }

// Whether this is the same search as an earlier one, perhaps with more symbols.
internal spec fn Search.extends(self, earlier: Search) -> Bool {
  identical(@masks, earlier.masks)
    and @allowance == earlier.allowance
    and earlier.stream.is_prefix_of(@stream)
}

// Whether these are the stream's symbols from a position on.
internal spec fn Search.has_at(self, position: Int, classes: [Class]) -> Bool {
  0 <= position
    and position + classes.size <= @stream.size
    and classes == @stream[position..position + classes.size]
}

// A hit in a stream that may go on past the symbols that have been given so far.
internal spec data Occurrence { search: Search, end: Int }

internal spec fn Occurrence.start(self) -> Int { @search.start_of(@end) }

// Whether a search may yet come upon this hit after a position.
internal spec fn Occurrence.is_after(self, search: Search, position: Int) -> Bool {
  @search.extends(search) and @search.ends_at(@end) and @end > position
}

// Whatever symbols come next, no hit that ends after `position` starts before `origin`.
internal spec fn Search.starts_from(self, origin: Int, position: Int) -> Bool {
  every hit: Occurrence {
    if hit.is_after(self, position) { origin <= hit.start() }
  }
}
