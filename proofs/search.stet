// Facts about edit distance. Each is an induction over the table.

part of search

// The rule works from the front too.
internal proof fn peel_front(search: Search, top: Int, start: Int, row: Int, end: Int) {
  require top < row, start < end
  decreases row - top + end - start
  claim search.distance(top, start, row, end) == next_cell(
    search.matches(top, start),
    search.distance(top + 1, start + 1, row, end),
    search.distance(top, start + 1, row, end),
    search.distance(top + 1, start, row, end),
  )

  if row > top + 1 { peel_front(search, top, start, row - 1, end) }
  if end > start + 1 { peel_front(search, top, start, row, end - 1) }
  if row > top + 1 and end > start + 1 { peel_front(search, top, start, row - 1, end - 1) }
}

// Leaving off the first symbol of both never costs an error.
internal proof fn shorter_is_no_worse(search: Search, top: Int, start: Int, row: Int, end: Int) {
  require top < row, start < end
  decreases row - top + end - start
  claim search.distance(top + 1, start + 1, row, end) <= search.distance(top, start, row, end)

  if row > top + 1 and end > start + 1 {
    shorter_is_no_worse(search, top, start, row - 1, end)
    shorter_is_no_worse(search, top, start, row, end - 1)
    shorter_is_no_worse(search, top, start, row - 1, end - 1)
  }
}

// Nor does leaving off the last.
internal proof fn earlier_is_no_worse(search: Search, top: Int, start: Int, row: Int, end: Int) {
  require top < row, start < end
  decreases row - top + end - start
  claim search.distance(top, start, row - 1, end - 1) <= search.distance(top, start, row, end)

  if row > top + 1 and end > start + 1 {
    earlier_is_no_worse(search, top, start, row - 1, end)
    earlier_is_no_worse(search, top, start, row, end - 1)
  }
}

// The edits for two parts in a row are edits for the whole.
internal proof fn join(
  search: Search,
  top: Int,
  start: Int,
  middle: Int,
  at: Int,
  row: Int,
  end: Int,
) {
  require top <= middle <= row, start <= at <= end
  decreases row - middle + end - at
  claim search.distance(top, start, row, end)
    <= search.distance(top, start, middle, at) + search.distance(middle, at, row, end)

  if row > middle { join(search, top, start, middle, at, row - 1, end) }
  if end > at { join(search, top, start, middle, at, row, end - 1) }
  if row > middle and end > at { join(search, top, start, middle, at, row - 1, end - 1) }
}

// No stretch takes fewer errors than the cell at its end.
internal proof fn cell_is_least(search: Search, origin: Int, start: Int, row: Int, end: Int) {
  require origin <= start <= end, row >= 0
  decreases row + end - start
  claim search.cell(origin, row, end) <= search.distance(0, start, row, end)

  if row > 0 and end > start {
    cell_is_least(search, origin, start, row - 1, end)
    cell_is_least(search, origin, start, row, end - 1)
    cell_is_least(search, origin, start, row - 1, end - 1)
  }
}

// Where some stretch starts that takes just as many.
spec fn Search.best_start(self, origin: Int, row: Int, end: Int) -> Int {
  require origin <= end, row >= 0
  decreases row + end - origin
  claim origin <= result <= end and @distance(0, result, row, end) <= @cell(origin, row, end)

  if row == 0 or end == origin { return end }
  cell = @cell(origin, row, end)
  if cell == @cell(origin, row - 1, end) + 1 { return @best_start(origin, row - 1, end) }
  if cell == @cell(origin, row, end - 1) + 1 { return @best_start(origin, row, end - 1) }
  @best_start(origin, row - 1, end - 1)
}

// A later origin only makes a cell higher, and only if its stretch could reach back past it.
internal proof fn later_origin(search: Search, origin: Int, later: Int, row: Int, end: Int) {
  spec cell = search.cell(origin, row, end)

  require origin <= later <= end, row >= 0

  claim cell <= search.cell(later, row, end)
  claim if later <= end - row - cell { search.cell(later, row, end) == cell }
}

proof fn latest_fit_is_latest(search: Search, end: Int, from: Int) {
  spec start = search.latest_fit(end, from)
  spec errors = search.errors_at(end)

  require from >= 0
  decreases from

  claim 0 <= start <= from
  claim start == 0 or search.distance(0, start, search.masks.size, end) <= errors
  claim every later in start + 1..=from {
    search.distance(0, later, search.masks.size, end) > errors
  }

  if from > 0 { latest_fit_is_latest(search, end, from - 1) }
}

// What `start_of` and `errors_at` mean: the hit's stretch takes that many errors, no stretch with
// that end takes fewer, and no shorter one takes as few.
internal proof fn hit_is_best(search: Search, end: Int) {
  spec start = search.start_of(end)
  spec errors = search.errors_at(end)
  spec size = search.masks.size

  require end >= 1

  claim 0 <= start < end and search.distance(0, start, size, end) == errors
  claim every other in 0..=end { search.distance(0, other, size, end) >= errors }
  claim every later in start + 1..end { search.distance(0, later, size, end) > errors }
  claim size - errors <= end - start <= size + errors

  latest_fit_is_latest(search, end, end - 1)
  prove every other in 0..=end { search.distance(0, other, size, end) >= errors } by {
    cell_is_least(search, 0, other, size, end)
  }

  prove search.distance(0, min(search.best_start(0, size, end), end - 1), size, end) <= errors
}

// An origin that's no later than a hit's start loses nothing of that hit.
internal proof fn origin_before_start(search: Search, origin: Int, end: Int) {
  require 0 <= origin < end
  claim search.cell(origin, search.masks.size, end) >= search.errors_at(end)
  claim if origin <= search.start_of(end) {
    search.cell(origin, search.masks.size, end) == search.errors_at(end)
  }

  hit_is_best(search, end)
  later_origin(search, 0, origin, search.masks.size, end)
  if origin <= search.start_of(end) {
    cell_is_least(search, origin, search.start_of(end), search.masks.size, end)
  }
}

// A scan from an origin finds an ending with as few errors just if its hit starts there or later.
internal proof fn scan_finds_later_hit(search: Search, origin: Int, from: Int, ending: Ending) {
  require 0 <= origin <= from < ending.end, search.has_ending(ending)
  claim (search.endings(origin, from, ending.end).last() == ending)
    == (origin <= search.start_of(ending.end))

  size = search.masks.size
  hit_is_best(search, ending.end)
  origin_before_start(search, origin, ending.end)
  endings_are_all(search, origin, from, ending.end - 1)
  start = min(search.best_start(origin, size, ending.end), ending.end - 1)
  prove search.distance(0, start, size, ending.end) <= search.cell(origin, size, ending.end)
}

// How many more errors it takes to start at `later` than at `start`.
spec fn Search.handicap(self, start: Int, later: Int, row: Int, end: Int) -> Int {
  @distance(0, later, row, end) - @distance(0, start, row, end)
}

proof fn handicap_shrinks(search: Search, start: Int, later: Int, row: Int, end: Int) {
  spec here = search.handicap(start, later, row, end)

  require start < later <= end, row >= 0
  decreases row + end - later

  claim if row > 0 { search.handicap(start, later, row - 1, end) <= here }
  claim if end > later { here <= search.handicap(start, later, row, end - 1) }

  if row > 0 and end > later {
    handicap_shrinks(search, start, later, row - 1, end)
    handicap_shrinks(search, start, later, row, end - 1)
  }
}

// A later ending never has an earlier start.
internal proof fn starts_are_in_order(search: Search, end: Int, later_end: Int) {
  require 1 <= end <= later_end
  claim search.start_of(end) <= search.start_of(later_end)

  hit_is_best(search, end)
  hit_is_best(search, later_end)
  (outer, inner, size) = (search.start_of(later_end), search.start_of(end), search.masks.size)
  if outer < inner {
    prove every at in end..later_end + 1 {
      search.handicap(outer, inner, size, at) <= search.handicap(outer, inner, size, end)
    } by {
      handicap_shrinks(search, outer, inner, size, at)
    }
  }
}

internal proof fn join_endings(search: Search, origin: Int, from: Int, middle: Int, to: Int) {
  require from <= middle <= to
  decreases to - middle
  claim search.endings(origin, from, to)
    == search.endings(origin, from, middle) + search.endings(origin, middle, to)

  if to > middle { join_endings(search, origin, from, middle, to - 1) }
}

internal proof fn no_endings(search: Search, origin: Int, from: Int, to: Int) {
  require every end in from + 1..=to {
    search.cell(origin, search.masks.size, end) > search.allowance
  }

  decreases max(to - from, 0)
  claim search.endings(origin, from, to).size == 0

  if to > from { no_endings(search, origin, from, to - 1) }
}

// The list has each ending in the range just once, in order, and nothing else.
internal proof fn endings_are_all(search: Search, origin: Int, from: Int, to: Int) {
  spec endings = search.endings(origin, from, to)
  spec size = search.masks.size

  require 0 <= from <= to <= search.stream.size
  decreases to - from

  claim every ending in endings {
    from < ending.end <= to
      and search.cell(origin, size, ending.end) == ending.errors <= search.allowance
  }

  claim are_in_order(endings)
  claim every end in from + 1..=to {
    if search.cell(origin, size, end) <= search.allowance {
      any ending in endings { ending.end == end }
    }
  }

  if to > from { endings_are_all(search, origin, from, to - 1) }
}

internal proof fn split_endings(search: Search, origin: Int, from: Int, middle: Int, to: Int) {
  spec endings = search.endings(origin, from, to)
  spec count = search.endings(origin, from, middle).size

  require 0 <= from <= middle <= to <= search.stream.size

  claim count <= endings.size and endings[count..] == search.endings(origin, middle, to)
  claim every index, ending in endings { (ending.end <= middle) == (index < count) }
}

internal spec fn are_in_order(endings: [Ending]) -> Bool {
  every later in 0..endings.size {
    every index in 0..later { endings[index].end < endings[later].end }
  }
}

// An origin that's before the start of every hit in a range finds the same endings there.
internal proof fn same_endings(search: Search, origin: Int, from: Int, to: Int) {
  require 0 <= origin <= from, to <= search.stream.size
  require every end in from + 1..=to {
    if search.ends_at(end) { origin <= search.start_of(end) }
  }

  decreases max(to - from, 0)
  claim search.endings(origin, from, to) == search.endings(0, from, to)

  if to > from {
    same_endings(search, origin, from, to - 1)
    origin_before_start(search, origin, to)
  }
}

// Later symbols change nothing about the earlier part of a stream.
internal proof fn distance_stays(
  search: Search,
  longer: Search,
  top: Int,
  start: Int,
  row: Int,
  end: Int,
) {
  require longer.extends(search), end <= search.stream.size
  decreases max(row - top, 0) + max(end - start, 0)
  claim longer.distance(top, start, row, end) == search.distance(top, start, row, end)

  if row > top and end > start {
    distance_stays(search, longer, top, start, row - 1, end)
    distance_stays(search, longer, top, start, row, end - 1)
    distance_stays(search, longer, top, start, row - 1, end - 1)
  }
}

internal proof fn cell_stays(search: Search, longer: Search, origin: Int, row: Int, end: Int) {
  require longer.extends(search), end <= search.stream.size
  decreases max(row, 0) + max(end - origin, 0)
  claim longer.cell(origin, row, end) == search.cell(origin, row, end)

  if row > 0 and end > origin {
    cell_stays(search, longer, origin, row - 1, end)
    cell_stays(search, longer, origin, row, end - 1)
    cell_stays(search, longer, origin, row - 1, end - 1)
  }
}

internal proof fn hit_stays(search: Search, longer: Search, end: Int) {
  require longer.extends(search), 1 <= end <= search.stream.size
  claim longer.errors_at(end) == search.errors_at(end)
  claim longer.start_of(end) == search.start_of(end)

  hit_is_best(search, end)
  hit_is_best(longer, end)
  distance_stays(search, longer, 0, search.start_of(end), search.masks.size, end)
  distance_stays(search, longer, 0, longer.start_of(end), search.masks.size, end)
}

internal proof fn endings_stay(search: Search, longer: Search, from: Int, to: Int) {
  require longer.extends(search), to <= search.stream.size
  decreases max(to, 0)
  claim longer.endings(0, from, to) == search.endings(0, from, to)

  if to > 0 {
    endings_stay(search, longer, from, to - 1)
    cell_stays(search, longer, 0, search.masks.size, to)
  }
}
