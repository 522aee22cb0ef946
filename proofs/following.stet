// Why a column that follows a plan finds every ending.

part of planner

// The column has scanned all of each hit that's due, so far as the stream goes.
internal spec fn Planner.is_followed_by(self, column: Column, position: Int) -> Bool {
  column.position <= position and every hit: Occurrence {
    if hit.is_after(column.search, position) and @is_due(hit, position) {
      column.position == position and column.origin <= hit.start()
    }
  }
}

internal proof fn still_planned(planner: Planner, earlier: Column, column: Column, position: Int) {
  require planner.is_at(earlier.search, position), planner.is_followed_by(earlier, position)
  require column.search.extends(earlier.search)
  require column.origin == earlier.origin, column.position == earlier.position
  claim planner.is_at(column.search, position) and planner.is_followed_by(column, position)
}

// The range has all of the hit, or else all that the column hasn't scanned yet.
spec fn reaches(range: Range, hit: Occurrence, column: Column, start: Int) -> Bool {
  range.from < hit.end <= range.to
    and (range.from <= hit.start()
      or (range.from <= start and column.position == start and column.origin <= hit.start()))
}

// The plan for the chunk from `start` on reaches each hit that's due, and every hit in the chunk
// is.
internal spec fn Planner.reaches_all(self, column: Column, start: Int) -> Bool {
  (search, end) = (column.search, column.search.stream.size)
  column.origin <= column.position <= start <= end
    and search.masks.size <= 1 << 48
    and seeds.are_around(@ranges, start, end, search.longest_hit())
    and every hit: Occurrence {
      if hit.is_after(search, start) {
        if @is_due(hit, end) {
          any range in @ranges { reaches(range, hit, column, start) }
        } else {
          hit.end > end
        }
      }
    }
}

internal proof fn plan_is_enough(earlier: Planner, planner: Planner, column: Column, start: Int) {
  require earlier.is_followed_by(column, start), planner.follows(earlier, column.search, start)
  require column.origin <= column.position, start <= column.search.stream.size
  claim planner.reaches_all(column, start)

  seeds_are_inside(column.search, start)
}

// Where the scan has got to after some of the ranges.
internal spec fn Planner.scanned_to(self, start: Int, end: Int, done: Int) -> Int {
  if 1 <= done <= @ranges.size { min(@ranges[done - 1].to, end) } else { start }
}

// Whether scanning the first ranges has turned one column into the other.
internal spec fn Planner.has_led(
  self,
  first: Column,
  column: Column,
  start: Int,
  done: Int,
) -> Bool {
  identical(column.search, first.search)
    and 0 <= done <= @ranges.size
    and if done == 0 {
      column.origin == first.origin and column.position == first.position
    } else {
      column.position == @scanned_to(start, first.search.stream.size, done)
        and @is_early_enough(first, column.origin, start, done - 1)
    }
}

// No hit that a range reaches starts before this origin.
internal spec fn Planner.is_early_enough(
  self,
  first: Column,
  origin: Int,
  start: Int,
  index: Int,
) -> Bool {
  0 <= index < @ranges.size and every hit: Occurrence {
    if hit.is_after(first.search, start) and reaches(@ranges[index], hit, first, start) {
      origin <= hit.start()
    }
  }
}

// No hit ends between two ranges, before the first or after the last.
internal proof fn gap_has_no_endings(planner: Planner, first: Column, start: Int, done: Int) {
  spec search = first.search
  spec from = planner.scanned_to(start, search.stream.size, done)
  spec to = if done < planner.ranges.size {
    max(planner.ranges[done].from, start)
  } else {
    search.stream.size
  }

  require planner.reaches_all(first, start), 0 <= done <= planner.ranges.size

  claim start <= from <= to and search.endings(0, from, to).size == 0
}

// `column` is `before`, restarted if the range calls for that.
internal proof fn range_is_enough(
  planner: Planner,
  first: Column,
  before: Column,
  column: Column,
  start: Int,
  done: Int,
) {
  spec search = first.search
  spec range = planner.ranges[done]
  spec from = max(column.position, start)
  spec to = min(range.to, search.stream.size)
  spec back = max(start - search.longest_hit(), 0)

  require planner.reaches_all(first, start), 0 <= done < planner.ranges.size
  require planner.has_led(first, before, start, done)
  require if range.from > before.position {
    column.origin == range.from and column.position == range.from
  } else if range.from < before.origin {
    column.origin == back and column.position == back
  } else {
    column.origin == before.origin and column.position == before.position
  }

  claim back <= column.position <= from <= to
    and planner.is_early_enough(first, column.origin, start, done)
  claim search.endings(0, start, to)
    == search.endings(0, start, planner.scanned_to(start, search.stream.size, done))
      + search.endings(column.origin, from, to)

  same_endings(search, column.origin, from, to)
  gap_has_no_endings(planner, first, start, done)
  join_endings(search, 0, start, planner.scanned_to(start, search.stream.size, done), from)
  join_endings(search, 0, start, from, to)
}

internal proof fn plan_is_done(planner: Planner, first: Column, column: Column, start: Int) {
  spec search = first.search
  spec end = search.stream.size
  spec scanned = planner.scanned_to(start, end, planner.ranges.size)

  require planner.reaches_all(first, start),
    planner.has_led(first, column, start, planner.ranges.size)

  claim planner.is_followed_by(column, end)
  claim search.endings(0, start, end) == search.endings(0, start, scanned)

  gap_has_no_endings(planner, first, start, planner.ranges.size)
  join_endings(search, 0, start, scanned, end)
}
