// Where a hit can start, whatever symbols come next.

part of search

internal proof fn starts_from_zero(search: Search, position: Int) {
  claim search.starts_from(0, position)
  claim search.starts_from(position + 1 - search.longest_hit(), position)

  prove every hit: Occurrence {
    if hit.is_after(search, position) { max(position + 1 - search.longest_hit(), 0) <= hit.start() }
  } by {
    hit_is_best(hit.search, hit.end)
  }
}

internal proof fn starts_from_later(
  search: Search,
  longer: Search,
  origin: Int,
  position: Int,
  later: Int,
) {
  require search.starts_from(origin, position), longer.extends(search), position <= later
  claim longer.starts_from(origin, later)
}

internal proof fn known_starts(search: Search, origin: Int, position: Int) {
  require search.starts_from(origin, position)
  claim every end in position + 1..=search.stream.size {
    if search.ends_at(end) { origin <= search.start_of(end) }
  }
}

// A scan from such an origin finds every ending.
internal proof fn origin_loses_nothing(search: Search, origin: Int, from: Int, to: Int) {
  require search.starts_from(origin, from), 0 <= origin <= from <= to <= search.stream.size
  claim search.endings(origin, from, to) == search.endings(0, from, to)
  claim search.starts_from(origin, to)

  same_endings(search, origin, from, to)
}

internal proof fn no_hit_before(search: Search, from: Int, to: Int) {
  require search.starts_from(to, from), 0 <= from, to <= search.stream.size
  claim search.endings(0, from, to).size == 0

  prove every end in from + 1..=to { not search.ends_at(end) } by { hit_is_best(search, end) }
}

// The only cells that are within the allowance here are those that deletions reach.
internal spec fn Search.is_fresh(self, origin: Int, position: Int) -> Bool {
  every row in 0..=@masks.size { @cell(origin, row, position) >= min(row, @allowance + 1) }
}

proof fn fresh_is_no_worse(search: Search, origin: Int, start: Int, at: Int, row: Int, end: Int) {
  require search.is_fresh(origin, at), origin <= start <= at <= end, 0 <= row <= search.masks.size
  decreases row + end - at
  claim min(search.distance(0, at, row, end), search.allowance + 1)
    <= search.distance(0, start, row, end)

  if end == at { cell_is_least(search, origin, start, row, end) }
  if row > 0 and end > at {
    fresh_is_no_worse(search, origin, start, at, row - 1, end)
    fresh_is_no_worse(search, origin, start, at, row, end - 1)
    fresh_is_no_worse(search, origin, start, at, row - 1, end - 1)
  }
}

// So no hit is under way there.
internal proof fn fresh_starts(search: Search, origin: Int, at: Int) {
  require search.is_fresh(origin, at), search.starts_from(origin, at), at <= search.stream.size
  claim search.starts_from(at, at)

  prove every hit: Occurrence {
    if hit.is_after(search, at) { at <= hit.start() }
  } by {
    prove every row in 0..=search.masks.size {
      hit.search.cell(origin, row, at) == search.cell(origin, row, at)
    } by {
      cell_stays(search, hit.search, origin, row, at)
    }

    hit_is_best(hit.search, hit.end)
    if hit.start() < at {
      fresh_is_no_worse(hit.search, origin, hit.start(), at, search.masks.size, hit.end)
    }
  }
}

// The first row from `top` on that accepts the hit's first symbol, after deleting those before it.
spec fn Search.opening_row(self, start: Int, end: Int, top: Int) -> Int {
  spec size = @masks.size

  require 0 <= top <= @allowance, @allowance + 2 <= size, start + 1 < end
  require top + @distance(top, start, size, end)
    <= min(@allowance, @distance(0, start + 1, size, end) - 1)
  decreases size - top

  claim top <= result and @matches(result, start)
  claim result + @distance(result + 1, start + 1, size, end) <= @allowance

  rows = @masks.size
  proof {
    peel_front(self, top, start, rows, end)
    join(self, 0, start + 1, top, start + 1, rows, end)
    join(self, 0, start + 1, top + 1, start + 1, rows, end)
  }

  if @matches(top, start) and top + @distance(top + 1, start + 1, rows, end) <= @allowance {
    return top
  }

  @opening_row(start, end, top + 1)
}

// A row and a position that match, before the errors run out.
spec fn Search.next_match(self, top: Int, start: Int, end: Int, errors: Int) -> (Int, Int) {
  spec size = @masks.size

  require start <= end, @distance(top, start, size, end) <= errors < size - top
  decreases errors

  claim top <= result.0 <= top + errors and start <= result.1 <= start + errors
  claim @matches(result.0, result.1)

  if @matches(top, start) { return (top, start) }
  rows = @masks.size
  proof peel_front(self, top, start, rows, end)
  if @distance(top + 1, start, rows, end) < errors {
    return @next_match(top + 1, start, end, errors - 1)
  }

  if @distance(top, start + 1, rows, end) < errors {
    return @next_match(top, start + 1, end, errors - 1)
  }

  @next_match(top + 1, start + 1, end, errors - 1)
}

// The row that accepts a hit's first symbol, and the row and position of its next match.
internal spec fn Search.opening(self, end: Int) -> (Int, Int, Int) {
  opaque
  spec start = @start_of(end)

  require @ends_at(end), @allowance + 2 <= @masks.size

  claim 0 <= result.0 < result.1 <= @allowance + 1
  claim start < result.2 <= start + @allowance - result.0 + 1
  claim @matches(result.0, start) and @matches(result.1, result.2)

  proof hit_is_best(self, end)
  row = @opening_row(@start_of(end), end, 0)
  (next_row, at) = @next_match(row + 1, @start_of(end) + 1, end, @allowance - row)
  (row, next_row, at)
}
