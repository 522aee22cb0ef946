// A slow, plain search to compare the package with. It's written from the spec, and calls nothing
// of the package's.

import approx { Edit, Ending, Hit }

// One position of a pattern.
pub data Position { symbol: u8, others: List<u8> = [], is_wild: Bool = false }

pub fn Position.accepts(self, symbol: u8) -> Bool {
  @is_wild or symbol == @symbol or @others.has(symbol)
}

// Takes the errors for each prefix of the pattern, and returns them after one more symbol. `top` is
// the errors for the empty prefix.
fn next_column(pattern: [Position], column: [Int], symbol: u8, top: Int) -> List<Int> {
  var next: List<Int> = [top]
  for row, position in pattern {
    paired = column[row] + if position.accepts(symbol) { 0 } else { 1 }
    next.push(min(paired, min(column[row + 1], next[row]) + 1))
  }

  next
}

// The fewest edits that turn the whole pattern into the whole stretch.
pub fn distance(pattern: [Position], stretch: [u8]) -> Int {
  var column = List.filled_by(pattern.size + 1, row => row)
  for at, symbol in stretch { column = next_column(pattern, column, symbol, at + 1) }
  column[pattern.size]
}

pub fn endings(pattern: [Position], max_errors: Int, stream: [u8]) -> List<Ending> {
  var column = List.filled_by(pattern.size + 1, row => row), found = List<Ending>()
  for at, symbol in stream {
    column = next_column(pattern, column, symbol, 0)
    errors = column[pattern.size]
    if errors <= max_errors { found.push(Ending { end: at + 1, errors }) }
  }

  found
}

// A hit without its edits.
pub data Span { start: Int, end: Int, errors: Int }

// Gives each ending the shortest stretch, of at least one symbol, that takes no more errors.
pub fn all_hits(pattern: [Position], max_errors: Int, stream: [u8]) -> List<Span> {
  endings(pattern, max_errors, stream).map(Ending { end, errors } => {
    Span { start: latest_start(pattern, stream[..end], errors), end, errors }
  })
}

// Turning both rows around leaves their distance the same, so each longer stretch is one more
// column.
fn latest_start(pattern: [Position], before: [u8], errors: Int) -> Int {
  backward = pattern.reversed()
  var column = List.filled_by(pattern.size + 1, row => row)
  for start, symbol in reverse before {
    column = next_column(backward, column, symbol, before.size - start)
    if column[pattern.size] == errors { return start }
  }

  panic("no stretch has the ending's errors")
}

// Goes from left to right. It keeps a symbol that's accepted, and otherwise takes the first of a
// substitution, a deletion and an insertion that still leads to the fewest errors.
pub fn edits(pattern: [Position], stretch: [u8]) -> List<Edit<u8>> {
  // errors[j][i] is the distance from the pattern's last i positions to the last j symbols.
  backward = pattern.reversed()
  var errors: List<List<Int>> = [List.filled_by(pattern.size + 1, row => row)]
  for symbol in reverse stretch {
    errors.push(next_column(backward, errors[errors.size - 1], symbol, errors.size))
  }

  var steps = List<Edit<u8>>(), i = pattern.size, j = stretch.size
  while i > 0 or j > 0 {
    if i > 0 and j > 0 and backward[i - 1].accepts(stretch[stretch.size - j]) {
      steps.push(:keep(stretch[stretch.size - j]))
      (i, j) = (i - 1, j - 1)
    } else if i > 0 and j > 0 and errors[j - 1][i - 1] < errors[j][i] {
      steps.push(:substitute(backward[i - 1].symbol, stretch[stretch.size - j]))
      (i, j) = (i - 1, j - 1)
    } else if i > 0 and errors[j][i - 1] < errors[j][i] {
      steps.push(:delete(backward[i - 1].symbol))
      i -= 1
    } else {
      steps.push(:insert(stretch[stretch.size - j]))
      j -= 1
    }
  }

  steps
}

pub fn Span.overlaps(self, other: Span) -> Bool { @start < other.end and other.start < @end }

// Goes through the hits from best to worst, and keeps each that's clear of those already kept.
pub fn tidy(hits: [Span]) -> List<Span> {
  var kept = List<Span>()
  for hit in hits.sorted_by(hit => (hit.errors, hit.end)) {
    if not kept.any(other => other.overlaps(hit)) { kept.push(hit) }
  }

  kept.sorted_by(hit => hit.start)
}

pub fn Span.hit(self, pattern: [Position], stream: [u8]) -> Hit<u8> {
  Hit { start: @start, end: @end, errors: @errors, edits: edits(pattern, stream[@start..@end]) }
}

// Each hit in turn takes the symbols beside it that no hit has yet, one for each deletion there.
pub fn widen(hits: [Hit<u8>], stream: [u8]) -> List<Hit<u8>> {
  var is_free = List.filled(stream.size, true), wide = copy hits
  for hit in hits {
    for at in hit.start..hit.end { is_free[at] = false }
  }

  for edit hit in wide {
    for index in reverse 0..hit.edits.size {
      :delete(wanted) = hit.edits[index] else continue
      if hit.edits[..index].any(step => step is not :delete(_)) { continue }
      if is_free.get(hit.start - 1) != true { break }
      hit.start -= 1
      hit.edits[index] = :substitute(wanted, stream[hit.start])
      is_free[hit.start] = false
    }

    for index in 0..hit.edits.size {
      :delete(wanted) = hit.edits[index] else continue
      if hit.edits[index..].any(step => step is not :delete(_)) { continue }
      if is_free.get(hit.end) != true { break }
      hit.edits[index] = :substitute(wanted, stream[hit.end])
      is_free[hit.end] = false
      hit.end += 1
    }
  }

  wide
}

// For each tidied hit, how many symbols have been pushed when it's given. Those that are left for
// `finish` aren't listed. The best of the waiting hits is given, with those kept before it, once
// it's flawless or no later hit could be long enough to overlap it.
pub fn moments(hits: [Span], longest_hit: Int, stream_size: Int) -> List<Int> {
  kept = tidy(hits)
  var found = List<Int>(), given_to = 0
  for now in 1..=stream_size {
    loop {
      waiting = hits.filter(hit => given_to <= hit.start and hit.end <= now)
      best = waiting.min_by(hit => (hit.errors, hit.end)) else break
      if best.errors > 0 and now + 1 - longest_hit < best.end { break }
      given_to = best.end
      found.grow_to(kept.count(hit => hit.end <= given_to), now)
    }
  }

  found
}

// Whether the last hit that tidying has given still waits to be widened. It does if it ends with a
// deletion, and a later hit could yet start within as many symbols of it as it has errors.
pub fn waits_to_widen(hit: Hit<u8>, all: [Span], longest_hit: Int, pushed: Int) -> Bool {
  clear_at = hit.end + hit.errors + longest_hit - 1
  is_crowded = all.any(later => hit.end <= later.start and later.end <= clear_at)
  hit.edits.last() is some(:delete(_)) and (pushed < clear_at or is_crowded)
}

// One pattern of a list.
pub data Listed { positions: List<Position>, max_errors: Size }

// A hit of the pattern at `place`, which has `size` positions.
pub data ListSpan { place: Int, size: Int, span: Span }

pub fn all_list_hits(list: [Listed], stream: [u8]) -> List<ListSpan> {
  var hits = List<ListSpan>()
  for place, Listed { positions, max_errors } in list {
    for span in all_hits(positions, max_errors, stream) {
      hits.push(ListSpan { place, size: positions.size, span })
    }
  }

  hits.sorted_by(hit => (hit.span.end, hit.place))
}

// The lower of two ranks is the better hit's.
fn ListSpan.rank(self) -> (Int, Int, Int, Int, Int) {
  (@span.errors, @span.start, -@size, @span.end, @place)
}

pub fn tidy_list(hits: [ListSpan]) -> List<ListSpan> {
  var kept = List<ListSpan>()
  for hit in hits.sorted_by(hit => hit.rank()) {
    if not kept.any(other => other.span.overlaps(hit.span)) { kept.push(hit) }
  }

  kept.sorted_by(hit => hit.span.start)
}

fn is_exact(pattern: [Position], symbols: [u8]) -> Bool {
  for at, symbol in symbols {
    if not pattern[at].accepts(symbol) { return false }
  }

  true
}

// Whether a hit lies inside an exact but unfinished copy of a longer pattern, which runs up to the
// stream's last symbol.
pub fn is_in_unfinished_copy(hit: ListSpan, list: [Listed], stream: [u8]) -> Bool {
  for Listed { positions, .. } in list {
    for start in max(stream.size - positions.size + 1, 0)..=hit.span.start {
      if is_exact(positions, stream[start..]) and positions.size > hit.size { return true }
    }
  }

  false
}

// The same as `moments`, for a list. The best of the waiting hits is given once it's flawless and
// in no unfinished copy, or no later hit with as few errors could be long enough to overlap it.
pub fn list_moments(list: [Listed], stream: [u8]) -> List<Int> {
  hits = all_list_hits(list, stream)
  kept = tidy_list(hits)
  longest = list.map(listed => listed.positions.size).max() else 0
  var found = List<Int>(), given_to = 0
  for now in 1..=stream.size {
    loop {
      waiting = hits.filter(hit => given_to <= hit.span.start and hit.span.end <= now)
      best = waiting.min_by(hit => hit.rank()) else break
      must_wait = match best.span.errors {
        0 => is_in_unfinished_copy(best, list, stream[..now])
        else => now + 1 - longest - best.span.errors < best.span.end
      }

      if must_wait { break }
      given_to = best.span.end
      found.grow_to(kept.count(hit => hit.span.end <= given_to), now)
    }
  }

  found
}
