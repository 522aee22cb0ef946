// Compares the hits that a ListTidier holds back, while it asks for as few of their starts as it
// can. Unlike a Tidier, it can only rely on the starts being in the order of the ends for one
// pattern at a time.

part proofs/list_pending

import ./bounds
import ./list_search { Span, are_in_order, is_sound }
import ./search { Ending }

// Something that has the stream's latest symbols, and can work out where a hit among them starts.
internal trait SpanStarts {
  // Whether it can do so for this hit.
  spec knows(self, span: Span) -> Bool

  start_of(self, span: Span) -> Size
    proved require @knows(span)
    claim never panics except ["deep values"]
    claim terminates
    claim result == span.start

  // Counts those of one pattern's hits that start before a position.
  count_starting_before(self, spans: [Span], position: Size) -> Size
    proved require spans.size >= 1 and are_in_order(spans)
    proved require every span in spans { @knows(span) and span.place == spans[0].place }
    claim never panics except ["deep values"]
    claim terminates
    claim result <= spans.size
    claim every index, span in spans { (index < result) == (span.start < position) }
}

// Whether a hit may start at a position or later, going by its length alone.
internal fn may_follow(span: Span, position: Size) -> Bool { latest_start(span) >= position }

internal fn ending_by(spans: [Span], position: Int) -> [Span] {
  proved require are_in_order(spans)
  claim never panics
  claim are_in_order(result)
  claim every span: Span {
    result.has(span) == (spans.has(span) and span.end <= position)
  }

  spans[..spans.partition_point(span => span.end <= position)]
}

// Returns the hits that start at a position or later. Each pattern's are the last of its own.
internal fn starting_from(spans: [Span], position: Size, starts: any SpanStarts) -> List<Span> {
  proved require are_in_order(spans) and can_start(starts, spans)
  claim never panics except ["deep values"]
  claim terminates
  claim are_in_order(result)
  claim every span: Span {
    result.has(span) == (spans.has(span) and span.start >= position)
  }

  var dropped_to = Map<Size, Size>()
  groups = spans.group_by(span => span.place)
  for place, group in groups {
    invariant every span in spans {
      if _rest.has(span.place) {
        not dropped_to.has(span.place)
      } else {
        (span.end > (dropped_to.get(span.place) else 0)) == (span.start >= position)
      }
    }

    prove are_in_order(group)
      and every span: Span { group.has(span) == (spans.has(span) and span.place == place) }

    count = starts.count_starting_before(group, position)

    // The group is by end, so the last end that's dropped tells its hits apart.
    prove every span in group {
      (count > 0 and span.end <= group[count - 1].end) == (span.start < position)
    }

    if count > 0 { dropped_to[place] = group[count - 1].end }
  }

  spans.filter(span => span.end > (dropped_to.get(span.place) else 0))
}

internal fn best_of(spans: [Span], starts: any SpanStarts) -> Span? {
  proved require are_in_order(spans) and can_start(starts, spans)
  claim never panics except ["deep values"]
  claim terminates
  claim is_best_of(result, spans)

  if spans.is_empty() { return none }
  (first, tied) = front_runners(spans)
  if tied.is_empty() { first } else { break_tie(first, tied, starts) }
}

// The first hit with the fewest errors, and those with as few that may yet beat it.
fn front_runners(spans: [Span]) -> (Span, List<Span>) {
  proved require spans.size >= 1 and are_in_order(spans) and are_comparable(spans)
  claim never panics
  claim terminates
  claim spans.has(result.0) and are_in_order(result.1)
  claim every span in result.1 { spans.has(span) and span.errors == result.0.errors }
  claim every span in spans {
    span.errors >= result.0.errors and (result.1.has(span) or not span.beats(result.0))
  }

  var first = spans[0], tied = List<Span>()
  for done, span in spans {
    invariant spans[..max(done, 1)].has(first)
    invariant are_in_order(tied)
      and every other in tied { spans[..done].has(other) and other.errors == first.errors }
    invariant every other in spans[..done] {
      other.errors >= first.errors and (tied.has(other) or not other.beats(first))
    }

    if span.errors < first.errors {
      first = span
      tied.clear()
    } else if may_beat(span, first) {
      tied.push(span)
    }
  }

  (first, tied)
}

// The best of some hits with as many errors. Only each pattern's first is asked where it starts.
fn break_tie(first: Span, tied: [Span], starts: any SpanStarts) -> Span {
  proved require are_in_order(tied) and can_start(starts, tied) and starts.knows(first)
  proved require every span in tied { span.errors == first.errors }
  claim never panics except ["deep values"]
  claim terminates
  claim (result == first or tied.has(result)) and not first.beats(result)
  claim every span in tied { not span.beats(result) }

  var best = first, best_rank = rank(first, starts), compared = Set<Size>()
  for done, span in tied {
    invariant (best == first or tied.has(best)) and not first.beats(best)
    invariant best_rank == (best.start, -best.size, best.end, best.place)
    invariant every at, other in tied {
      if at < done or compared.has(other.place) { not other.beats(best) }
    }

    prove every other in tied[done..] { other.place != span.place or not other.beats(span) }
    if not compared.add(span.place) { continue }
    own_rank = rank(span, starts)
    if own_rank < best_rank { (best, best_rank) = (span, own_rank) }
  }

  best
}

// If this is false, a hit can't beat one that came before it, wherever they start. Of one pattern's
// hits with as many errors, the first is the best.
internal fn may_beat(span: Span, earlier: Span) -> Bool {
  if span.errors != earlier.errors { return span.errors < earlier.errors }
  span.place != earlier.place and earliest_start(span) <= latest_start(earlier)
}

// Of two hits with as many errors, the one with the lower rank is better.
internal fn rank(span: Span, starts: any SpanStarts) -> (Int, Int, Int, Int) {
  proved require starts.knows(span)
  claim never panics except ["deep values"]
  claim terminates
  claim result == (span.start, -span.size, span.end, span.place)

  (starts.start_of(span), -span.size, span.end, span.place)
}

internal fn starts_before(span: Span, position: Size, starts: any SpanStarts) -> Bool {
  proved require starts.knows(span) and is_sound(span)
  claim never panics except ["deep values"]
  claim terminates
  claim result == (span.start < position)

  if latest_start(span) < position { return true }
  earliest_start(span) < position and starts.start_of(span) < position
}

internal fn earliest_start(span: Span) -> Int { bounds.earliest_start(ending_of(span), span.size) }
internal fn latest_start(span: Span) -> Int { bounds.latest_start(ending_of(span), span.size) }

internal fn ending_of(span: Span) -> Ending { Ending { end: span.end, errors: span.errors } }
