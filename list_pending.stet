// Finds the best of the hits that a ListTidier holds back, and drops those that have lost.
//
// A hit has lost if it starts before `from`, which is where the last chosen one ends. `may_follow`
// can tell that of most by their lengths. Finding a start is costly, so the rest stay until one of
// them is in the way, and then `drop_lost` asks about them.

part proofs/list_pending

import ./alignment { hit_is_too_large }
import ./bounds
import ./list_search { Span, are_in_order, is_sound }
import ./search { Ending }

// Something that has the stream's latest symbols, and can work out where a hit among them starts.
internal trait SpanStarts {
  // Whether it can do so for this hit.
  spec knows(self, span: Span) -> Bool

  start_of(self, span: Span) -> Size
    proved require @knows(span)
    claim never panics except [hit_is_too_large, "deep values"]
    claim terminates
    claim result == span.start

  // Counts those of one pattern's hits that start before a position.
  count_starting_before(self, spans: [Span], position: Size) -> Size
    proved require spans.size >= 1 and are_in_order(spans)
    proved require every span in spans { @knows(span) and span.place == spans[0].place }
    claim never panics except [hit_is_too_large, "deep values"]
    claim terminates
    claim result <= spans.size
    claim every index, span in spans { (index < result) == (span.start < position) }
}

// The best of the hits that lie between two positions.
internal fn best_between(
  edit spans: List<Span>,
  from: Size,
  to: Int,
  starts: any SpanStarts,
) -> Span? {
  proved require are_in_order(spans) and can_start(starts, spans)
  claim never panics except [hit_is_too_large, "deep values"]
  claim terminates
  claim are_left_of(spans, old spans, from) and is_best_between(result, spans, from, to)
  claim result is not none or every span in spans { span.end > to }

  best = try best_of(ending_by(spans, to), starts)
  if not starts_before(best, from, starts) { return best }

  // There's no need to ask about a hit that has more errors than one that's sure not to have lost.
  most_errors = fewest_errors_from(ending_by(spans, to), from, best.errors)
  drop_lost(edit spans, from, to, most_errors, starts)
  prove can_start(starts, spans) and every span in spans {
    span.start >= from
      or span.end > to
      or any sure in spans { lies_between(sure, from, to) and sure.errors < span.errors }
  }

  best_of(ending_by(spans, to), starts)
}

// The best of those that lie between a position and a winner.
internal fn best_before(
  edit spans: List<Span>,
  from: Size,
  winner: Span,
  starts: any SpanStarts,
) -> Span? {
  proved require are_in_order(spans) and can_start(starts, spans) and can_start(starts, [winner])
  claim never panics except [hit_is_too_large, "deep values"]
  claim terminates
  claim are_left_of(spans, old spans, from) and is_best_between(result, spans, from, winner.start)

  // The winner's start only matters if a hit ends within its bounds.
  last = try ending_by(spans, latest_start(winner)).last()
  to = if may_precede(winner, last.end) { starts.start_of(winner) } else { last.end }

  // Either way, the same hits end by then as by its start.
  prove every span in spans { (span.end <= to) == (span.end <= winner.start) }
  best_between(edit spans, from, to, starts)
}

// Sees to it that the first hit hasn't lost.
internal fn drop_lost_oldest(edit spans: List<Span>, from: Size, starts: any SpanStarts) {
  proved require are_in_order(spans) and can_start(starts, spans)
  claim never panics except [hit_is_too_large, "deep values"]
  claim terminates
  claim are_left_of(spans, old spans, from) and (spans.is_empty() or spans[0].start >= from)

  if spans.first() is some(oldest) and starts_before(oldest, from, starts) {
    drop_lost(edit spans, from, Size.largest(), Size.largest(), starts)
  }
}

// Drops the hits that have lost. It only asks about those that end by `to` with at most this many
// errors, so others may stay.
fn drop_lost(
  edit spans: List<Span>,
  from: Size,
  to: Int,
  most_errors: Size,
  starts: any SpanStarts,
) {
  proved require are_in_order(spans) and can_start(starts, spans)
  claim never panics except [hit_is_too_large, "deep values"]
  claim terminates
  claim are_left_of(spans, old spans, from)
  claim every span in spans {
    span.start >= from or span.end > to or span.errors > most_errors
  }

  suspects =
    ending_by(spans, to).filter(span => span.errors <= most_errors and may_precede(span, from))
  lost_to = last_lost_ends(suspects, from, starts)

  // A long pattern may be holding back thousands of later hits, which are quicker to move at once.
  early = ending_by(spans, suspects.last()?.end else 0)
  left = early.filter(span => span.end > (lost_to.get(span.place) else 0))
  proof rest_follows(spans, early.size, left)
  spans.replace_range(0, early.size, left)
}

// For each place, where the last of its hits that have lost ends. A pattern's starts are in the
// order of its ends, so all its earlier hits have lost too.
fn last_lost_ends(spans: [Span], from: Size, starts: any SpanStarts) -> Map<Size, Size> {
  proved require are_in_order(spans) and can_start(starts, spans)
  claim never panics except [hit_is_too_large, "deep values"]
  claim terminates
  claim every span in spans {
    span.start >= from or span.end <= (result.get(span.place) else 0)
  }

  claim are_lost_ends(result, spans, from)

  var lost_to = Map<Size, Size>()

  // Each pattern has at most two suspects with one error, which are quicker to ask about than to
  // group.
  if spans.all(span => span.errors <= 1) {
    for done, span in spans {
      invariant are_lost_ends(lost_to, spans[..done], from) and every other in spans[..done] {
        other.start >= from or other.end <= (lost_to.get(other.place) else 0)
      }

      if starts_before(span, from, starts) { lost_to[span.place] = span.end }
    }

    return lost_to
  }

  groups = spans.group_by(span => span.place)
  for place, group in groups {
    invariant are_lost_ends(lost_to, spans, from)
    invariant every span in spans {
      _rest.has(span.place) or span.start >= from or span.end <= (lost_to.get(span.place) else 0)
    }

    proof group_is_by_end(spans, place, group)
    count = starts.count_starting_before(group, from)
    prove every span in group {
      span.start >= from or (count > 0 and span.end <= group[count - 1].end)
    }

    if count > 0 { lost_to[place] = group[count - 1].end }
  }

  lost_to
}

// The fewest errors of any hit that's sure to start at a position or later. If there's no such hit,
// this is more than any has. None has fewer than `least`.
fn fewest_errors_from(spans: [Span], position: Size, least: Size) -> Size {
  claim never panics
  claim terminates
  claim result == Size.largest()
    or any span in spans { span.errors == result and not may_precede(span, position) }

  var fewest: Size = Size.largest()
  for span in spans {
    if not may_precede(span, position) { fewest = min(fewest, span.errors) }
    if fewest == least { break }
  }

  fewest
}

fn ending_by(spans: [Span], position: Int) -> [Span] {
  proved require are_in_order(spans)
  claim never panics
  claim are_in_order(result)
  claim every span: Span {
    result.has(span) == (spans.has(span) and span.end <= position)
  }

  // A review wants them all, so it's spared the search.
  if spans.last() is some(last) and last.end <= position { return spans }
  spans[..spans.partition_point(span => span.end <= position)]
}

fn best_of(spans: [Span], starts: any SpanStarts) -> Span? {
  proved require are_in_order(spans) and can_start(starts, spans)
  claim never panics except [hit_is_too_large, "deep values"]
  claim terminates
  claim is_best_of(result, spans)

  if spans.is_empty() { return none }
  (first, tied) = front_runners(spans)
  if tied.is_empty() { first } else { break_tie(first, tied, starts) }
}

// The first hit with the fewest errors, and those with as few that may yet beat it.
fn front_runners(spans: [Span]) -> (Span, List<Span>) {
  proved require spans.size >= 1 and are_in_order(spans) and are_comparable(spans)
  claim never panics
  claim terminates
  claim spans.has(result.0) and are_in_order(result.1)
  claim every span in result.1 { spans.has(span) and span.errors == result.0.errors }
  claim every span in spans {
    span.errors >= result.0.errors and (result.1.has(span) or not span.beats(result.0))
  }

  var first = spans[0], tied = List<Span>()
  for done, span in spans {
    invariant spans[..max(done, 1)].has(first)

    // Of the hits so far, only those in `tied` could beat the first.
    invariant are_in_order(tied)
      and every other in tied { spans[..done].has(other) and other.errors == first.errors }
    invariant every other in spans[..done] {
      other.errors >= first.errors and (tied.has(other) or not other.beats(first))
    }

    if span.errors < first.errors {
      first = span
      tied.clear()
    } else if may_beat(span, first) {
      tied.push(span)
    }
  }

  (first, tied)
}

// The best of some hits with as many errors. Only each pattern's first is asked where it starts.
fn break_tie(first: Span, tied: [Span], starts: any SpanStarts) -> Span {
  proved require are_in_order(tied) and can_start(starts, tied) and starts.knows(first)
  proved require every span in tied { span.errors == first.errors }
  claim never panics except [hit_is_too_large, "deep values"]
  claim terminates
  claim (result == first or tied.has(result)) and not first.beats(result)
  claim every span in tied { not span.beats(result) }

  var best = first, best_rank = rank(first, starts), compared = Set<Size>()
  for done, span in tied {
    invariant (best == first or tied.has(best)) and not first.beats(best)
    invariant best_rank == (best.start, -best.size, best.end, best.place)
    invariant every at, other in tied {
      if at < done or compared.has(other.place) { not other.beats(best) }
    }

    // A pattern's later hits start no earlier, so they can't beat its first.
    prove every other in tied[done..] { other.place != span.place or not other.beats(span) }
    if not compared.add(span.place) { continue }
    own_rank = rank(span, starts)
    if own_rank < best_rank { (best, best_rank) = (span, own_rank) }
  }

  best
}

// If this is false, a hit can't beat one that came before it, wherever they start. Of one pattern's
// hits with as many errors, the first is the best.
internal fn may_beat(span: Span, earlier: Span) -> Bool {
  if span.errors != earlier.errors { return span.errors < earlier.errors }
  span.place != earlier.place and earliest_start(span) <= latest_start(earlier)
}

// Of two hits with as many errors, the one with the lower rank is better.
internal fn rank(span: Span, starts: any SpanStarts) -> (Int, Int, Int, Int) {
  proved require starts.knows(span)
  claim never panics except [hit_is_too_large, "deep values"]
  claim terminates
  claim result == (span.start, -span.size, span.end, span.place)

  (starts.start_of(span), -span.size, span.end, span.place)
}

fn starts_before(span: Span, position: Size, starts: any SpanStarts) -> Bool {
  proved require starts.knows(span) and is_sound(span)
  claim never panics except [hit_is_too_large, "deep values"]
  claim terminates
  claim result == (span.start < position)

  if not may_follow(span, position) { return true }
  may_precede(span, position) and starts.start_of(span) < position
}

// Whether a hit may start before a position, or at it or later, going by its length alone.
fn may_precede(span: Span, position: Size) -> Bool { earliest_start(span) < position }
internal fn may_follow(span: Span, position: Size) -> Bool { latest_start(span) >= position }

fn earliest_start(span: Span) -> Int { bounds.earliest_start(ending_of(span), span.size) }
fn latest_start(span: Span) -> Int { bounds.latest_start(ending_of(span), span.size) }

internal fn ending_of(span: Span) -> Ending { Ending { end: span.end, errors: span.errors } }
