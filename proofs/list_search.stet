// Facts about the hits of a list, and how they carry over to a longer stream.

part of list_search

// Whether these are the same searches as earlier ones that had `position` symbols, perhaps with
// more.
internal spec fn all_extend(longer: [Search], searches: [Search], position: Int) -> Bool {
  longer.size == searches.size and every place, search in searches {
    longer[place].extends(search) and search.stream.size == position
  }
}

// It covers a symbol or more, and its length is within its errors of its pattern's.
internal spec fn is_sound(span: Span) -> Bool {
  0 <= span.start < span.end
    and span.errors <= span.size
    and span.size - span.errors <= span.end - span.start <= span.size + span.errors
}

internal proof fn hits_are_sound(searches: [Search]) {
  claim every span: Span {
    if span.is_hit_of(searches) { is_sound(span) }
  } by {
    hit_is_best(searches[span.place], span.end)
  }
}

// Of one pattern's hits, a later one never has an earlier start.
internal proof fn starts_are_by_end(searches: [Search]) {
  claim every span: Span {
    every later: Span {
      if span.is_hit_of(searches) and later.is_hit_of(searches) and span.place == later.place {
        span.end > later.end or span.start <= later.start
      }
    }
  } by {
    if span.end <= later.end {
      starts_are_in_order(searches[span.place], span.end, later.end)
    }
  }
}

internal proof fn spans_stay(searches: [Search], longer: [Search], position: Int) {
  require all_extend(longer, searches, position)
  claim every span: Span {
    span.is_hit_of(searches) == (span.is_hit_of(longer) and span.end <= position)
  } by {
    if span.place < searches.size and 1 <= span.end <= position {
      hit_stays(searches[span.place], longer[span.place], span.end)
    }
  }
}

internal proof fn join_hits(
  searches: [Search],
  longer: [Search],
  position: Int,
  first: [Span],
  second: [Span],
) {
  require all_extend(longer, searches, position), position >= 0
  require are_hits_after(searches, 0, first), are_hits_after(longer, position, second)

  claim are_hits_after(longer, 0, first + second)
  claim if are_in_order(first) and are_in_order(second) { are_in_order(first + second) }

  spans_stay(searches, longer, position)
}

proof fn flawless_is_exact(search: Search, start: Int, rows: Int) {
  require rows >= 0, search.distance(0, start, rows, start + rows) == 0
  decreases rows
  claim every at in start..start + rows { search.matches(at - start, at) }

  if rows > 0 { flawless_is_exact(search, start, rows - 1) }
}

// A copy that's under way or ends later was already under way, if it had started.
internal proof fn copies_stay_ruled_out(
  searches: [Search],
  longer: [Search],
  position: Int,
  copies_from: Int,
) {
  require all_extend(longer, searches, position), copies_from <= position
  require not has_copy_before(searches, copies_from)

  claim every span: Span {
    if span.is_hit_of(longer) and span.end > position and span.errors == 0 {
      span.start >= copies_from
    }
  } by {
    hit_is_best(longer[span.place], span.end)
    flawless_is_exact(longer[span.place], span.start, span.size)
    prove span.start >= copies_from or has_unfinished_copy(searches[span.place], span.start)
  }

  claim not has_copy_before(longer, copies_from)
}

// A hit that one tidy answer has is in any other. Otherwise a better one would overlap it there,
// and by induction that one would be in the first answer too.
proof fn is_in_both(searches: [Search], first: [Span], second: [Span], span: Span) {
  require is_tidy(searches, first), is_tidy(searches, second), first.has(span)
  decreases (span.errors, max(span.start, 0), Size.largest() - span.size, span.end, span.place)
  claim second.has(span)

  hits_are_sound(searches)
  prove every winner in second {
    if winner.overlaps(span) { not winner.beats(span) }
  } by {
    if winner.beats(span) { is_in_both(searches, second, first, winner) }
  }
}

internal proof fn same_members(first: [Span], second: [Span]) {
  require are_in_order(first), are_in_order(second)
  require every span in first { second.has(span) }
  require every span in second { first.has(span) }
  decreases first.size
  claim first == second

  if first.size > 0 and second.size > 0 { same_members(first[1..], second[1..]) }
}

internal proof fn only_one_is_tidy(searches: [Search], first: [Span], second: [Span]) {
  require is_tidy(searches, first), is_tidy(searches, second)
  claim first == second

  prove every span in first { second.has(span) } by { is_in_both(searches, first, second, span) }

  // The same goes the other way, so they have the same hits, and both are in the stream's order.
  prove every span in second { first.has(span) } by { is_in_both(searches, second, first, span) }

  hits_are_sound(searches)
  same_members(first, second)
}

// The hit that the pattern at a place has for an ending is settled by one of a tidy answer's.
proof fn ending_is_settled(searches: [Search], chosen: [Span], place: Size, end: Size) {
  spec search = searches[place]

  require is_tidy(searches, chosen), place < searches.size, search.ends_at(end)

  claim any winner in chosen {
    winner.settles(Span {
      place,
      size: search.masks.size,
      start: proof_only(search.start_of(end)),
      end,
      errors: search.errors_at(end),
    })
  }

  hit_is_best(search, end)
}

internal proof fn copy_is_covered(searches: [Search], chosen: [Span], place: Size, start: Int) {
  spec search = searches[place]
  spec end = start + search.masks.size

  require is_tidy(searches, chosen), place < searches.size, 0 <= start, end <= search.stream.size
  require every at in start..end { search.matches(at - start, at) }

  claim any span in chosen {
    span.errors == 0 and span.start <= start < span.end and (span.start < start or end <= span.end)
  }

  prove every rows in 0..search.masks.size + 1 {
    search.distance(0, start, rows, start + rows) == 0
  }

  hit_is_best(search, end)
  hits_are_sound(searches)
  ending_is_settled(searches, chosen, place, end)
}

// One pattern's starts are in the order of its ends, so the hit that starts first also ends first.
internal proof fn one_is_tidy(search: Search, spans: [Span], endings: [Ending]) {
  require is_tidy([search], spans), endings.size == spans.size
  require every index, ending in endings {
    ending.end == spans[index].end and ending.errors == spans[index].errors
  }

  claim tidy.is_tidy(search, endings)

  prove every end in 1..=search.stream.size {
    if search.ends_at(end) { tidy.is_settled(search, endings, end) }
  } by {
    hit_is_best(search, end)
    ending_is_settled([search], spans, 0, end)
    prove every winner in spans {
      if end <= winner.end { search.start_of(end) <= winner.start }
    } by {
      starts_are_in_order(search, end, winner.end)
    }
  }
}

// These hits are apart, and each hit that ends before `next_end` overlaps one with no more errors.
// That's all that widening needs of either way of tidying.
internal spec fn is_tidy_before(searches: [Search], chosen: [Span], next_end: Int) -> Bool {
  are_apart(chosen)
    and (every span in chosen { span.is_hit_of(searches) and span.end <= next_end })
    and every span: Span {
      if span.is_hit_of(searches) and span.end < next_end { is_outdone(chosen, span) }
    }
}

spec fn is_outdone(chosen: [Span], span: Span) -> Bool {
  any winner in chosen { winner.overlaps(span) and winner.errors <= span.errors }
}

// The hit's pattern takes no fewer errors to end anywhere from the hit's end up to a position.
internal spec fn has_no_better_ending(searches: [Search], span: Span, to: Int) -> Bool {
  search = searches.get(span.place) else return false
  every end in span.end..=to { span.errors <= search.errors_at(end) }
}

// The hit for a better ending in the gap would start no earlier than the chosen one before it, so
// no chosen hit could have outdone it.
internal proof fn gap_has_no_better_ending(
  searches: [Search],
  chosen: [Span],
  next_end: Int,
  index: Int,
  to: Int,
) {
  spec span = chosen[index]
  spec search = searches[span.place]

  require is_tidy_before(searches, chosen, next_end), 0 <= index < chosen.size
  require to <= search.stream.size, to < next_end or to == span.end
  require index + 1 == chosen.size or to <= chosen[index + 1].start

  claim has_no_better_ending(searches, span, to)

  prove every end in span.end + 1..=to { span.errors <= search.errors_at(end) } by {
    hit_is_best(search, end)
    starts_are_in_order(search, span.end, end)
    prove not is_outdone(chosen, hit_at(search, span.place, end))
      or span.errors <= search.errors_at(end)
  }
}

spec fn hit_at(search: Search, place: Size, end: Size) -> Span {
  require 0 <= search.start_of(end) < end

  start = proof_only(search.start_of(end))
  Span { place, size: search.masks.size, start, end, errors: search.errors_at(end) }
}

// One pattern's tidying gives widening what it needs.
internal proof fn alone_is_tidy_before(search: Search, spans: [Span], next_end: Int) {
  require tidy.is_tidy_before(search, endings_in(spans), next_end)
  require every span in spans { span.is_hit_of([search]) }

  claim is_tidy_before([search], spans, next_end)
}
