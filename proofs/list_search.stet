// Facts about the hits of a list, and how they carry over to a longer stream.

part of list_search

// Whether these are the same searches as earlier ones that had `position` symbols, perhaps with
// more.
internal spec fn all_extend(longer: [Search], searches: [Search], position: Int) -> Bool {
  longer.size == searches.size and every place, search in searches {
    longer[place].extends(search) and search.stream.size == position
  }
}

// It covers a symbol or more, and its length is within its errors of its pattern's.
internal spec fn is_sound(span: Span) -> Bool {
  0 <= span.start < span.end
    and span.errors <= span.size
    and span.size - span.errors <= span.end - span.start <= span.size + span.errors
}

internal proof fn hits_are_sound(searches: [Search]) {
  claim every span: Span {
    if span.is_hit_of(searches) { is_sound(span) }
  } by {
    hit_is_best(searches[span.place], span.end)
  }
}

internal proof fn spans_stay(searches: [Search], longer: [Search], position: Int) {
  require all_extend(longer, searches, position)
  claim every span: Span {
    span.is_hit_of(searches) == (span.is_hit_of(longer) and span.end <= position)
  } by {
    if span.place < searches.size and 1 <= span.end <= position {
      hit_stays(searches[span.place], longer[span.place], span.end)
    }
  }
}

internal proof fn join_hits(
  searches: [Search],
  longer: [Search],
  position: Int,
  first: [Span],
  second: [Span],
) {
  require all_extend(longer, searches, position), position >= 0
  require are_hits_after(searches, 0, first), are_hits_after(longer, position, second)

  claim are_hits_after(longer, 0, first + second)
  claim if are_in_order(first) and are_in_order(second) { are_in_order(first + second) }

  spans_stay(searches, longer, position)
}

proof fn flawless_is_exact(search: Search, start: Int, rows: Int) {
  require rows >= 0, search.distance(0, start, rows, start + rows) == 0
  decreases rows
  claim every at in start..start + rows { search.matches(at - start, at) }

  if rows > 0 { flawless_is_exact(search, start, rows - 1) }
}

// A copy that's under way or ends later was already under way, if it had started.
internal proof fn copies_stay_ruled_out(
  searches: [Search],
  longer: [Search],
  position: Int,
  copies_from: Int,
) {
  require all_extend(longer, searches, position), copies_from <= position
  require not has_copy_before(searches, copies_from)

  claim every span: Span {
    if span.is_hit_of(longer) and span.end > position and span.errors == 0 {
      span.start >= copies_from
    }
  } by {
    hit_is_best(longer[span.place], span.end)
    flawless_is_exact(longer[span.place], span.start, span.size)
    prove span.start >= copies_from or has_unfinished_copy(searches[span.place], span.start)
  }

  claim not has_copy_before(longer, copies_from)

  prove every place in 0..longer.size {
    every start in 0..copies_from {
      if has_unfinished_copy(longer[place], start) { has_unfinished_copy(searches[place], start) }
    }
  }
}
