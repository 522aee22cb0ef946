// What a search for a list of patterns should find, in terms of one search for each of them. Claims
// are made in these terms. None of it runs, and none of it calls the code that it judges.

part proofs/list_search

import ./search { Ending, Search, hit_is_best, hit_stays, starts_are_in_order }
import ./tidy

// A hit of the pattern at `place` in the list, which has `size` positions. Working out a start is
// costly, so only the proofs know it.
internal data Span { place: Size, size: Size, start: ProofOnly<Int>, end: Size, errors: Size }

// Whether this is the hit that the pattern at its place has alone for that ending.
internal spec fn Span.is_hit_of(self, searches: [Search]) -> Bool {
  search = searches.get(@place) else return false
  search.ends_at(@end)
    and @errors == search.errors_at(@end)
    and @start == search.start_of(@end)
    and @size == search.masks.size
}

internal spec fn Span.overlaps(self, other: Span) -> Bool {
  @start < other.end and other.start < @end
}

internal spec fn Span.beats(self, other: Span) -> Bool {
  if @errors != other.errors { return @errors < other.errors }
  if @start != other.start { return @start < other.start }
  if @size != other.size { return @size > other.size }
  if @end != other.end { return @end < other.end }
  @place < other.place
}

// Whether choosing this hit decides the other: they're the same, or it drops the other.
internal spec fn Span.settles(self, other: Span) -> Bool {
  self == other or (@overlaps(other) and @beats(other))
}

internal spec fn is_settled(chosen: [Span], span: Span) -> Bool {
  any winner in chosen { winner.settles(span) }
}

// Each of these ends before the next starts.
internal spec fn are_apart(chosen: [Span]) -> Bool {
  every later, span in chosen {
    every index in 0..later { chosen[index].end <= span.start }
  }
}

// The rule for tidying, as what's true of its answer: the hits don't overlap, and every other one
// overlaps one of them that beats it.
internal spec fn is_tidy(searches: [Search], chosen: [Span]) -> Bool {
  are_apart(chosen) and (every span in chosen { span.is_hit_of(searches) }) and every span: Span {
    if span.is_hit_of(searches) { is_settled(chosen, span) }
  }
}

// These are all the hits that end after a position, and no others.
internal spec fn are_hits_after(searches: [Search], position: Int, spans: [Span]) -> Bool {
  every span: Span {
    spans.has(span) == (span.is_hit_of(searches) and span.end > position)
  }
}

// They're by end and then by place, and none is repeated.
internal spec fn are_in_order(spans: [Span]) -> Bool {
  every later, span in spans {
    every index in 0..later {
      spans[index].end < span.end
        or (spans[index].end == span.end and spans[index].place < span.place)
    }
  }
}

// Whether the stream from `start` to its latest symbol is an exact but unfinished copy of the
// pattern.
internal spec fn has_unfinished_copy(search: Search, start: Int) -> Bool {
  0 <= search.stream.size - start < search.masks.size
    and every at in start..search.stream.size { search.matches(at - start, at) }
}

internal spec fn has_copy_before(searches: [Search], position: Int) -> Bool {
  any search in searches {
    any start in 0..position { has_unfinished_copy(search, start) }
  }
}

// Each flawless hit has been given, or has lost to one that has, unless it lies inside an
// unfinished copy. So has each hit that starts before a given one ends.
internal spec fn is_prompt(searches: [Search], given: [Span]) -> Bool {
  every span: Span {
    if span.is_hit_of(searches) and not is_settled(given, span) {
      (span.errors > 0 or has_copy_before(searches, span.start + 1))
        and every earlier in given { earlier.end <= span.start }
    }
  }
}

// Whether this is still the hit that was chosen, and covers at least its stretch.
internal spec fn Span.widens(self, chosen: Span) -> Bool {
  @place == chosen.place
    and @errors == chosen.errors
    and @start <= chosen.start
    and chosen.end <= @end
    and (@errors > 0 or self == chosen)
}

// These are the first of the chosen hits, one for one, and they still don't overlap.
internal spec fn are_widened(wide: [Span], chosen: [Span]) -> Bool {
  wide.size <= chosen.size
    and are_apart(wide)
    and every index, span in wide { span.widens(chosen[index]) }
}

// They're all of them.
internal spec fn are_all_widened(wide: [Span], chosen: [Span]) -> Bool {
  are_widened(wide, chosen) and wide.size == chosen.size
}

// Or all but the last, if that has errors. So no flawless hit waits, nor any hit before one.
internal spec fn are_promptly_widened(wide: [Span], chosen: [Span]) -> Bool {
  are_widened(wide, chosen) and every index in wide.size..chosen.size {
    index == chosen.size - 1 and chosen[index].errors > 0
  }
}

// The hits that tidying keeps. A claim about any List would only cover those that code can hold.
internal spec data Kept { spans: List<Span> }

internal spec fn endings_in(spans: [Span]) -> [Ending] {
  spans.map(span => Ending { end: span.end, errors: span.errors })
}
