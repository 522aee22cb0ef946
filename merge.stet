// Puts the hits of a list's patterns into one order.

import ./list_search { Span, are_hits_after, are_in_order }
import ./search { Ending, Search, endings_are_all, hit_is_best }

// Adds the hits of the next pattern, which has `size` positions.
internal fn add_place(
  edit spans: List<Span>,
  place: Size,
  size: Size,
  endings: [Ending],
  searches: ProofOnly<List<Search>>,
  from: ProofOnly<Size>,
) {
  proved require place < searches.size and has_places(searches, from, spans, place)
  proved require size == searches[place].masks.size and from <= searches[place].stream.size
  proved require endings == searches[place].endings(0, from, searches[place].stream.size)
  claim never panics
  claim terminates
  claim has_places(searches, from, spans, place + 1)

  spec search = searches[place]
  proof endings_are_all(search, 0, from, search.stream.size)
  for done, ending in endings {
    spec last = if done == 0 { from } else { endings[done - 1].end }

    invariant are_by_place(spans) and every span: Span {
      spans.has(span)
        == (span.is_hit_of(searches)
          and span.end > from
          and (span.place < place or (span.place == place and span.end <= last)))
    }

    proof hit_is_best(search, ending.end)
    spec start = search.start_of(ending.end)
    spans.push(Span {
      place,
      size,
      start: proof_only(start),
      end: ending.end,
      errors: ending.errors,
    })
  }
}

// Orders them by end. The sort is stable, so those with the same end stay in the list's order.
internal fn sort(edit spans: List<Span>, searches: ProofOnly<List<Search>>, from: ProofOnly<Size>) {
  proved require has_places(searches, from, spans, searches.size)
  claim never panics
  claim terminates
  claim are_hits_after(searches, from, spans) and are_in_order(spans)

  spans.sort_by(span => span.end)
}

// These are all the hits of the first `count` patterns that end after a position.
internal spec fn has_places(searches: [Search], from: Int, spans: [Span], count: Int) -> Bool {
  are_by_place(spans) and every span: Span {
    spans.has(span) == (span.is_hit_of(searches) and span.end > from and span.place < count)
  }
}

spec fn are_by_place(spans: [Span]) -> Bool {
  every later, span in spans {
    every index in 0..later {
      spans[index].place < span.place
        or (spans[index].place == span.place and spans[index].end < span.end)
    }
  }
}
