// What's true of a Finder between two pieces of the stream.

part of approx

spec fn Finder.search(self) -> Search { @sweep.search() }

spec fn Finder.overlaps(self) -> Overlaps {
  if @widener is not none { return :tidy_and_widen }
  if @tidier is none { :keep_all } else { :tidy }
}

spec fn Finder.is_like(self, earlier: Finder<T>) -> Bool {
  @sweep.is_like(earlier.sweep) and @overlaps() == earlier.overlaps()
}

// The window has all of each hit that's held back, or that's still to end.
spec fn keeps_enough(tidier: Tidier?, search: Search, earliest: Int) -> Bool {
  search.starts_from(earliest, search.stream.size) and match tidier {
    none => true
    some(held) => held.is_at(search, search.stream.size) and held.starts_from(search, earliest)
  }
}

// The endings of all the hits that have been returned.
spec fn given_by(tidier: Tidier?, search: Search) -> [Ending] {
  if tidier is some(held) { held.given } else { search.endings(0, 0, search.stream.size) }
}

// How much further back a Finder may have to look, for a hit that waits to be widened.
spec fn Finder.wait_to_widen(self) -> Int {
  if @widener is none { 0 } else { 2 * @sweep.longest_hit }
}

spec fn Widener.is_for(self, sweep: Sweep<T>) -> Bool {
  identical(@entries, sweep.entries()) and @longest_hit == sweep.longest_hit
}

// It has taken all that the tidier has chosen, and the window has the symbols that it needs.
spec fn Widener.keeps_up_with(self, tidier: Tidier?, sweep: Sweep<T>) -> Bool {
  tidier is some(held)
    and endings_in(@chosen) == held.given
    and @is_for(sweep)
    and @follows(sweep.window.stream())
    and @has_symbols(sweep.window)
}

spec fn spans_alone<T: Key + Copy + Owned>(hits: [Hit<T>], pattern: Pattern<T>) -> [Span] {
  hits.map(hit => Span {
    place: 0,
    size: pattern.masks.size,
    start: proof_only(hit.start),
    end: hit.end,
    errors: hit.errors,
  })
}

// These are one pattern's hits for those endings.
spec fn are_hits_for(spans: [Span], search: Search, endings: [Ending]) -> Bool {
  endings_in(spans) == endings and every span in spans { span.is_hit_of([search]) }
}

// The hits are true of the stream, and unless they're widened, each is the best for its ending.
spec fn Finder.can_give(self, hits: [Hit<T>]) -> Bool {
  every hit in hits {
    hit.is_true_of(@sweep.pattern, @stream())
      and (@widener is not none or hit.is_best_in(@search()))
  }
}

// What it has given since it was an earlier Finder has been added to a list.
spec fn Finder.has_given(self, earlier: Finder<T>, before: [Hit<T>], hits: [Hit<T>]) -> Bool {
  if @widener is none {
    earlier.given().is_prefix_of(@given())
      and endings_of(hits) == endings_of(before) + @given()[earlier.given().size..]
  } else {
    earlier.widened().is_prefix_of(@widened())
      and spans_alone(hits, @sweep.pattern)
        == spans_alone(before, @sweep.pattern) + @widened()[earlier.widened().size..]
  }
}

proof fn hits_stay<T: Key + Copy + Owned>(hits: [Hit<T>], search: Search, longer: Search) {
  require longer.extends(search), every hit in hits { hit.is_best_in(search) }
  claim every hit in hits { hit.is_best_in(longer) } by { hit_stays(search, longer, hit.end) }
}

// What's known once a piece has been scanned, about its endings and the hits that are held back.
proof fn piece_is_scanned(tidier: Tidier?, search: Search, longer: Search, earliest: Int) {
  spec (start, end) = (search.stream.size, longer.stream.size)
  spec endings = longer.endings(0, start, end)

  require keeps_enough(tidier, search, earliest), longer.extends(search)

  claim longer.starts_from(earliest, end)
  claim every ending in endings {
    longer.has_ending(ending) and earliest <= longer.start_of(ending.end)
  }

  claim match tidier {
    none => given_by(none, longer) == given_by(none, search) + endings
    some(held) => held.is_at(longer, start)
      and held.starts_from(longer, earliest)
      and (endings.size > 0 or held.oldest() is not none or held.is_at(longer, end))
  }

  starts_from_later(search, longer, earliest, start, start)
  known_starts(longer, earliest, start)
  endings_are_all(longer, 0, start, end)
  endings_stay(search, longer, 0, start)
  join_endings(longer, 0, 0, start, end)
  if tidier is some(held) {
    tidy.still_tidied(held, search, longer, earliest)
    if endings.size == 0 {
      tidy.gap_before(longer, start, end, 0)
      tidy.passes_gap(held, longer, start, end)
    }
  }
}

// Edits that deal with the first positions, and leave the stream's symbols from `start` on, have at
// least as many errors as the table says.
proof fn edits_bound_distance<T: Key + Copy + Owned>(
  pattern: Pattern<T>,
  search: Search,
  start: Int,
  edits: [Edit<T>],
) {
  spec (steps, found) = (on_positions(edits), found_by(edits))

  require pattern.fits(steps), pattern.spells(search, start, found)
  decreases edits.size

  claim search.distance(0, start, steps.size, start + found.size) <= errors_in(edits)

  if edits.size == 0 { return }
  (before, last) = (edits[..edits.size - 1], edits[edits.size - 1])
  prove edits == before + [last]
  prove steps == on_positions(before) + on_positions([last])
    and found == found_by(before) + found_by([last])
  prove errors_in(edits) == errors_in(before) + errors_in([last])
  edits_bound_distance(pattern, search, start, before)
  unfold search.distance(0, start, steps.size, start + found.size)
}
