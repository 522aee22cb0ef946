// Why a widened hit is still true of the stream, and what's true of a Widener between two pieces.
//
// A substitution is only an error if the position doesn't accept the symbol. The code never asks,
// because a symbol that was accepted would make a better hit, and tidying would have chosen that
// one, or another that has the symbol.

part of approx

spec fn Widener.searches(self, stream: [T]) -> [Search] {
  require stream.size <= longest_stream

  searches_for(@entries, stream)
}

// It has widened each hit that it has taken, but for the one that it holds.
spec fn Widener.is_in_step(self) -> Bool {
  list_search.are_widened(@given, @chosen)
    and (every span in @given { span.end <= @given_to })
    and match @held {
      none => @chosen.size == @given.size
      some(found) => @chosen.size == @given.size + 1
        and spans_of([found], @entries) == [@chosen[@given.size]]
        and @given_to <= found.hit.start
    }
}

spec fn fit_within<T: Key + Copy + Owned>(entries: [Entry<T>], longest_hit: Int) -> Bool {
  every entry in entries {
    entry.pattern.symbols.size + min(entry.max_errors, entry.pattern.symbols.size) <= longest_hit
  }
}

// It has taken tidying's hits so far, and has left room for those that are still to be chosen.
spec fn Widener.has_taken(self, stream: [T]) -> Bool {
  stream.size <= longest_stream
    and 1 <= @next_end <= stream.size + 1
    and list_search.is_tidy_before(@searches(stream), @chosen, @next_end)
    and match @held {
      none => @given_to <= max(@chosen.last()?.end else 0, @next_end - @longest_hit)
      some(found) => found.is_true_of(@entries, stream)
    }
}

// It has also given all that it can.
spec fn Widener.follows(self, stream: [T]) -> Bool {
  @has_taken(stream)
    and (@held is not some(found)
      or (found.hit.errors > 0 and @next_end < found.hit.end + 2 * @longest_hit))
}

// These are the hits that it has returned since it was an earlier Widener.
spec fn Widener.has_given(self, earlier: Widener<T>, hits: [ListHit<T>], stream: [T]) -> Bool {
  @given == earlier.given + spans_of(hits, @entries)
    and every found in hits { found.is_true_of(@entries, stream) }
}

spec fn Widener.has_symbols(self, window: Window<T>) -> Bool {
  window.start <= max((@held?.hit.end else @next_end) - @longest_hit, 0)
}

spec fn Widener.is_like(self, earlier: Widener<T>) -> Bool {
  identical(@entries, earlier.entries) and @longest_hit == earlier.longest_hit
}

spec fn Widener.is_new(self) -> Bool {
  @held is none and @given_to == 0 and @next_end == 1 and @chosen.size == 0
}

// Tidying has gone on to choose these hits, and has now decided all that end before `next_end`.
spec fn Widener.can_take(self, hits: [ListHit<T>], next_end: Int, stream: [T]) -> Bool {
  @follows(stream)
    and 1 <= next_end <= stream.size + 1
    and (every found in hits { found.is_true_of(@entries, stream) })
    and list_search.is_tidy_before(@searches(stream), @chosen + spans_of(hits, @entries), next_end)
}

// The hit that it holds, if any, may be widened as far as a position.
spec fn Widener.can_release(self, to: Int, window: Window<T>, chunk: [T]) -> Bool {
  stream = window.stream() + chunk
  found = @held else return true
  found.hit.end <= to <= stream.size <= longest_stream
    and found.is_true_of(@entries, stream)
    and window.start <= max(found.hit.end - @longest_hit, 0)
    and list_search.has_no_better_ending(@searches(stream), @chosen[@given.size], to)
}

proof fn new_widener_follows<T: Key + Copy + Owned>(widener: Widener<T>) {
  require widener.is_new()
  claim widener.follows([])
}

proof fn still_follows<T: Key + Copy + Owned>(widener: Widener<T>, stream: [T], piece: [T]) {
  require widener.follows(stream), stream.size + piece.size <= longest_stream
  claim widener.follows(stream + piece)

  list_search.spans_stay(widener.searches(stream), widener.searches(stream + piece), stream.size)
}

// What `add` needs to know of each hit that it's given, and of the one before it.
proof fn next_is_clear<T: Key + Copy + Owned>(
  widener: Widener<T>,
  hits: [ListHit<T>],
  next_end: Int,
  stream: [T],
) {
  spec (searches, spans) = (widener.searches(stream), spans_of(hits, widener.entries))
  spec all = widener.chosen + spans

  require widener.can_take(hits, next_end, stream)

  claim every span in spans { span.end >= widener.next_end }
  claim spans.size == 0 or widener.given_to <= spans[0].start
  claim every index in 1..all.size {
    all[index - 1].end <= all[index].start <= stream.size
      and list_search.has_no_better_ending(searches, all[index - 1], all[index].start)
  } by {
    list_search.gap_has_no_better_ending(searches, all, next_end, index - 1, all[index].start)
  }

  claim list_search.is_tidy_before(searches, all, max(widener.next_end, next_end))

  list_search.hits_are_sound(searches)
}

// The same for the last hit, up to where another could end.
proof fn last_is_clear<T: Key + Copy + Owned>(
  widener: Widener<T>,
  to: Int,
  window: Window<T>,
  chunk: [T],
) {
  spec stream = window.stream() + chunk

  require widener.has_taken(stream), widener.has_symbols(window), to <= stream.size
  require widener.held is not some(found)
    or found.hit.end == to
    or found.hit.end < to < widener.next_end

  claim widener.can_release(to, window, chunk)

  if widener.held is none { return }
  searches = widener.searches(stream)
  list_search.gap_has_no_better_ending(
    searches, widener.chosen, widener.next_end, widener.given.size, to,
  )
}

// This spells out `can_release` for the hit's own pattern. An importer's proof is slow without it.
proof fn held_has_room<T: Key + Copy + Owned>(
  widener: Widener<T>,
  found: ListHit<T>,
  to: Int,
  window: Window<T>,
  chunk: [T],
) {
  spec (hit, entry) = (found.hit, widener.entries[found.place])
  spec search = entry.pattern.search(window.stream() + chunk, entry.max_errors)

  require widener.held == found, widener.can_release(to, window, chunk)

  claim every end in hit.end..=to { hit.errors <= search.errors_at(end) }
  claim hit.errors <= search.errors_at(hit.end)
  claim window.start <= max(hit.end - entry.pattern.symbols.size - hit.errors, 0)

  prove identical(widener.searches(window.stream() + chunk)[found.place], search)
  prove hit.errors <= search.errors_at(hit.end) <= entry.pattern.symbols.size
}

// What's known of edits that have a deletion at some point.
proof fn deletions_find_nothing<T: Key + Copy + Owned>(edits: [Edit<T>], at: Int) {
  spec (before, after) = (edits[..at], edits[at + 1..])

  require 0 <= at < edits.size, edits[at] is :delete(_)

  claim found_by(edits) == found_by(before) + found_by(after) and errors_in(edits) > 0
  claim found_by(edits).size < on_positions(edits).size + errors_in(edits)
  claim if every step in before { step is :delete(_) } { found_by(before).size == 0 }
  claim if every step in after { step is :delete(_) } { found_by(after).size == 0 }

  edits_split(edits, at)
  edits_are_counted(before)
  edits_are_counted(after)
}

proof fn edits_are_counted<T: Key + Copy + Owned>(edits: [Edit<T>]) {
  decreases edits.size

  claim found_by(edits).size <= edits.size <= on_positions(edits).size + errors_in(edits)
  claim if every step in edits { step is :delete(_) } { found_by(edits).size == 0 }

  if edits.size == 0 { return }
  edits_are_counted(edits[..edits.size - 1])
}

proof fn edits_split<T: Key + Copy + Owned>(edits: [Edit<T>], at: Int) {
  spec (before, step, after) = (edits[..at], edits[at], edits[at + 1..])

  require 0 <= at < edits.size

  claim on_positions(edits) == on_positions(before) + on_positions([step]) + on_positions(after)
  claim found_by(edits) == found_by(before) + found_by([step]) + found_by(after)
  claim errors_in(edits) == errors_in(before) + errors_in([step]) + errors_in(after)
}

// Puts another step in the place of a deletion. If that fits the position, so do the new edits.
proof fn deletion_is_replaced<T: Key + Copy + Owned>(
  pattern: Pattern<T>,
  edits: [Edit<T>],
  at: Int,
  symbol: T,
  changed: [Edit<T>],
) {
  spec position = on_positions(edits[..at]).size

  require 0 <= at < edits.size == changed.size, pattern.fits(on_positions(edits))
  require changed[..at] == edits[..at], changed[at + 1..] == edits[at + 1..]
  require edits[at] is :delete(wanted)
    and (changed[at] == :keep(symbol) or changed[at] == :substitute(wanted, symbol))

  claim position < on_positions(changed).size == on_positions(edits).size
  claim found_by(changed) == found_by(edits[..at]) + [symbol] + found_by(edits[at + 1..])
  claim errors_in(changed) == errors_in(edits) - if changed[at] is :keep(_) { 1 } else { 0 }
  claim if pattern.accepts(position, symbol) == (changed[at] is :keep(_)) {
    pattern.fits(on_positions(changed))
  }

  edits_split(edits, at)
  edits_split(changed, at)
}

// A deletion that takes in a symbol is still an error, if no stretch with the new end takes fewer.
proof fn symbol_is_misread<T: Key + Copy + Owned>(
  entry: Entry<T>,
  stream: [T],
  edits: [Edit<T>],
  at: Int,
  wide: Hit<T>,
) {
  spec search = entry.pattern.search(stream, entry.max_errors)

  require 0 <= at < edits.size == wide.edits.size
  require wide.start <= wide.end <= stream.size <= longest_stream
  require on_positions(edits).size == entry.pattern.symbols.size
  require entry.pattern.fits(on_positions(edits))
  require wide.edits[..at] == edits[..at], wide.edits[at + 1..] == edits[at + 1..]
  require wide.edits[at] is :substitute(wanted, found)
    and edits[at] == :delete(wanted)
    and stream[wide.start..wide.end] == found_by(edits[..at]) + [found] + found_by(edits[at + 1..])
  require errors_in(edits) == wide.errors <= search.errors_at(wide.end)

  claim wide.is_true_of(entry.pattern, stream)

  :substitute(_, symbol) = wide.edits[at] else return
  deletion_is_replaced(entry.pattern, edits, at, symbol, wide.edits)
  if entry.pattern.accepts(on_positions(edits[..at]).size, symbol) {
    better = edits[..at] + [Edit<T>.keep(symbol)] + edits[at + 1..]
    deletion_is_replaced(entry.pattern, edits, at, symbol, better)
    edits_bound_distance(entry.pattern, search, wide.start, better)
    cell_is_least(search, 0, wide.start, search.masks.size, wide.end)
  }
}

// A Widener can take a Finder's latest hits, as those of a list of one.
proof fn can_take_alone<T: Key + Copy + Owned>(
  widener: Widener<T>,
  sweep: Sweep<T>,
  stream: [T],
  hits: [Hit<T>],
  chosen: [ListHit<T>],
  next_end: Int,
) {
  spec search = sweep.search()
  spec (endings, spans) = (
    endings_in(widener.chosen) + endings_of(hits),
    widener.chosen + spans_of(chosen, widener.entries),
  )

  require widener.is_for(sweep), widener.follows(stream)
  require identical(search.masks, sweep.pattern.masks),
    search.stream == sweep.pattern.classes_in_map(stream)
  require every hit in hits {
    hit.is_true_of(sweep.pattern, stream) and hit.is_best_in(search)
  }

  require chosen.size == hits.size,
    every index, found in chosen { found.place == 0 and found.hit == hits[index] }
  require tidy.is_tidy_before(search, endings, next_end)

  claim widener.can_take(chosen, next_end, stream) and are_hits_for(spans, search, endings)

  prove identical(widener.searches(stream), [search])
  list_search.alone_is_tidy_before(search, spans, next_end)
}

// This names the kept hits for `is_wide_answer`. An importer's proof is slow without it.
proof fn answer_is_wide(search: Search, wide: [Span], kept: Kept) {
  require every span in kept.spans { span.is_hit_of([search]) }
  require tidy.is_tidy(search, endings_in(kept.spans)),
    list_search.are_all_widened(wide, kept.spans)
  claim is_wide_answer(search, wide)
}
