// Rules for a list of patterns that span several calls, or that are worded without the order of
// hits. None of this is built into a program.

part of approx

// However a stream is cut, a ListFinder gives the answer for the whole of it.
fn find_list_in_chunks<T: Key + Copy + Owned>(
  entries: [Entry<T>],
  stream: [T],
  overlaps: Overlaps,
  sizes: [Size],
) -> List<ListHit<T>> {
  claim every found in result { found.is_true_of(entries, stream) }
  claim is_list_answer(searches_for(entries, stream), overlaps, spans_of(result, entries))

  var finder = ListFinder(entries, overlaps), hits = List<ListHit<T>>(), at: Size = 0
  for index in 0..sizes.size + 1 {
    invariant at <= stream.size and (index <= sizes.size or at == stream.size)
    invariant finder.is_for(entries, overlaps) and finder.stream() == stream[..at]
    invariant finder.given == spans_of(hits, entries)
    invariant every found in hits { found.is_true_of(entries, stream) }

    chunk = stream[at..].first_items(sizes.get(index) else stream.size)
    hits.append(finder.push(chunk))
    at += chunk.size
  }

  hits + finder.finish()
}

// There's only one such answer, so the cuts change no hit's place, start, end or errors, or their
// order. How far a hit is widened depends on its edits, so this only says what's chosen to widen.
pub proof fn list_answer_is_unique<T: Key + Copy + Owned>(
  entries: [Entry<T>],
  stream: List<T>,
  overlaps: Overlaps,
  first: [ListHit<T>],
  second: [ListHit<T>],
) {
  spec searches = searches_for(entries, stream)

  require stream.size <= longest_stream, overlaps is not :tidy_and_widen
  require is_list_answer(searches, overlaps, spans_of(first, entries))
  require is_list_answer(searches, overlaps, spans_of(second, entries))

  claim spans_of(first, entries) == spans_of(second, entries)

  match overlaps {
    :tidy | :tidy_and_widen =>
      list_search.only_one_is_tidy(searches, spans_of(first, entries), spans_of(second, entries))
    :keep_all => list_search.same_members(spans_of(first, entries), spans_of(second, entries))
  }
}

// Whatever a ListFinder was given before `finish`, it gives the answer for the next stream alone.
fn ListFinder.find_after_finish(edit self, stream: [T]) -> List<ListHit<T>> {
  spec entries = old @entries
  claim every found in result { found.is_true_of(entries, stream) }
  claim is_list_answer(
    searches_for(entries, stream),
    (old self).overlaps(),
    spans_of(result, entries),
  )

  _ = @finish()
  hits = @push(stream)
  hits + @finish()
}

// Tidying never loses a flawless copy of any pattern, unless for a flawless hit that overlaps it.
// That one starts earlier or covers all of it, so a phrase never loses to a part of itself. But
// once it has lost to a hit that starts earlier, a later part of it may be kept.
pub proof fn no_listed_copy_is_tidied_away<T: Key + Copy + Owned>(
  entries: [Entry<T>],
  stream: List<T>,
  hits: [ListHit<T>],
  place: Size,
  start: Size,
) {
  spec pattern = entries[place].pattern
  spec end = start + pattern.symbols.size

  require place < entries.size, end <= stream.size <= longest_stream
  require every at in start..end { pattern.accepts(at - start, stream[at]) }
  require is_list_answer(searches_for(entries, stream), :tidy, spans_of(hits, entries))

  claim any found in hits {
    found.hit.errors == 0
      and found.hit.start <= start < found.hit.end
      and (found.hit.start < start or end <= found.hit.end)
  }

  searches = searches_for(entries, stream)
  list_search.copy_is_covered(searches, spans_of(hits, entries), place, start)
}

// A list of one is tidied just as its pattern is alone.
pub proof fn list_of_one_is_the_same<T: Key + Copy + Owned>(
  entry: Entry<T>,
  stream: List<T>,
  hits: [ListHit<T>],
) {
  spec search = entry.pattern.search(stream, entry.max_errors)
  spec alone = hits.map(found => found.hit)

  require stream.size <= longest_stream
  require is_list_answer(searches_for([entry], stream), :tidy, spans_of(hits, [entry]))

  claim is_answer(search, :tidy, endings_of(alone))
    and every hit in alone { hit.is_best_in(search) }

  spans = spans_of(hits, [entry])
  list_search.one_is_tidy(search, spans, endings_of(alone))
}
