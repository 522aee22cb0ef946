// Rules that span several calls, or that are worded without the table of edit distances. None of
// this is built into a program.

part of approx

// No match is missed: if any edits within the allowance turn the pattern into a stretch, then its
// end is reported, and with no more errors than they have.
pub proof fn no_match_is_missed<T: Key + Copy + Owned>(
  pattern: Pattern<T>,
  stream: List<T>,
  max_errors: Size,
  hit: Hit<T>,
) {
  spec search = pattern.search(stream, max_errors)

  require stream.size <= longest_stream,
    hit.is_true_of(pattern, stream),
    hit.end >= 1,
    hit.errors <= max_errors

  claim any ending in search.endings(0, 0, stream.size) {
    ending.end == hit.end and ending.errors <= hit.errors
  }

  edits_bound_distance(pattern, search, hit.start, hit.edits)
  cell_is_least(search, 0, hit.start, pattern.masks.size, hit.end)
  endings_are_all(search, 0, 0, stream.size)
}

// Nor is a stretch shorter than a hit's, with the same end, reached by as few errors.
pub proof fn no_shorter_stretch_fits<T: Key + Copy + Owned>(
  pattern: Pattern<T>,
  stream: List<T>,
  max_errors: Size,
  best: Hit<T>,
  other: Hit<T>,
) {
  spec search = pattern.search(stream, max_errors)

  require stream.size <= longest_stream, best.is_best_in(search), other.is_true_of(pattern, stream)
  require best.start < other.start < other.end == best.end

  claim other.errors > best.errors

  edits_bound_distance(pattern, search, other.start, other.edits)
  hit_is_best(search, best.end)
}

// Tidying never loses a flawless copy of the pattern, unless for another that overlaps it.
pub proof fn no_copy_is_tidied_away<T: Key + Copy + Owned>(
  pattern: Pattern<T>,
  stream: List<T>,
  max_errors: Size,
  hits: List<Hit<T>>,
  start: Size,
) {
  spec search = pattern.search(stream, max_errors)
  spec size = pattern.symbols.size

  require start + size <= stream.size <= longest_stream
  require every position in 0..size { pattern.accepts(position, stream[start + position]) }
  require is_answer(search, :tidy, endings_of(hits)), every hit in hits { hit.is_best_in(search) }

  claim any hit in hits {
    hit.errors == 0 and hit.start < start + size and start < hit.end
  }

  prove every rows in 0..size + 1 { search.distance(0, start, rows, start + rows) == 0 }

  hit_is_best(search, start + size)
}

// However a stream is cut, a Scanner reports the endings of the whole of it.
fn Pattern.scan_in_chunks(self, stream: [T], max_errors: Size, sizes: [Size]) -> List<Ending> {
  claim result == @search(stream, max_errors).endings(0, 0, stream.size)

  spec whole = @search(stream, max_errors)
  var scanner = Scanner(self, max_errors), endings = List<Ending>(), at: Size = 0
  for index in 0..sizes.size + 1 {
    invariant at <= stream.size and (index <= sizes.size or at == stream.size)
    invariant scanner.sweep.is_for(self, max_errors) and scanner.stream() == stream[..at]
    invariant endings == whole.endings(0, 0, at)

    chunk = stream[at..].first_items(sizes.get(index) else stream.size)
    endings.append(scanner.push(chunk))
    proof endings_stay(scanner.sweep.search(), whole, at, at + chunk.size)
    proof join_endings(whole, 0, 0, at, at + chunk.size)
    at += chunk.size
  }

  endings
}

// And a Finder gives the answer for the whole of it.
fn Pattern.find_in_chunks(
  self,
  stream: [T],
  max_errors: Size,
  overlaps: Overlaps,
  sizes: [Size],
) -> List<Hit<T>> {
  spec search = @search(stream, max_errors)
  claim every hit in result { hit.is_true_of(self, stream) }
  claim @finds(search, overlaps, result)

  spec whole = @search(stream, max_errors)
  var finder = Finder(self, max_errors, overlaps), hits = List<Hit<T>>(), at: Size = 0
  for index in 0..sizes.size + 1 {
    invariant at <= stream.size and (index <= sizes.size or at == stream.size)
    invariant finder.sweep.is_for(self, max_errors) and finder.overlaps() == overlaps
    invariant finder.stream() == stream[..at] and every hit in hits { hit.is_true_of(self, stream) }
    invariant if overlaps is :tidy_and_widen {
      finder.widened() == spans_alone(hits, self)
    } else {
      finder.given() == endings_of(hits) and every hit in hits { hit.is_best_in(whole) }
    }

    chunk = stream[at..].first_items(sizes.get(index) else stream.size)
    found = finder.push(chunk)
    proof if overlaps is not :tidy_and_widen { hits_stay(found, finder.search(), whole) }
    hits.append(found)
    at += chunk.size
  }

  prove identical(finder.search(), whole)
  hits + finder.finish()
}

// There's only one such answer, so the cuts change no hit's start, end or errors, before any
// widening.
pub proof fn answer_is_unique<T: Key + Copy + Owned>(
  pattern: Pattern<T>,
  stream: List<T>,
  max_errors: Size,
  overlaps: Overlaps,
  first: [Ending],
  second: [Ending],
) {
  spec search = pattern.search(stream, max_errors)

  require stream.size <= longest_stream
  require is_answer(search, overlaps, first), is_answer(search, overlaps, second)

  claim first == second

  if overlaps is not :keep_all { tidy.only_one_is_tidy(search, first, second) }
}

// Whatever a Finder was given before `finish`, it gives the answer for the next stream alone.
fn Finder.find_after_finish(edit self, stream: [T]) -> List<Hit<T>> {
  spec pattern = old @sweep.pattern
  spec search = pattern.search(stream, (old self).search().allowance)
  claim every hit in result { hit.is_true_of(pattern, stream) }
  claim pattern.finds(search, (old self).overlaps(), result)

  spec next = @sweep.pattern.search(stream, @search().allowance)
  _ = @finish()
  hits = @push(stream)
  prove identical(@search(), next)
  hits + @finish()
}
