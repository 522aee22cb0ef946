part of approx

// What to do about hits that overlap. Even one clean occurrence of the pattern has several, since a
// symbol more or less at its end is only one error.
pub type Overlaps =
  // Choose the hit with the fewest errors, or on a tie the one that ends first. Drop those that
  // overlap it, and repeat that with the rest. A ListFinder has its own order for ties.
  | tidy
  // Report a hit for every ending.
  | keep_all
  // Tidy them, and then widen each over its misread first and last symbols: a deletion at either
  // end of its edits becomes a substitution by the symbol beside it, unless another hit has that.
  | tidy_and_widen

// Finds hits, with their starts and edits, in a stream that comes in chunks.
pub type Finder<T: Key + Copy + Owned> {
  sweep: Sweep<T>,
  // This is none if all hits are kept.
  tidier: Tidier?,
  // This is none unless hits are widened.
  widener: Widener<T>?,
}
  claim @sweep.is_ready() and keeps_enough(@tidier, @search(), @sweep.window.start)
  claim @widener is not some(widener) or widener.keeps_up_with(@tidier, @sweep)
  // However long the stream is, it keeps no more of it than this.
  claim @sweep.window.symbols.size <= 2 * (tidy.furthest_back(@search()) + @wait_to_widen())

pub fn Finder.new(
  take pattern: Pattern<T>,
  max_errors: Size,
  overlaps: Overlaps = :tidy,
) -> Finder<T> {
  claim never panics
  claim terminates
  claim result.sweep.is_for(old pattern, max_errors) and result.overlaps() == overlaps
  claim result.stream().size == 0 and result.given().size == 0 == result.widened().size

  sweep = Sweep(pattern, max_errors)
  tidier = match overlaps {
    :tidy | :tidy_and_widen =>
      some(Tidier(sweep.pattern.symbols.size, sweep.longest_hit, sweep.column.search))
    :keep_all => none
  }

  widener = Widener<T>.new(overlaps, sweep.longest_hit, proof_only(sweep.entries()))
  Finder { sweep, tidier, widener }
}

// Searches the next chunk of the stream, and returns hits in order. Tidying gives a flawless one at
// once, but holds back another while a later one could beat it, so call `finish` after the last
// chunk.
pub fn Finder.push(edit self, chunk: [T]) -> List<Hit<T>> {
  claim never panics except [stream_is_too_long, hit_is_too_large, "deep values"]
  claim before stream_is_too_long() { (old self).stream().size + chunk.size > 15 << 52 }
  claim terminates
  claim @stream() == (old self).stream() + chunk and @is_like(old self)
  claim every hit in result { hit.is_true_of(@sweep.pattern, @stream()) }
  claim if @overlaps() is :tidy_and_widen {
    @widened() == (old self).widened() + spans_alone(result, @sweep.pattern)
  } else {
    (every hit in result { hit.is_best_in(@search()) })
      and @given() == (old self).given() + endings_of(result)
  }

  // Tidied hits are in order and never overlap, even if the stream is never finished.
  claim if @overlaps() is not :keep_all { tidy.are_apart(@search(), @given()) }

  // The caller now has each flawless hit that tidying keeps so far, and each kept hit before it.
  claim if @overlaps() is not :keep_all { tidy.is_prompt(@search(), @given()) }

  // Widening keeps both of those true, and adds no hit and drops none.
  claim if @widener is some(widener) {
    are_hits_for(widener.chosen, @search(), @given())
      and list_search.are_promptly_widened(@widened(), widener.chosen)
  }

  @sweep.window.check_room_for(chunk)
  var hits = List<Hit<T>>(), from: Size = 0
  while from < chunk.size {
    invariant @stream() == (old self).stream() + chunk[..from] and @is_like(old self)
    invariant @has_given(old self, [], hits) and @can_give(hits)

    piece = chunk[from..].first_items(piece_size)
    @push_piece(piece, edit hits)
    from += piece.size
  }

  proof if @tidier is some(tidier) { tidy.gives_promptly(tidier, @search()) }
  hits
}

inline fn Finder.push_piece(edit self, piece: [T], edit hits: List<Hit<T>>) {
  proved require @stream().size + piece.size <= longest_stream
  proved require @can_give(hits)
  claim never panics except [hit_is_too_large, "deep values"]
  claim terminates
  claim @stream() == (old self).stream() + piece and @is_like(old self)
  claim @can_give(hits) and @has_given(old self, old hits, hits)

  spec earlier = @sweep.search()
  var endings = List<Ending>()
  @sweep.scan(piece, edit endings)
  proof piece_is_scanned(@tidier, earlier, @sweep.search(), @sweep.window.start)
  proof if @widener is none { hits_stay(hits, earlier, @sweep.search()) }

  start = @sweep.window.end()
  end = start + piece.size

  // Most pieces have no endings, and come while no hit is held back.
  is_quiet = endings.is_empty() and @tidier?.oldest() is none
  if is_quiet and @widener is none {
    @sweep.window.advance(piece, @sweep.earliest_needed(end))
    return
  }

  recent = Recent(@sweep, @sweep.window, piece)
  if not is_quiet and edit @tidier is some(tidier) {
    endings = tidier.push(endings, end, recent, proof_only(start))
  }

  prove given_by(@tidier, @sweep.search()) == given_by(old @tidier, earlier) + endings

  next_end = @tidier?.oldest()?.end else end + 1
  if edit @widener is some(widener) {
    proof if @tidier is some(tidier) { tidy.is_settled_before_oldest(tidier, @sweep.search()) }
    hits.append(widener.push_alone(endings, next_end, @sweep, piece))
  } else {
    recent.add_hits(endings, edit hits)
  }

  proof if @tidier is some(tidier) { tidy.oldest_is_recent(tidier, @sweep.search(), end) }
  @sweep.window.advance(piece, earliest_needed(@sweep, @widener, end, next_end))
}

// The window has to keep the symbols from this position on, once the stream has reached `end`. No
// hit that's still to be chosen ends before `next_end`.
inline fn earliest_needed<T: Key + Copy + Owned>(
  sweep: Sweep<T>,
  widener: Widener<T>?,
  end: Size,
  next_end: Size,
) -> Int {
  var needed = sweep.earliest_needed(end)
  if next_end <= end { needed = min(needed, next_end - sweep.longest_hit) }
  if widener is some(waiting) { needed = min(needed, waiting.earliest_needed(next_end)) }
  needed
}

// Ends the stream, and returns the hits that were held back. The Finder is then ready for a new
// stream, whose positions count from 0.
pub fn Finder.finish(edit self) -> List<Hit<T>> {
  spec search = (old self).search()
  claim never panics except [hit_is_too_large, "deep values"]
  claim terminates
  claim every hit in result { hit.is_true_of(old @sweep.pattern, (old self).stream()) }

  // With those that were returned before, these are all the hits that the stream should give.
  claim if (old self).overlaps() is :tidy_and_widen {
    is_wide_answer(search, (old self).widened() + spans_alone(result, old @sweep.pattern))
  } else {
    (every hit in result { hit.is_best_in(search) })
      and is_answer(search, (old self).overlaps(), (old self).given() + endings_of(result))
  }

  // This is all that `new` claims, so whatever is proved of a first stream holds for the next.
  claim @is_like(old self) and @stream().size == 0 and @given().size == 0 == @widened().size

  var hits = List<Hit<T>>()
  if edit @tidier is some(tidier) {
    recent = Recent(@sweep, @sweep.window, [])
    recent.add_hits(tidier.finish(recent), edit hits)
  }

  if edit @widener is some(widener) { hits = widener.finish_alone(hits, @sweep) }
  @sweep.reset()
  proof if @widener is some(widener) { new_widener_follows(widener) }
  hits
}

// All the symbols that have been pushed since the Finder was made or last finished.
pub spec fn Finder.stream(self) -> [T] { @sweep.window.stream() }

// The endings of all the hits that `push` has returned for that stream. If hits are widened, these
// are from before that, and the last one may still be waiting for it.
pub spec fn Finder.given(self) -> [Ending] { given_by(@tidier, @search()) }

// All the widened hits that `push` has returned for that stream.
spec fn Finder.widened(self) -> [Span] {
  if @widener is some(widener) { widener.given } else { [] }
}

// Whether these are the endings of just the hits that a whole search should choose.
spec fn is_answer(search: Search, overlaps: Overlaps, endings: [Ending]) -> Bool {
  match overlaps {
    :tidy | :tidy_and_widen => tidy.is_tidy(search, endings)
    :keep_all => endings == search.endings(0, 0, search.stream.size)
  }
}

// Whether these are just tidying's hits, each of them widened, and still apart.
spec fn is_wide_answer(search: Search, wide: [Span]) -> Bool {
  any kept: Kept {
    (every span in kept.spans { span.is_hit_of([search]) })
      and tidy.is_tidy(search, endings_in(kept.spans))
      and list_search.are_all_widened(wide, kept.spans)
  }
}

// Whether these are just the hits that a whole search should give.
spec fn Pattern.finds(self, search: Search, overlaps: Overlaps, hits: [Hit<T>]) -> Bool {
  if overlaps is :tidy_and_widen { return is_wide_answer(search, spans_alone(hits, self)) }
  (every hit in hits { hit.is_best_in(search) }) and is_answer(search, overlaps, endings_of(hits))
}

// Returns the hits in a sequence that's all in memory. This copies the pattern, so to search many
// sequences, keep one Finder and finish it after each.
pub fn Pattern.find_in(
  self,
  sequence: [T],
  max_errors: Size,
  overlaps: Overlaps = :tidy,
) -> List<Hit<T>> {
  spec search = @search(sequence, max_errors)
  claim never panics except [stream_is_too_long, hit_is_too_large, "deep values"]
  claim terminates
  claim every hit in result { hit.is_true_of(self, sequence) and hit.errors <= max_errors }
  claim @finds(search, overlaps, result)

  var finder = Finder(self, max_errors, overlaps)
  hits = finder.push(sequence)
  prove identical(finder.search(), @search(sequence, max_errors))
  hits + finder.finish()
}
