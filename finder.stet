part of approx

// What to do about hits that overlap. Even one clean occurrence of the pattern has several, since a
// symbol more or less at its end is only one error.
pub type Overlaps =
  // Choose the hit with the fewest errors, or on a tie the one that ends first. Drop those that
  // overlap it, and repeat that with the rest. A ListFinder has its own order for ties.
  | tidy
  // Report a hit for every ending.
  | keep_all
  // Tidy them, and then widen each over its misread first and last symbols: a deletion at either
  // end of its edits becomes a substitution by the symbol beside it, unless another hit has that.
  | tidy_and_widen

// Finds hits, with their starts and edits, in a stream that comes in chunks.
pub type Finder<T: Key + Copy + Owned> {
  sweep: Sweep<T>,
  // This is none if all hits are kept.
  tidier: Tidier?,
  // This is none unless hits are widened.
  widener: Widener<T>?,
}
  claim @sweep.is_ready() and keeps_enough(@tidier, @search(), @sweep.window.start)
  // However long the stream is, it keeps no more of it than this.
  claim @sweep.window.symbols.size <= 2 * tidy.furthest_back(@search())

pub fn Finder.new(
  take pattern: Pattern<T>,
  max_errors: Size,
  overlaps: Overlaps = :tidy,
) -> Finder<T> {
  claim never panics
  claim terminates
  claim result.sweep.is_for(old pattern, max_errors) and result.overlaps() == overlaps
  claim result.stream().size == 0 and result.given().size == 0

  sweep = Sweep(pattern, max_errors)
  tidier = match overlaps {
    :tidy | :tidy_and_widen =>
      some(Tidier(sweep.pattern.symbols.size, sweep.longest_hit, sweep.column.search))
    :keep_all => none
  }

  widener = Widener<T>.new(overlaps, sweep.longest_hit)
  Finder { sweep, tidier, widener }
}

// Searches the next chunk of the stream, and returns hits in order. Tidying gives a flawless one at
// once, but holds back another while a later one could beat it, so call `finish` after the last
// chunk.
pub fn Finder.push(edit self, chunk: [T]) -> List<Hit<T>> {
  claim never panics except [stream_is_too_long, hit_is_too_large, "deep values"]
  claim before stream_is_too_long() { (old self).stream().size + chunk.size > 15 << 52 }
  claim terminates
  claim @stream() == (old self).stream() + chunk and @is_like(old self)
  claim every hit in result {
    hit.is_true_of(@sweep.pattern, @stream()) and hit.is_best_in(@search())
  }

  claim @given() == (old self).given() + endings_of(result)

  // Tidied hits are in order and never overlap, even if the stream is never finished.
  claim if @overlaps() is :tidy { tidy.are_apart(@search(), @given()) }

  // The caller now has each flawless hit that tidying keeps so far, and each kept hit before it.
  claim if @overlaps() is :tidy { tidy.is_prompt(@search(), @given()) }

  @sweep.window.check_room_for(chunk)
  var hits = List<Hit<T>>(), from: Size = 0
  while from < chunk.size {
    invariant @stream() == (old self).stream() + chunk[..from]

    piece = chunk[from..].first_items(piece_size)
    @push_piece(piece, edit hits)
    from += piece.size
  }

  proof if @tidier is some(tidier) { tidy.gives_promptly(tidier, @search()) }
  hits
}

inline fn Finder.push_piece(edit self, piece: [T], edit hits: List<Hit<T>>) {
  proved require @stream().size + piece.size <= longest_stream
  proved require @sweep.window.are_hits(hits, [], @sweep.pattern, @search())
  claim never panics except [hit_is_too_large, "deep values"]
  claim terminates
  claim @stream() == (old self).stream() + piece and @is_like(old self)
  claim @sweep.window.are_hits(hits, [], @sweep.pattern, @search())
  claim (old hits).size <= hits.size
    and endings_of(hits) == endings_of(old hits) + @given()[(old self).given().size..]
  claim (old self).given().is_prefix_of(@given())

  spec earlier = @sweep.search()
  var endings = List<Ending>()
  @sweep.scan(piece, edit endings)
  proof piece_is_scanned(@tidier, earlier, @sweep.search(), @sweep.window.start)
  proof hits_stay(hits, earlier, @sweep.search())

  start = @sweep.window.end()
  end = start + piece.size
  var needed = @sweep.earliest_start(end)
  if not endings.is_empty() or @tidier?.oldest() is not none or @widener is not none {
    Sweep { pattern, column, window, .. } = @sweep
    if edit @tidier is some(tidier) {
      recent = Recent { window, chunk: piece, pattern, whole: column.search }
      endings = tidier.push(endings, end, recent, proof_only(start))
      if tidier.oldest() is some(oldest) { needed = min(needed, oldest.end - @sweep.longest_hit) }
    }

    if edit @widener is some(widener) {
      next_end = @tidier?.oldest()?.end else end + 1
      widener.push_endings(endings, next_end, @sweep, piece, edit hits)
      needed = min(needed, widener.earliest_needed(next_end))
    } else {
      window.add_hits(piece, pattern, endings, edit hits, column.search)
    }
  }

  proof if @tidier is some(tidier) { tidy.oldest_is_recent(tidier, @sweep.search(), end) }
  prove given_by(@tidier, @sweep.search()) == given_by(old @tidier, earlier) + endings
  @sweep.window.advance(piece, needed)
}

fn Widener.push_endings(
  edit self,
  endings: [Ending],
  next_end: Size,
  sweep: Sweep<T>,
  piece: [T],
  edit hits: List<Hit<T>>,
) {
  Sweep { pattern, column, window, .. } = sweep
  var chosen = List<Hit<T>>()
  window.add_hits(piece, pattern, endings, edit chosen, column.search)
  hits.append(unlisted(@push(listed(chosen), next_end, window, piece)))
}

// Ends the stream, and returns the hits that were held back. The Finder is then ready for a new
// stream, whose positions count from 0.
pub fn Finder.finish(edit self) -> List<Hit<T>> {
  spec search = (old self).search()
  claim never panics except [hit_is_too_large, "deep values"]
  claim terminates
  claim every hit in result {
    hit.is_true_of(old @sweep.pattern, (old self).stream()) and hit.is_best_in(search)
  }

  // With those that were returned before, these are all the hits that the stream should give.
  claim is_answer(search, (old self).overlaps(), (old self).given() + endings_of(result))

  // This is all that `new` claims, so whatever is proved of a first stream holds for the next.
  claim @is_like(old self) and @stream().size == 0 and @given().size == 0

  var hits = List<Hit<T>>()
  if edit @tidier is some(tidier) {
    Sweep { pattern, column, window, .. } = @sweep
    endings = tidier.finish(Recent { window, chunk: [], pattern, whole: column.search })
    window.add_hits([], pattern, endings, edit hits, column.search)
  }

  if edit @widener is some(widener) { hits = unlisted(widener.finish(listed(hits), @sweep.window)) }
  @sweep.reset()
  hits
}

// All the symbols that have been pushed since the Finder was made or last finished.
pub spec fn Finder.stream(self) -> [T] { @sweep.window.stream() }

// The endings of all the hits that `push` has returned for that stream.
pub spec fn Finder.given(self) -> [Ending] { given_by(@tidier, @search()) }

// Whether these are the endings of just the hits that a whole search should give.
spec fn is_answer(search: Search, overlaps: Overlaps, endings: [Ending]) -> Bool {
  match overlaps {
    :tidy | :tidy_and_widen => tidy.is_tidy(search, endings)
    :keep_all => endings == search.endings(0, 0, search.stream.size)
  }
}

// Returns the hits in a sequence that's all in memory. This copies the pattern, so to search many
// sequences, keep one Finder and finish it after each.
pub fn Pattern.find_in(
  self,
  sequence: [T],
  max_errors: Size,
  overlaps: Overlaps = :tidy,
) -> List<Hit<T>> {
  spec search = @search(sequence, max_errors)
  claim never panics except [stream_is_too_long, hit_is_too_large, "deep values"]
  claim terminates
  claim every hit in result { hit.is_true_of(self, sequence) and hit.is_best_in(search) }
  claim is_answer(search, overlaps, endings_of(result))

  var finder = Finder(self, max_errors, overlaps)
  hits = finder.push(sequence)
  prove identical(finder.search(), @search(sequence, max_errors))
  hits + finder.finish()
}
