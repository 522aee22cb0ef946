part of approx

// What to do about hits that overlap. Even one clean occurrence of the pattern has several, since a
// symbol more or less at its end is only one error.
pub type Overlaps =
  // Choose the hit with the fewest errors, or on a tie the one that ends first. Drop those that
  // overlap it, and repeat that with the rest.
  | tidy
  // Report a hit for every ending.
  | keep_all

// Finds hits, with their starts and edits, in a stream that comes in chunks.
pub type Finder<T: Key + Copy + Owned> {
  sweep: Sweep<T>,
  // This is none if all hits are kept.
  tidier: Tidier?,
}
  claim @sweep.is_ready()

pub fn Finder.new(
  take pattern: Pattern<T>,
  max_errors: Size,
  overlaps: Overlaps = :tidy,
) -> Finder<T> {
  claim result.stream().size == 0 and identical(result.sweep.pattern, old pattern)

  sweep = Sweep(pattern, max_errors)
  tidier = match overlaps {
    :tidy => some(Tidier(sweep.pattern.symbols.size, sweep.longest_hit, sweep.column.search))
    :keep_all => none
  }

  Finder { sweep, tidier }
}

// Searches the next chunk of the stream, and returns the hits that are now certain, in order. A hit
// is held back while a better one might still displace it, so call `finish` after the last chunk.
pub fn Finder.push(edit self, chunk: [T]) -> List<Hit<T>> {
  claim @stream() == (old self).stream() + chunk and identical(@sweep.pattern, old @sweep.pattern)
  claim every hit in result { hit.is_true_of(@sweep.pattern, @stream()) }

  @sweep.check_room_for(chunk)
  var hits = List<Hit<T>>(), from: Size = 0
  while from < chunk.size {
    invariant from <= chunk.size and @sweep.is_ready() and @sweep.is_like(old @sweep)
    invariant @sweep.window.stream() == (old self).stream() + chunk[..from]
    invariant every hit in hits { hit.is_true_of(@sweep.pattern, @sweep.window.stream()) }

    piece = chunk[from..].first_items(piece_size)
    var endings = List<Ending>()
    @sweep.scan(piece, edit endings)
    end = @sweep.window.end() + piece.size
    var needed = @sweep.earliest_start(end)
    if not endings.is_empty() or @tidier?.oldest() is not none {
      Sweep { pattern, column, window, .. } = @sweep
      if edit @tidier is some(tidier) {
        endings = tidier.push(
          endings,
          end,
          Recent { window, chunk: piece, pattern, whole: column.search },
          proof_only(window.end()),
        )
        if tidier.oldest() is some(oldest) { needed = min(needed, oldest.end - @sweep.longest_hit) }
      }

      window.add_hits(piece, pattern, endings, edit hits, column.search)
    }

    @sweep.window.advance(piece, needed)
    from += piece.size
  }

  hits
}

// Ends the stream, and returns the hits that were held back.
pub fn Finder.finish(take self) -> List<Hit<T>> {
  claim every hit in result { hit.is_true_of(old @sweep.pattern, (old self).stream()) }

  tidier = @tidier else return []
  endings = tidier.finish(Recent {
    window: @sweep.window,
    chunk: [],
    pattern: @sweep.pattern,
    whole: @sweep.column.search,
  })

  endings.map(ending => @sweep.window.hit([], @sweep.pattern, ending, @sweep.column.search))
}

// All the symbols that have been pushed.
pub spec fn Finder.stream(self) -> [T] { @sweep.window.stream() }

// Returns the hits in a sequence that's all in memory.
pub fn Pattern.find_in(
  self,
  sequence: [T],
  max_errors: Size,
  overlaps: Overlaps = :tidy,
) -> List<Hit<T>> {
  claim every hit in result { hit.is_true_of(self, sequence) }

  var finder = Finder(self, max_errors, overlaps)
  hits = finder.push(sequence)
  hits + finder.finish()
}
