part of approx

// What to do about hits that overlap. Even one clean occurrence of the pattern has several, since a
// symbol more or less at its end is only one error.
pub type Overlaps =
  // Choose the hit with the fewest errors, or on a tie the one that ends first. Drop those that
  // overlap it, and repeat that with the rest.
  | tidy
  // Report a hit for every ending.
  | keep_all

// Finds hits, with their starts and edits, in a stream that comes in chunks.
pub type Finder<T: Key + Copy + Owned> {
  scanner: Scanner<T>,
  // This is none if all hits are kept.
  tidier: Tidier?,
}

pub fn Finder.new(
  take pattern: Pattern<T>,
  max_errors: Size,
  overlaps: Overlaps = :tidy,
) -> Finder<T> {
  claim result.stream().size == 0 and identical(result.scanner.pattern, old pattern)

  scanner = Scanner(pattern, max_errors)
  tidier = match overlaps {
    :tidy => some(Tidier(scanner.pattern.symbols.size, scanner.longest_hit))
    :keep_all => none
  }

  Finder { scanner, tidier }
}

// Searches the next chunk of the stream, and returns the hits that are now certain, in order. A hit
// is held back while a better one might still displace it, so call `finish` after the last chunk.
pub fn Finder.push(edit self, chunk: [T]) -> List<Hit<T>> {
  claim @stream() == (old self).stream() + chunk
    and identical(@scanner.pattern, old @scanner.pattern)
  claim every hit in result { hit.is_true_of(@scanner.pattern, @stream()) }

  var hits = List<Hit<T>>()
  for from in 0..chunk.size by piece_size {
    piece = chunk[from..].first_items(piece_size)
    var endings = List<Ending>()
    @scanner.scan(piece, edit endings)
    end = @scanner.window.end() + piece.size
    var needed = @scanner.earliest_start(end)
    if not endings.is_empty() or @tidier?.oldest() is not none {
      Scanner { pattern, window, .. } = @scanner
      if edit @tidier is some(tidier) {
        endings = tidier.push(endings, end, ending => window.start_of(piece, pattern, ending))
        if tidier.oldest() is some(oldest) { needed = oldest.end - @scanner.longest_hit }
      }

      window.add_hits(piece, pattern, endings, edit hits)
    }

    @scanner.window.advance(piece, needed)
  }

  hits
}

// Ends the stream, and returns the hits that were held back.
pub fn Finder.finish(take self) -> List<Hit<T>> {
  claim every hit in result { hit.is_true_of(old @scanner.pattern, (old self).stream()) }

  tidier = @tidier else return []
  endings = tidier.finish(ending => @scanner.window.start_of([], @scanner.pattern, ending))
  endings.map(ending => @scanner.window.hit([], @scanner.pattern, ending))
}

// All the symbols that have been pushed.
pub spec fn Finder.stream(self) -> [T] { @scanner.window.stream() }

// Returns the hits in a sequence that's all in memory.
pub fn Pattern.find_in(
  self,
  sequence: [T],
  max_errors: Size,
  overlaps: Overlaps = :tidy,
) -> List<Hit<T>> {
  claim every hit in result { hit.is_true_of(self, sequence) }

  var finder = Finder(self, max_errors, overlaps)
  hits = finder.push(sequence)
  hits + finder.finish()
}
