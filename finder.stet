part of approx

// What to do about hits that overlap. Even one clean occurrence of the pattern has several, since a
// symbol more or less at its end is only one error.
pub type Overlaps =
  // Choose the hit with the fewest errors, or on a tie the one that ends first. Drop those that
  // overlap it, and repeat that with the rest.
  | tidy
  // Report a hit for every ending.
  | keep_all

// Finds hits, with their starts and edits, in a stream that comes in chunks.
pub type Finder<T: Key + Copy + Owned> {
  pattern: Pattern<T>,
  longest_hit: Size,
  column: Column,
  window: Window<T>,
  // This is none if all hits are kept.
  tidier: Tidier?,
}

pub fn Finder.new(
  take pattern: Pattern<T>,
  max_errors: Size,
  overlaps: Overlaps = :tidy,
) -> Finder<T> {
  claim result.stream().size == 0 and identical(result.pattern, old pattern)

  // Any ending can be reached with an error for each position, so no hit has more.
  size = pattern.symbols.size
  longest_hit = size + min(max_errors, size)
  column = Column(pattern.masks, max_errors)
  tidier = match overlaps {
    :tidy => some(Tidier(size, longest_hit))
    :keep_all => none
  }

  Finder { pattern, longest_hit, column, window: Window {}, tidier }
}

// Searches the next chunk of the stream, and returns the hits that are now certain, in order. A hit
// is held back while a better one might still displace it, so call `finish` after the last chunk.
pub fn Finder.push(edit self, chunk: [T]) -> List<Hit<T>> {
  claim @stream() == (old self).stream() + chunk and identical(@pattern, old @pattern)
  claim every hit in result { hit.is_true_of(@pattern, @stream()) }

  var hits = List<Hit<T>>()
  for from in 0..chunk.size by piece_size {
    invariant every hit in hits { hit.is_true_of(@pattern, @stream()) }

    piece = chunk[from..].first_items(piece_size)
    var endings = List<Ending>()
    @column.scan(@pattern.masks, @pattern.classes_of(piece), edit endings)
    if edit @tidier is some(tidier) {
      endings =
        tidier.push(endings, @column.position, ending => @window.start_of(piece, @pattern, ending))
    }

    for ending in endings { hits.push(@window.hit(piece, @pattern, ending)) }

    oldest_end = @tidier?.oldest()?.end else @column.position
    @window.advance(piece, oldest_end - @longest_hit)
  }

  hits
}

// Ends the stream, and returns the hits that were held back.
pub fn Finder.finish(take self) -> List<Hit<T>> {
  claim every hit in result { hit.is_true_of(old @pattern, (old self).stream()) }

  tidier = @tidier else return []
  endings = tidier.finish(ending => @window.start_of([], @pattern, ending))
  endings.map(ending => @window.hit([], @pattern, ending))
}

// All the symbols that have been pushed.
pub spec fn Finder.stream(self) -> [T] { @window.stream() }

// Returns the hits in a sequence that's all in memory.
pub fn Pattern.find_in(
  self,
  sequence: [T],
  max_errors: Size,
  overlaps: Overlaps = :tidy,
) -> List<Hit<T>> {
  claim every hit in result { hit.is_true_of(self, sequence) }

  var finder = Finder(self, max_errors, overlaps)
  hits = finder.push(sequence)
  hits + finder.finish()
}
