part of approx

// The raw scan. It reports every position where the pattern can end with at most `max_errors`
// errors, and keeps none of the stream.
pub type Scanner<T: Key + Copy + Owned> { pattern: Pattern<T>, column: Column }

// A chunk is worked on in pieces of this many symbols, so that scratch space stays in the cache.
const piece_size = 16_384

pub fn Scanner.new(take pattern: Pattern<T>, max_errors: Size) -> Scanner<T> {
  column = Column(pattern.masks, max_errors)
  Scanner { pattern, column }
}

// Scans the next chunk of the stream, and returns the endings that are in it, in order.
pub fn Scanner.push(edit self, chunk: [T]) -> List<Ending> {
  var endings = List<Ending>()
  for piece in chunk.chunks(piece_size) {
    @column.scan(@pattern.masks, @pattern.classes_of(piece), edit endings)
  }

  endings
}
