part of approx

// The raw scan. It reports every position where the pattern can end with at most `max_errors`
// errors, and keeps no more of the stream than a hit could cover.
pub type Scanner<T: Key + Copy + Owned> {
  pattern: Pattern<T>,
  longest_hit: Size,
  column: Column,
  window: Window<T> = Window {},
  shortcut: Shortcut<T>,
}

// How the scan avoids looking at every symbol.
type Shortcut<T: Key + Copy + Owned> = no_shortcut | by_seeds(Planner) | by_openers(Openers<T>)

// A chunk is worked on in pieces of this many symbols, so that scratch space stays in the cache.
const piece_size = 16_384

pub fn Scanner.new(take pattern: Pattern<T>, max_errors: Size) -> Scanner<T> {
  claim result.window.stream().size == 0 and identical(result.pattern, old pattern)

  // Any ending can be reached with an error for each position, so no hit has more.
  size = pattern.symbols.size
  longest_hit = size + min(max_errors, size)
  column = Column(pattern.masks, max_errors)
  shortcut: Shortcut<T> = if pattern.has_codes() and seeds.is_suited(size, max_errors) {
    :by_seeds(Planner(size, max_errors, column.search))
  } else if not pattern.has_codes() and pattern.openers(max_errors) is some(openers) {
    :by_openers(openers)
  } else {
    :no_shortcut
  }

  Scanner { pattern, longest_hit, column, shortcut }
}

// Scans the next chunk of the stream, and returns the endings that are in it, in order.
pub fn Scanner.push(edit self, chunk: [T]) -> List<Ending> {
  var endings = List<Ending>()
  for piece in chunk.chunks(piece_size) {
    @scan(piece, edit endings)
    end = @window.end() + piece.size
    @window.advance(piece, if @shortcut is :by_seeds(_) { end - @longest_hit } else { end })
  }

  endings
}

// No hit that ends after the symbols that have been scanned starts before this position.
fn Scanner.earliest_start(self, end: Size) -> Int {
  max(end - @longest_hit, if @shortcut is :by_openers(_) { @column.origin } else { 0 })
}

// Adds the endings in the piece that follows the window. The caller then has to advance the window.
inline fn Scanner.scan(edit self, piece: [T], edit endings: List<Ending>) {
  claim identical(@pattern, old @pattern) and identical(@window, old @window)

  match edit @shortcut {
    :no_shortcut => @scan_all(piece, edit endings)
    :by_openers(openers) => {
      done = openers.scan(@pattern, edit @column, piece, edit endings)
      if done < piece.size { @scan_all(piece[done..], edit endings) }
    }
    :by_seeds(planner) => {
      chunk = @pattern.coded(piece) else panic("only a pattern with codes has seeds")
      start = @window.end()
      if planner.lacks_seeds(start + piece.size) {
        span = seeds.span(@pattern.symbols.size, @column.allowance)
        planner.make_seeds(
          List.filled_by(span, at => @pattern.codes_at(at)),
          @column.search,
          proof_only(start),
        )
      }

      planner.plan(start, chunk, @column.search)
      if not planner.ranges.is_empty() { @scan_planned(piece, edit endings) }
    }
  }
}

fn Scanner.scan_all(edit self, symbols: [T], edit endings: List<Ending>) {
  @column.scan(@pattern.masks, @pattern.classes_of(symbols), edit endings)
}

fn Scanner.scan_planned(edit self, piece: [T], edit endings: List<Ending>) {
  :by_seeds(planner) = @shortcut else panic("only seeds have a plan")
  start = @window.end()
  known = endings.size
  for range in planner.ranges {
    if range.from > @column.position {
      @column.restart(@pattern.masks, range.from)
    } else if range.from < @column.origin {
      // This goes back far enough for any later seed too.
      @column.restart(@pattern.masks, max(start - @longest_hit, 0))
    }

    to = min(range.to, start + piece.size)
    classes = @window.read(piece, @column.position, to, symbols => @pattern.classes_of(symbols))
    @column.scan(@pattern.masks, classes, edit endings)
  }

  // The endings before this piece have been reported already.
  repeated = endings[known..].partition_point(ending => ending.end <= start)
  endings.remove_range(known, known + repeated)
}
