part of approx

// Finds hits, with their starts and edits, in a stream that comes in chunks.
pub type Finder<T: Key + Copy + Owned> { pattern: Pattern<T>, column: Column, window: Window<T> }

pub fn Finder.new(take pattern: Pattern<T>, max_errors: Size) -> Finder<T> {
  column = Column(pattern.masks, max_errors)
  Finder { pattern, column, window: Window { start: 0, symbols: [], classes: [] } }
}

// Searches the next chunk of the stream, and returns a hit for each ending that's in it.
pub fn Finder.push(edit self, chunk: [T]) -> List<Hit<T>> {
  var hits = List<Hit<T>>()
  for piece in chunk.chunks(piece_size) {
    classes = @pattern.classes_of(piece)
    @window.extend(piece, classes)

    var endings = List<Ending>()
    @column.scan(@pattern.masks, classes, edit endings)
    for ending in endings { hits.push(@window.hit(@pattern, ending)) }

    // No hit is more than twice as long as the pattern, since deleting all of it would be cheaper.
    @window.forget_before(@column.position - 2 * @pattern.symbols.size)
  }

  hits
}

// The stream's latest symbols, from position `start` on, and the class of each.
type Window<T: Key + Copy + Owned> { start: Size, symbols: List<T>, classes: List<Class> }

fn Window.extend(edit self, symbols: [T], classes: [Class]) {
  @symbols.extend(symbols)
  @classes.extend(classes)
}

// This waits until half of the window can go, so that small chunks don't each move all of it.
fn Window.forget_before(edit self, position: Int) {
  stale = position - @start
  if stale <= @symbols.size / 2 { return }
  @symbols.remove_range(0, stale)
  @classes.remove_range(0, stale)
  @start = position
}

fn Window.align(self, masks: Masks, ending: Ending) -> Alignment {
  Alignment(masks, @classes[..ending.end - @start], ending.errors)
}

fn Window.hit(self, pattern: Pattern<T>, ending: Ending) -> Hit<T> {
  alignment = @align(pattern.masks, ending)
  to = ending.end - @start
  from = to - alignment.length
  steps = alignment.steps(pattern.masks, @classes[from..to])
  edits = spell_out(steps, pattern.symbols, @symbols[from..to])
  Hit { start: @start + from, end: ending.end, errors: ending.errors, edits }
}
