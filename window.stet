part of approx

// The last symbols of the chunks before the one that's being searched, from position `start` on. A
// chunk is read where it lies, since copying a symbol can cost more than searching it.
type Window<T: Key + Copy + Owned> {
  start: Size = 0,
  symbols: List<T> = [],
  history: ProofOnly<List<Seen<T>>> = proof_only([]),
}
  claim @start <= @history.size <= longest_stream and @symbols == @stream()[@start..]

// A Text that's directly in a proof's list could be of any size. In a record, it's one that code
// holds.
data Seen<T> { symbol: T }

spec fn Window.stream(self) -> [T] { @history.map(seen => seen.symbol) }

fn Window.end(self) -> Size { @start + @symbols.size }

// Moves past a chunk. It may let go of the symbols before position `needed`.
inline fn Window.advance(edit self, chunk: [T], needed: Int) {
  proved require -(1 << 62) <= needed <= @history.size + chunk.size <= longest_stream
  claim never panics
  claim @stream() == (old self).stream() + chunk
  claim @start <= max(old @start, needed) and @symbols.size <= 2 * (@history.size - needed)

  skipped = needed - @end()
  if skipped >= 0 {
    @symbols.clear()
    @symbols.extend(chunk[skipped..])
    @start = needed
  } else {
    // This waits until half of the window can go, so that small chunks don't each move all of it.
    stale = needed - @start
    if stale > @symbols.size / 2 {
      @symbols.remove_range(0, stale)
      @start = needed
    }

    @symbols.extend(chunk)
  }

  @history = proof_only(@history + chunk.map(symbol => Seen { symbol }))
}

// Lends the symbols between two positions, which may be in the window or in the chunk after it.
fn Window.read<T: Key + Copy + Owned, R: Owned>(
  self,
  chunk: [T],
  from: Size,
  to: Size,
  use: fn([T]) -> R,
) -> R {
  end = @end()
  if from >= end { return use(chunk[from - end..to - end]) }
  if to <= end { return use(@symbols[from - @start..to - @start]) }
  use(@symbols[from - @start..] + chunk[..to - end])
}

fn Window.classes(self, chunk: [T], pattern: Pattern<T>, from: Size, to: Size) -> List<Class> {
  require @start <= from <= to <= @start + @symbols.size + chunk.size
  claim never panics
  claim result == pattern.classes_in_map(@stream() + chunk)[from..to]

  @read(chunk, from, to, symbols => pattern.classes_of(symbols))
}

fn Window.align(self, chunk: [T], pattern: Pattern<T>, ending: Ending) -> Alignment {
  if ending.errors == 0 { return Alignment.exact(pattern.masks) }
  from = max(ending.end - pattern.symbols.size - ending.errors, @start)
  Alignment(pattern.masks, @classes(chunk, pattern, from, ending.end), ending.errors)
}

fn Window.start_of(self, chunk: [T], pattern: Pattern<T>, ending: Ending) -> Size {
  ending.end - @align(chunk, pattern, ending).length
}

fn Window.add_hits(
  self,
  chunk: [T],
  pattern: Pattern<T>,
  endings: [Ending],
  edit hits: List<Hit<T>>,
) {
  claim if every hit in old hits { hit.is_true_of(pattern, @stream()) } {
    every hit in hits { hit.is_true_of(pattern, @stream() + chunk) }
  }

  for ending in endings { hits.push(@hit(chunk, pattern, ending)) }
}

fn Window.hit(self, chunk: [T], pattern: Pattern<T>, ending: Ending) -> Hit<T> {
  claim result.is_true_of(pattern, @stream() + chunk)

  alignment = @align(chunk, pattern, ending)
  start = ending.end - alignment.length
  edits = @read(chunk, start, ending.end, stretch => pattern.edits_into(stretch, alignment))
  Hit { start, end: ending.end, errors: ending.errors, edits }
}
