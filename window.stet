part of approx

// The last symbols of the chunks before the one that's being searched, from position `start` on. A
// chunk is read where it lies, since copying a symbol can cost more than searching it. Only a
// ListFinder copies each piece in first, since all of its patterns share that copy.
type Window<T: Key + Copy + Owned> {
  start: Size = 0,
  symbols: List<T> = [],
  history: ProofOnly<List<Seen<T>>> = proof_only([]),
}
  claim @start <= @history.size <= longest_stream and @symbols == @stream()[@start..]

// A Text that's directly in a proof's list could be of any size. In a record, it's one that code
// holds.
data Seen<T> { symbol: T }

spec fn Window.stream(self) -> [T] { @history.map(seen => seen.symbol) }

fn Window.end(self) -> Size { @start + @symbols.size }

inline fn Window.check_room_for(self, chunk: [T]) {
  if chunk.size > longest_stream - @start - @symbols.size { stream_is_too_long() }
}

fn stream_is_too_long() -> never {
  panic("the stream has more symbols than a position can count")
}

// Moves past a chunk. It may let go of the symbols before position `needed`.
inline fn Window.advance(edit self, chunk: [T], needed: Int) {
  proved require -(1 << 62) <= needed <= @history.size + chunk.size <= longest_stream
  claim never panics
  claim @stream() == (old self).stream() + chunk
  claim @start <= max(old @start, needed) and @symbols.size <= 2 * (@history.size - needed)

  skipped = needed - @end()
  if skipped >= 0 {
    @symbols.clear()
    @symbols.extend(chunk[skipped..])
    @start = needed
  } else {
    // This waits until half of the window can go, so that small chunks don't each move all of it.
    stale = needed - @start
    if stale > @symbols.size / 2 {
      @symbols.remove_range(0, stale)
      @start = needed
    }

    @symbols.extend(chunk)
  }

  @history = proof_only(@history + chunk.map(symbol => Seen { symbol }))
}

fn Window.symbol_at(self, chunk: [T], position: Size) -> T {
  proved require @start <= position < @history.size + chunk.size
  claim never panics except ["deep values"]
  claim result == (@stream() + chunk)[position]

  if position < @end() { @symbols[position - @start] } else { chunk[position - @end()] }
}

// Lends the symbols between two positions, if they're all in the window or all in the chunk after
// it.
inline fn Window.lend(self, chunk: [T], from: Size, to: Size) -> [T]? {
  proved require @start <= from <= to <= @history.size + chunk.size
  claim never panics
  claim if result is some(symbols) {
    symbols == (@stream() + chunk)[from..to]
  } else {
    from < @history.size < to
  }

  end = @end()
  if from >= end { return chunk[from - end..to - end] }
  if to <= end { return @symbols[from - @start..to - @start] }
  none
}

// Copies them if they're in both.
fn Window.join(self, chunk: [T], from: Size, to: Size) -> List<T> {
  proved require @start <= from < @history.size < to <= @history.size + chunk.size
  claim never panics
  claim result == (@stream() + chunk)[from..to]

  @symbols[from - @start..] + chunk[..to - @end()]
}

fn Window.classes(self, chunk: [T], pattern: Pattern<T>, from: Size, to: Size) -> List<Class> {
  proved require @start <= from <= to <= @history.size + chunk.size
  claim never panics
  claim result == pattern.classes_in_map(@stream() + chunk)[from..to]

  if @lend(chunk, from, to) is some(symbols) { return pattern.classes_of(symbols) }
  pattern.classes_of(@join(chunk, from, to))
}

// Whether a search is for the stream up to the end of the chunk.
spec fn Window.is_part_of(self, search: Search, chunk: [T], pattern: Pattern<T>) -> Bool {
  identical(search.masks, pattern.masks)
    and search.stream == pattern.classes_in_map(@stream() + chunk)
}
