part of approx

// The last symbols of the chunks before the one that's being searched, from position `start` on. A
// chunk is read where it lies, since copying a symbol can cost more than searching it.
type Window<T: Key + Copy + Owned> {
  start: Size = 0,
  symbols: List<T> = [],
  history: ProofOnly<List<Seen<T>>> = proof_only([]),
}
  claim @start <= @history.size <= longest_stream and @symbols == @stream()[@start..]

// A Text that's directly in a proof's list could be of any size. In a record, it's one that code
// holds.
data Seen<T> { symbol: T }

spec fn Window.stream(self) -> [T] { @history.map(seen => seen.symbol) }

fn Window.end(self) -> Size { @start + @symbols.size }

inline fn Window.check_room_for(self, chunk: [T]) {
  if chunk.size > longest_stream - @start - @symbols.size { stream_is_too_long() }
}

fn stream_is_too_long() -> never {
  panic("the stream has more symbols than a position can count")
}

// Moves past a chunk. It may let go of the symbols before position `needed`.
inline fn Window.advance(edit self, chunk: [T], needed: Int) {
  proved require -(1 << 62) <= needed <= @history.size + chunk.size <= longest_stream
  claim never panics
  claim @stream() == (old self).stream() + chunk
  claim @start <= max(old @start, needed) and @symbols.size <= 2 * (@history.size - needed)

  skipped = needed - @end()
  if skipped >= 0 {
    @symbols.clear()
    @symbols.extend(chunk[skipped..])
    @start = needed
  } else {
    // This waits until half of the window can go, so that small chunks don't each move all of it.
    stale = needed - @start
    if stale > @symbols.size / 2 {
      @symbols.remove_range(0, stale)
      @start = needed
    }

    @symbols.extend(chunk)
  }

  @history = proof_only(@history + chunk.map(symbol => Seen { symbol }))
}

fn Window.symbol_at(self, chunk: [T], position: Size) -> T {
  proved require @start <= position < @history.size + chunk.size
  claim never panics except ["deep values"]
  claim result == (@stream() + chunk)[position]

  if position < @end() { @symbols[position - @start] } else { chunk[position - @end()] }
}

// Lends the symbols between two positions, if they're all in the window or all in the chunk after
// it.
inline fn Window.lend(self, chunk: [T], from: Size, to: Size) -> [T]? {
  proved require @start <= from <= to <= @history.size + chunk.size
  claim never panics
  claim if result is some(symbols) {
    symbols == (@stream() + chunk)[from..to]
  } else {
    from < @history.size < to
  }

  end = @end()
  if from >= end { return chunk[from - end..to - end] }
  if to <= end { return @symbols[from - @start..to - @start] }
  none
}

// Copies them if they're in both.
fn Window.join(self, chunk: [T], from: Size, to: Size) -> List<T> {
  proved require @start <= from < @history.size < to <= @history.size + chunk.size
  claim never panics
  claim result == (@stream() + chunk)[from..to]

  @symbols[from - @start..] + chunk[..to - @end()]
}

fn Window.classes(self, chunk: [T], pattern: Pattern<T>, from: Size, to: Size) -> List<Class> {
  proved require @start <= from <= to <= @history.size + chunk.size
  claim never panics
  claim result == pattern.classes_in_map(@stream() + chunk)[from..to]

  if @lend(chunk, from, to) is some(symbols) { return pattern.classes_of(symbols) }
  pattern.classes_of(@join(chunk, from, to))
}

// Whether a search is for the stream up to the end of the chunk.
spec fn Window.is_part_of(self, search: Search, chunk: [T], pattern: Pattern<T>) -> Bool {
  identical(search.masks, pattern.masks)
    and search.stream == pattern.classes_in_map(@stream() + chunk)
}

// Whether this is one of the search's endings, and none of its hit has been let go.
spec fn Window.has_hit(self, search: Search, ending: Ending) -> Bool {
  search.has_ending(ending) and @start <= search.start_of(ending.end)
}

fn Window.align(
  self,
  chunk: [T],
  pattern: Pattern<T>,
  ending: Ending,
  search: ProofOnly<Search>,
) -> Alignment {
  proved require @is_part_of(search, chunk, pattern) and @has_hit(search, ending)
  claim never panics except [hit_is_too_large]
  claim terminates
  claim result.is_of(search, ending.end)

  proof hit_is_best(search, ending.end)
  spec target = Target { search, end: ending.end }
  if ending.errors == 0 { return Alignment.exact(pattern.masks, proof_only(target)) }
  from = max(earliest_start(ending, pattern.symbols.size), @start)
  classes = @classes(chunk, pattern, from, ending.end)

  // An alignment makes room for all the symbols that it's given, and a hit that's mostly errors may
  // only cover a few.
  length = if ending.errors > max(pattern.symbols.size / 2, masks.block_size) {
    hit_length(pattern.masks, classes, ending.errors, proof_only(target))
  } else {
    classes.size
  }

  Alignment(pattern.masks, classes.last_items(length), ending.errors, proof_only(target))
}

// Where a hit starts. Unlike aligning it, this takes no more memory if it has many errors.
fn Window.start_of(
  self,
  chunk: [T],
  pattern: Pattern<T>,
  ending: Ending,
  search: ProofOnly<Search>,
) -> Size {
  proved require @is_part_of(search, chunk, pattern) and @has_hit(search, ending)
  claim never panics except [hit_is_too_large]
  claim terminates
  claim result == search.start_of(ending.end)

  proof hit_is_best(search, ending.end)
  if ending.errors == 0 { return ending.end - pattern.symbols.size }

  // A pattern of one block is quicker to align.
  if pattern.masks.block_count == 1 {
    return ending.end - @align(chunk, pattern, ending, search).length
  }

  from = max(earliest_start(ending, pattern.symbols.size), @start)
  before = @classes(chunk, pattern, from, ending.end)
  spec target = Target { search, end: ending.end }
  ending.end - hit_length(pattern.masks, before, ending.errors, proof_only(target))
}

// A window and the chunk after it, as a tidier sees them.
type Recent<T: Key + Copy + Owned> {
  window: read Window<T>,
  chunk: [T],
  pattern: read Pattern<T>,
  max_errors: Size,
  whole: ProofOnly<Search>,
}
  claim @window.is_part_of(@whole, @chunk, @pattern) and @max_errors == @whole.allowance

Recent<T> is Starts {
  spec fn search(self) -> Search { @whole }
  spec fn earliest(self) -> Int { @window.start }

  fn start_of(self, ending: Ending) -> Size { @window.start_of(@chunk, @pattern, ending, @whole) }

  // A hit starts at the position or later just if a scan from there finds it with as few errors.
  fn count_by_scan(self, endings: [Ending], position: Size) -> Size {
    proof tidy.starts_are_sorted(@whole, endings)
    if position <= @window.start { return 0 }
    if position >= @window.end() + @chunk.size { return endings.size }

    var column = Column(@pattern.masks, @max_errors), found = List<Ending>()
    column.follow(@whole)
    column.restart(@pattern.masks, position)
    for count, ending in endings {
      invariant column.is_valid(@pattern.masks) and identical(column.search, @whole)
      invariant column.origin == position
      invariant column.position == position
        or (count > 0 and column.position <= endings[count - 1].end)
      invariant every earlier in endings[..count] { @whole.start_of(earlier.end) < position }

      proof hit_is_best(@whole, ending.end)
      if latest_start(ending, @pattern.symbols.size) < position { continue }
      if earliest_start(ending, @pattern.symbols.size) >= position { return count }

      proof scan_finds_later_hit(@whole, position, column.position, ending)
      found.clear()
      classes = @window.classes(@chunk, @pattern, column.position, ending.end)
      column.scan(@pattern.masks, classes, edit found)
      if found.last() == ending { return count }
    }

    endings.size
  }
}

fn Window.add_hits(
  self,
  chunk: [T],
  pattern: Pattern<T>,
  endings: [Ending],
  edit hits: List<Hit<T>>,
  search: ProofOnly<Search>,
) {
  proved require @is_part_of(search, chunk, pattern) and @are_hits(hits, chunk, pattern, search)
  proved require every ending in endings { @has_hit(search, ending) }
  claim never panics except [hit_is_too_large]
  claim terminates
  claim @are_hits(hits, chunk, pattern, search)
    and endings_of(hits) == endings_of(old hits) + endings

  for ending in endings { hits.push(@hit(chunk, pattern, ending, search)) }
}

fn Window.hit(
  self,
  chunk: [T],
  pattern: Pattern<T>,
  ending: Ending,
  search: ProofOnly<Search>,
) -> Hit<T> {
  proved require @is_part_of(search, chunk, pattern) and @has_hit(search, ending)
  claim never panics except [hit_is_too_large]
  claim terminates
  claim result.is_true_of(pattern, @stream() + chunk)
  claim result.end == ending.end and result.is_best_in(search)

  alignment = @align(chunk, pattern, ending, search)
  start = ending.end - alignment.length
  edits = match @lend(chunk, start, ending.end) {
    some(stretch) => pattern.edits_into(stretch, alignment)
    none => pattern.edits_into(@join(chunk, start, ending.end), alignment)
  }

  Hit { start, end: ending.end, errors: ending.errors, edits }
}
