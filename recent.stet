part of approx

// One pattern, a window and the chunk after it. That's all that it takes to work out a hit from its
// ending.
type Recent<T: Key + Copy + Owned> {
  window: read Window<T>,
  chunk: [T],
  pattern: read Pattern<T>,
  max_errors: Size,
  whole: ProofOnly<Search>,
}
  claim @window.is_part_of(@whole, @chunk, @pattern) and @max_errors == @whole.allowance

// The sweep has scanned up to the chunk's end. The window is its own, or one that a list shares.
inline fn Recent.new(sweep: Sweep<T>, window: Window<T>, chunk: [T]) -> Recent<T> {
  proved require sweep.is_scanned() and window.is_part_of(sweep.search(), chunk, sweep.pattern)

  Sweep { pattern, column, .. } = sweep
  Recent { window, chunk, pattern, max_errors: column.allowance, whole: column.search }
}

spec fn Recent.stream(self) -> [T] { @window.stream() + @chunk }

// Whether this is one of the search's endings, and none of its hit has been let go.
spec fn Recent.has_hit(self, ending: Ending) -> Bool {
  @whole.has_ending(ending) and @window.start <= @whole.start_of(ending.end)
}

spec fn Recent.are_hits(self, hits: [Hit<T>]) -> Bool {
  every hit in hits {
    hit.is_true_of(@pattern, @stream()) and hit.is_best_in(@whole)
  }
}

fn Recent.add_hits(self, endings: [Ending], edit hits: List<Hit<T>>) {
  proved require @are_hits(hits) and every ending in endings { @has_hit(ending) }
  claim never panics except [hit_is_too_large]
  claim terminates
  claim @are_hits(hits) and endings_of(hits) == endings_of(old hits) + endings

  for ending in endings { hits.push(@hit(ending)) }
}

fn Recent.hit(self, ending: Ending) -> Hit<T> {
  proved require @has_hit(ending)
  claim never panics except [hit_is_too_large]
  claim terminates
  claim result.is_true_of(@pattern, @stream())
  claim result.end == ending.end and result.is_best_in(@whole)

  alignment = @align(ending)
  start = ending.end - alignment.length
  edits = match @window.lend(@chunk, start, ending.end) {
    some(stretch) => @pattern.edits_into(stretch, alignment)
    none => @pattern.edits_into(@window.join(@chunk, start, ending.end), alignment)
  }

  Hit { start, end: ending.end, errors: ending.errors, edits }
}

inline fn Recent.align(self, ending: Ending) -> Alignment {
  proved require @has_hit(ending)
  claim never panics except [hit_is_too_large]
  claim terminates
  claim result.is_of(@whole, ending.end)

  proof hit_is_best(@whole, ending.end)
  spec target = Target { search: @whole, end: ending.end }
  if ending.errors == 0 { return Alignment.exact(@pattern.masks, proof_only(target)) }
  Alignment(@pattern.masks, @classes_before(ending), ending.errors, proof_only(target))
}

// The classes of all the symbols that a hit could cover.
inline fn Recent.classes_before(self, ending: Ending) -> List<Class> {
  proved require @has_hit(ending)

  proof hit_is_best(@whole, ending.end)
  from = max(earliest_start(ending, @pattern.symbols.size), @window.start)
  @window.classes(@chunk, @pattern, from, ending.end)
}

Recent<T> is Starts {
  spec fn search(self) -> Search { @whole }
  spec fn earliest(self) -> Int { @window.start }

  // Unlike aligning a hit, this takes no more memory if it has many errors.
  fn start_of(self, ending: Ending) -> Size {
    proof hit_is_best(@whole, ending.end)
    if ending.errors == 0 { return ending.end - @pattern.symbols.size }
    spec target = Target { search: @whole, end: ending.end }
    classes = @classes_before(ending)
    ending.end - hit_length(@pattern.masks, classes, ending.errors, proof_only(target))
  }

  // A hit starts at the position or later just if a scan from there finds it with as few errors.
  fn count_by_scan(self, endings: [Ending], position: Size) -> Size {
    proof tidy.starts_are_sorted(@whole, endings)
    if position <= @window.start { return 0 }
    if position >= @window.end() + @chunk.size { return endings.size }

    var column = Column(@pattern.masks, @max_errors), found = List<Ending>()
    column.follow(@whole)
    column.restart(@pattern.masks, position)
    for count, ending in endings {
      invariant column.is_valid(@pattern.masks) and identical(column.search, @whole)
      invariant column.origin == position
      invariant column.position == position
        or (count > 0 and column.position <= endings[count - 1].end)
      invariant every earlier in endings[..count] { @whole.start_of(earlier.end) < position }

      proof hit_is_best(@whole, ending.end)
      if latest_start(ending, @pattern.symbols.size) < position { continue }
      if earliest_start(ending, @pattern.symbols.size) >= position { return count }

      proof scan_finds_later_hit(@whole, position, column.position, ending)
      found.clear()
      classes = @window.classes(@chunk, @pattern, column.position, ending.end)
      column.scan(@pattern.masks, classes, edit found)
      if found.last() == ending { return count }
    }

    endings.size
  }
}
