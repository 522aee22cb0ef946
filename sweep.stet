part of approx

// The scan that a Scanner and a Finder share. Each of them moves the window on for itself.
type Sweep<T: Key + Copy + Owned> {
  pattern: Pattern<T>,
  longest_hit: Size,
  column: Column,
  window: Window<T> = Window {},
  shortcut: Shortcut<T>,
}

// How the scan avoids looking at every symbol.
type Shortcut<T: Key + Copy + Owned> = no_shortcut | by_seeds(Planner) | by_openers(Openers<T>)

// A chunk is worked on in pieces of this many symbols, so that scratch space stays in the cache.
const piece_size = 16_384

fn Sweep.new(take pattern: Pattern<T>, max_errors: Size) -> Sweep<T> {
  claim never panics
  claim terminates
  claim result.is_ready() and result.is_for(old pattern, max_errors)
  claim result.window.stream().size == 0

  // Any ending can be reached with an error for each position, so no hit has more.
  size = pattern.symbols.size
  longest_hit = size + min(max_errors, size)
  column = Column(pattern.masks, max_errors)
  shortcut: Shortcut<T> = if pattern.has_codes() and seeds.is_suited(size, max_errors) {
    :by_seeds(Planner(size, max_errors, column.search))
  } else if not pattern.has_codes() and pattern.openers(max_errors) is some(openers) {
    :by_openers(openers)
  } else {
    :no_shortcut
  }

  proof starts_from_zero(column.search, 0)
  Sweep { pattern, longest_hit, column, shortcut }
}

// Forgets the stream. It keeps the shortcut's tables, since making those goes through all the
// symbols that the pattern names.
fn Sweep.reset(edit self) {
  proved require @is_scanned()
  claim never panics
  claim terminates
  claim @is_ready() and @is_like(old self) and @window.stream().size == 0

  @column = Column(@pattern.masks, @column.allowance)
  @window = Window {}
  if edit @shortcut is :by_seeds(planner) { planner.reset(@column.search) }
  proof starts_from_zero(@column.search, 0)
}

// The window has to keep the symbols from this position on, for the hits that are still to end.
fn Sweep.earliest_needed(self, end: Size) -> Int {
  proved require @is_scanned() and end == @search().stream.size
  claim never panics
  claim end - @longest_hit <= result <= end and @search().starts_from(result, end)
  claim if @shortcut is :by_seeds(_) { result == max(end - @longest_hit, 0) }

  proof starts_from_zero(@search(), end)
  max(end - @longest_hit, if @shortcut is :by_openers(_) { @column.origin } else { 0 })
}

// Adds the endings in the piece that follows the window. The caller then has to advance the window.
inline fn Sweep.scan(edit self, piece: [T], edit endings: List<Ending>) {
  spec start = old @window.history.size
  proved require @is_ready() and start + piece.size <= longest_stream
  claim never panics
  claim terminates
  claim @is_like(old self) and identical(@window, old @window)
  claim @has_scanned(@window.stream() + piece) and @search().extends((old self).search())
  claim (@shortcut is :by_seeds(_)) == (old @shortcut is :by_seeds(_))
  claim endings == old endings + @search().endings(0, start, start + piece.size)

  spec earlier = @search()
  spec search = Search { ..earlier, stream: earlier.stream + @pattern.classes_in_map(piece) }
  @column.follow(proof_only(search))
  prove @pattern.spells(search, @window.history.size, piece)
  prove search.stream == @pattern.classes_in_map(@window.stream() + piece)
  match edit @shortcut {
    :no_shortcut => {
      proof starts_from_later(earlier, search, @column.origin, @column.position, @column.position)
      @pattern.scan_all(edit @column, piece, edit endings)
    }
    :by_openers(openers) => {
      spec from = @column.position
      proof starts_from_later(earlier, search, @column.origin, from, from)
      done = openers.scan(@pattern, edit @column, piece, edit endings)
      if done < piece.size { @pattern.scan_all(edit @column, piece[done..], edit endings) }
      proof join_endings(search, 0, from, from + done, from + piece.size)
    }
    :by_seeds(planner) => {
      proof still_planned(planner, old @column, @column, @window.history.size)
      spec before = planner
      @pattern.plan(edit planner, @window.end(), piece, @column.search)
      proof plan_is_enough(before, planner, @column, @window.history.size)
      if planner.ranges.is_empty() {
        proof plan_is_done(planner, @column, @column, @window.history.size)
      } else {
        @window.scan_planned(piece, @pattern, planner, edit @column, edit endings)
      }
    }
  }
}

fn Pattern.scan_all(self, edit column: Column, symbols: [T], edit endings: List<Ending>) {
  proved require @spells(column.search, column.position, symbols) and column.is_valid(@masks)
  proved require column.search.starts_from(column.origin, column.position)
  claim never panics
  claim terminates
  claim column.is_past(old column, symbols.size)
  claim column.search.starts_from(column.origin, column.position)
  claim endings == old endings + column.search.endings(0, old column.position, column.position)

  proof origin_loses_nothing(
    column.search,
    column.origin,
    column.position,
    column.position + symbols.size,
  )
  column.scan(@masks, @classes_of(symbols), edit endings)
}

// Plans for the piece that begins at position `start`.
inline fn Pattern.plan(
  self,
  edit planner: Planner,
  start: Size,
  piece: [T],
  search: ProofOnly<Search>,
) {
  proved require @spells(search, start, piece) and start + piece.size == search.stream.size
  proved require planner.is_at(search, start) and @has_codes() and @is_coded_by(planner.sets())
  claim never panics
  claim terminates
  claim planner.follows(old planner, search, start) and @is_coded_by(planner.sets())

  if planner.lacks_seeds(start + piece.size) {
    planner.make_seeds(@first_codes(planner.span()), search, proof_only(start))
  }

  chunk = @coded(piece) else panic("only a pattern with codes has seeds")
  planner.plan(start, chunk, search)
}

// The codes that each of the first positions accepts.
fn Pattern.first_codes(self, count: Size) -> List<CodeSet> {
  require count <= @symbols.size
  claim never panics
  claim terminates
  claim result.size == count and @is_coded_by(result)

  var sets = List<CodeSet>()
  for position in 0..count {
    invariant sets.size == position and every done, set in sets {
      every symbol: T {
        if @masks.has(done, @class_in_map(symbol)) { has_code(set, @code_of(symbol)) }
      }
    }

    sets.push(@codes_at(position))
  }

  sets
}

// Scans the planner's ranges, as far as the end of the piece that follows the window.
fn Window.scan_planned(
  self,
  piece: [T],
  pattern: Pattern<T>,
  planner: Planner,
  edit column: Column,
  edit endings: List<Ending>,
) {
  spec search = old column.search
  proved require search.stream == pattern.classes_in_map(@stream() + piece)
  proved require @start <= max(@history.size - search.longest_hit(), 0)
  proved require column.is_valid(pattern.masks) and planner.reaches_all(column, @history.size)
  claim never panics
  claim terminates
  claim column.is_valid(pattern.masks) and identical(column.search, search)
  claim planner.is_followed_by(column, search.stream.size)
  claim endings == old endings + search.endings(0, @history.size, search.stream.size)

  start = @end()
  longest_hit = pattern.symbols.size + min(column.allowance, pattern.symbols.size)
  for done, range in planner.ranges {
    invariant endings
      == old endings
        + column.search.endings(0, start, planner.scanned_to(start, start + piece.size, done))

    spec before = column
    if range.from > column.position {
      column.restart(pattern.masks, range.from)
    } else if range.from < column.origin {
      // This goes back far enough for any later seed too.
      column.restart(pattern.masks, max(start - longest_hit, 0))
    }

    proof range_is_enough(planner, old column, before, column, start, done)
    classes = @classes(piece, pattern, column.position, min(range.to, start + piece.size))
    column.scan_again(pattern.masks, classes, start, edit endings)
  }

  proof plan_is_done(planner, old column, column, start)
}
