// The raw scan: moves a column of the table that block.stet describes along the stream.

part proofs/column

import ./block { Deltas, level, rising }
import ./block { agrees, are_alike, constant_slopes, first_agrees, height }
import ./block { height_below, height_in_block }
import ./masks { Class, Masks, block_size }
import ./search { Ending, Search, cell_stays, join_endings, later_origin, split_endings }
import ./sieve { Place, Range }

// The table's latest column. Every call has to be given the masks that it was made with.
//
// Only the blocks down to the last cell within the allowance are kept (Ukkonen's cutoff), so away
// from its hits a long pattern costs no more than a short one. A cell that's over the allowance may
// then be too high, but the rest are exact.
internal type Column {
  // Stretches that start before this position aren't counted.
  internal readonly origin: Size,
  internal readonly position: Size,
  internal readonly allowance: Size,
  blocks: List<Deltas>,
  // The cell in the last row that's kept.
  bottom: Int,
  // What the column is a part of. Its stream may go on past the column.
  internal readonly search: ProofOnly<Search>,
}

internal fn Column.new(masks: Masks, allowance: Size) -> Column {
  claim never panics
  claim result.is_valid(masks) and result.position == 0
  claim result.search.allowance == allowance and result.search.stream.size == 0

  proof block.rising_agrees(Search { masks, stream: [], allowance }, 0, masks.size)
  Column {
    origin: 0,
    position: 0,
    allowance,
    blocks: [rising],
    bottom: masks.rows_in(0),
    search: proof_only(Search { masks, stream: [], allowance }),
  }
}

// Tells the proofs about the symbols that are to come.
internal inline fn Column.follow(edit self, search: ProofOnly<Search>) {
  proved require @is_valid(search.masks) and search.extends(@search)
  claim @is_valid(search.masks) and identical(@search, search)
  claim @origin == old @origin and @position == old @position

  proof still_agrees(@search, search, @origin, @position, @blocks)
  @search = search
}

// Carries on as if the stream began at this position.
internal fn Column.restart(edit self, masks: Masks, position: Size) {
  proved require @is_valid(masks) and position <= @search.stream.size
  claim never panics
  claim @is_valid(masks) and identical(@search, old @search)
  claim @origin == position and @position == position

  (@origin, @position) = (position, position)
  @blocks.truncate(1)
  @blocks[0] = rising
  @bottom = masks.rows_in(0)
  proof block.rising_agrees(@search, position, masks.size)
}

// Moves past these symbols, and adds each ending that's within the allowance.
internal fn Column.scan(edit self, masks: Masks, classes: [Class], edit endings: List<Ending>) {
  proved require @is_valid(masks) and @search.has_at(@position, classes)
  claim never panics
  claim terminates
  claim @is_past(old self, classes.size)
  claim endings == old endings + @endings_since(old @position)

  if not sieve.is_worthwhile(masks, @allowance, classes.size) {
    return @scan_each(masks, classes, edit endings)
  }

  var at: Size = 0
  spec start = @position
  spec place = Place { search: @search, start }
  ranges = sieve.suspects(masks, @allowance, classes, proof_only(place))
  for done, range in ranges {
    invariant at == if done == 0 { 0 } else { ranges[done - 1].to }
    invariant @is_past(old self, at) and endings == old endings + @endings_since(start)

    proof gap_is_cleared(place, ranges, done, classes.size)
    @scan_quiet(masks, classes[at..range.from], edit endings)
    proof join_endings(@search, @origin, start, start + at, @position)
    @scan_each(masks, classes[range.from..range.to], edit endings)
    proof join_endings(@search, @origin, start, start + range.from, @position)
    at = range.to
  }

  proof gap_is_cleared(place, ranges, ranges.size, classes.size)
  @scan_quiet(masks, classes[at..], edit endings)
  proof join_endings(@search, @origin, start, start + at, @position)
}

// The same for a column that may have gone back. The endings up to `reported` aren't added again.
internal fn Column.scan_again(
  edit self,
  masks: Masks,
  classes: [Class],
  reported: Size,
  edit endings: List<Ending>,
) {
  proved require @is_valid(masks) and @search.has_at(@position, classes)
  proved require reported <= @position + classes.size
  claim never panics
  claim terminates
  claim @is_past(old self, classes.size)
  claim endings == old endings + @endings_since(max(old @position, reported))

  (from, known) = (@position, endings.size)
  @scan(masks, classes, edit endings)
  if from >= reported { return }
  proof split_endings(@search, @origin, from, reported, @position)
  repeated = endings[known..].partition_point(ending => ending.end <= reported)
  prove repeated == @search.endings(@origin, from, reported).size
  endings.remove_range(known, known + repeated)
}

// Moves past symbols that the sieve has cleared. A long hit that began earlier may still end among
// them, but once the column is idle it stays so, and can start afresh just before their end.
fn Column.scan_quiet(edit self, masks: Masks, classes: [Class], edit endings: List<Ending>) {
  proved require is_cleared(@search, @position, @position + classes.size)
  proved require @is_valid(masks) and @search.has_at(@position, classes)
  claim never panics
  claim terminates
  claim @is_past(old self, classes.size)
  claim endings == old endings + @endings_since(old @position)

  spec start = @position
  warm_up_size = sieve.warm_up_size(masks, @allowance)
  var at: Size = 0
  while at < classes.size and not @is_idle() {
    invariant @is_past(old self, at) and endings == old endings + @endings_since(start)

    @scan_each(masks, classes[at..=at], edit endings)
    at += 1
  }

  if classes.size - at > warm_up_size {
    proof idle_column(self)
    (origin, skipped) = (@origin, classes.size - at - warm_up_size)
    @restart(masks, @position + skipped)
    @scan_each(masks, classes[at + skipped..], edit endings)
    proof warm_up_suffices(@search, origin, start + at, @origin, @position, @blocks)
    @origin = origin
  } else {
    @scan_each(masks, classes[at..], edit endings)
  }

  proof join_endings(@search, @origin, start, start + at, @position)
}

fn Column.scan_each(edit self, masks: Masks, classes: [Class], edit endings: List<Ending>) {
  proved require @is_valid(masks) and @search.has_at(@position, classes)
  claim never panics
  claim terminates
  claim @is_past(old self, classes.size)
  claim endings == old endings + @endings_since(old @position)

  if masks.block_count == 1 { return @scan_one_block(masks, classes, edit endings) }
  var rest = classes
  while not rest.is_empty() {
    decreases rest.size

    spec from = @position
    if @is_idle() {
      rest = rest[@advance_while_idle(masks, rest)..]
    } else {
      @step(masks, rest[0], edit endings)
      rest = rest[1..]
    }

    proof join_endings(@search, @origin, old @position, from, @position)
  }
}

simd fn Column.scan_one_block(
  edit self,
  masks: Masks,
  classes: [Class],
  edit endings: List<Ending>,
) {
  proved require masks.block_count == 1
  proved require @is_valid(masks) and @search.has_at(@position, classes)
  claim never panics
  claim terminates
  claim @is_past(old self, classes.size)
  claim endings == old endings + @endings_since(old @position)

  last_row = masks.rows_in(0) - 1
  var vertical = @blocks[0], bottom = @bottom
  for at, class in classes {
    invariant first_agrees(@search, @origin, @position + at, vertical, bottom, masks.size)
    invariant endings == old endings + @search.endings(@origin, @position, @position + at)

    spec before = vertical
    word = masks.word(class, 0)
    horizontal = block.advance(edit vertical, word, level)
    proof {
      block.first_moves(
        @search,
        @origin,
        @position + at,
        before,
        vertical,
        word,
        horizontal,
        masks.size,
      )
      ending_here(@search, @origin, @position + at + 1, [vertical])
      join_endings(@search, @origin, @position, @position + at, @position + at + 1)
    }

    bottom += horizontal.at(last_row)
    if bottom <= @allowance {
      endings.push(Ending { end: @position + at + 1, errors: bottom })
    }
  }

  @blocks[0] = vertical
  @bottom = bottom
  @position += classes.size
}

// Moves past one symbol.
internal inline fn Column.step(edit self, masks: Masks, class: Class, edit endings: List<Ending>) {
  proved require @is_valid(masks) and @position < @search.stream.size
  proved require class == @search.stream[@position]
  claim never panics
  claim terminates
  claim @is_past(old self, 1) and endings == old endings + @endings_since(old @position)

  if masks.block_count == 1 {
    proof first_of(self)
    spec before = @blocks[0]
    word = masks.word(class, 0)
    horizontal = block.advance(edit @blocks[0], word, level)
    proof block.first_moves(
      @search,
      @origin,
      @position,
      before,
      @blocks[0],
      word,
      horizontal,
      masks.size,
    )
    @bottom += horizontal.at(masks.size - 1)
    @position += 1
  } else {
    @grow(masks)
    @advance(masks, class)
    @shrink(masks)
  }

  @report(masks, edit endings)
}

inline fn Column.report(self, masks: Masks, edit endings: List<Ending>) {
  proved require @is_valid(masks) and @is_deep_enough() and @position >= 1
  claim never panics
  claim endings == old endings + @endings_since(@position - 1)

  proof ending_here(@search, @origin, @position, @blocks)
  if @blocks.size == masks.block_count and @bottom <= @allowance {
    endings.push(Ending { end: @position, errors: @bottom })
  }
}

// Whether no hit is under way, so that a column that restarted here would find the same. A cell is
// then only within the allowance if it's reached by deletions alone.
internal inline fn Column.is_fresh(self, masks: Masks) -> Bool {
  require @allowance < masks.rows_in(0)
  proved require @is_valid(masks)
  claim never panics
  claim terminates
  claim if result { @search.is_fresh(@origin, @position) }

  if @blocks.size > 1 { return false }
  first = @blocks[0]
  if (~first.plus).trailing_zeros() <= @allowance { return false }

  // Further down, the lowest cells are in rows that fall.
  var falling = first.minus & (u64.max_value() >> (block_size - masks.rows_in(0)))
  while falling != 0 {
    invariant every row in 0..masks.rows_in(0) {
      if has_bit(first.minus, row) { has_bit(falling, row) or first.climb(row + 1) > @allowance }
    }

    decreases falling

    proof lowest_bit(falling)
    if first.rise(falling.trailing_zeros() + 1) <= @allowance { return false }
    falling &= falling - 1
  }

  prove every row in 0..=masks.size {
    are_alike(@search.cell(@origin, row, @position), row, @allowance)
  } by {
    fresh_height(first, @allowance, masks.rows_in(0), row)
  }

  true
}

// Whether only the first block is kept, and it's neither at an ending nor about to need the second.
fn Column.is_idle(self) -> Bool { @blocks.size == 1 and @bottom > @allowance }

// Keeps the one block in registers. Returns the number of symbols that it moved past.
fn Column.advance_while_idle(edit self, masks: Masks, classes: [Class]) -> Size {
  proved require @is_valid(masks) and @search.has_at(@position, classes)
  proved require @is_idle() and masks.block_count > 1
  claim never panics
  claim terminates
  claim min(classes.size, 1) <= result <= classes.size
  claim @is_past(old self, result) and @endings_since(old @position).size == 0

  last_row = masks.rows_in(0) - 1
  var vertical = @blocks[0], bottom = @bottom, count: Size = 0
  while count < classes.size and bottom > @allowance {
    invariant first_agrees(@search, @origin, @position + count, vertical, bottom, masks.size)
    invariant @search.endings(@origin, @position, @position + count).size == 0

    spec before = vertical
    word = masks.word(classes[count], 0)
    horizontal = block.advance(edit vertical, word, level)
    proof {
      constant_slopes()
      block.first_moves(
        @search,
        @origin,
        @position + count,
        before,
        vertical,
        word,
        horizontal,
        masks.size,
      )
      ending_here(@search, @origin, @position + count + 1, [vertical])
      join_endings(@search, @origin, @position, @position + count, @position + count + 1)
    }

    bottom += horizontal.at(last_row)
    count += 1
  }

  @blocks[0] = vertical
  @bottom = bottom
  @position += count
  prove @blocks == [vertical]
  count
}

// A cell is never less than its upper left neighbor. So a block can only come within the allowance
// in the next column if the cell just above it is within the allowance in this one.
fn Column.grow(edit self, masks: Masks) {
  proved require @is_valid(masks)
  claim never panics
  claim terminates
  claim @is_past(old self, 0) and (@bottom > @allowance or @blocks.size == masks.block_count)

  while @bottom <= @allowance and @blocks.size < masks.block_count {
    proof one_more_block(@search, @origin, @position, @blocks)
    @bottom += masks.rows_in(@blocks.size)
    @blocks.push(rising)
  }
}

fn Column.advance(edit self, masks: Masks, class: Class) {
  proved require @is_valid(masks) and (@bottom > @allowance or @blocks.size == masks.block_count)
  proved require @position < @search.stream.size and class == @search.stream[@position]
  claim never panics
  claim @is_past(old self, 1) and @is_deep_enough()

  spec before = @blocks
  accepting = masks.of_class(class)
  var horizontal = level  // The top row is all 0, because a hit may start anywhere.
  spec var carries: List<Deltas> = [level]
  for index in 0..@blocks.size {
    invariant @blocks.size == before.size and @blocks[index..] == before[index..]
    invariant carries.size == index + 1 and carries[0] == level and carries[index] == horizontal
    invariant horizontal.is_valid() and block.are_valid(@blocks)
    invariant every done in 0..index {
      block.is_step(before[done], @blocks[done], accepting[done], carries[done], carries[done + 1])
    }

    horizontal = block.advance(edit @blocks[index], accepting[index], horizontal)
    spec carries = carries + [horizontal]
  }

  proof block.move_agrees(
    @search, @origin, @position, before, @blocks, accepting, carries, masks.size,
  )
  @bottom += horizontal.at(masks.rows_in(@blocks.size - 1) - 1)
  @position += 1
}

// Drops the last block while its cells are sure to be over the allowance. None of them can be lower
// than the bottom one by more than the number of rows that rise.
fn Column.shrink(edit self, masks: Masks) {
  proved require @is_valid(masks) and @is_deep_enough()
  claim never panics
  claim terminates
  claim @is_past(old self, 0) and @is_deep_enough()

  while @blocks.size > 1 {
    invariant @is_past(old self, 0) and @is_deep_enough()

    last = @blocks.size - 1
    rows = masks.rows_in(last)
    lowest = @bottom - Deltas { ..@blocks[last], minus: 0 }.rise(rows)
    if lowest <= @allowance { return }
    proof one_block_fewer(@search, @origin, @position, @blocks)
    @bottom -= @blocks[last].rise(rows)
    @blocks.truncate(last)
  }
}
