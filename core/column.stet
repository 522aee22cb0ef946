// The raw scan: moves a column of the table that block.stet describes along the stream.

import ./block { Deltas, level, rising }
import ./masks { Class, Masks, block_size }
import ./search { Ending }
import ./sieve

// The table's latest column. Every call has to be given the masks that it was made with.
//
// Only the blocks down to the last cell within the allowance are kept (Ukkonen's cutoff), so away
// from its hits a long pattern costs no more than a short one. A cell that's over the allowance may
// then be too high, but the rest are exact.
pub type Column {
  // Stretches that start before this position aren't counted.
  pub readonly origin: Size,
  pub readonly position: Size,
  allowance: Size,
  blocks: List<Deltas>,
  // The cell in the last row that's kept.
  bottom: Int,
}

pub fn Column.new(masks: Masks, allowance: Size) -> Column {
  Column { origin: 0, position: 0, allowance, blocks: [rising], bottom: masks.rows_in(0) }
}

// Carries on as if the stream began at this position.
pub fn Column.restart(edit self, masks: Masks, position: Size) {
  @origin = position
  @clear(masks, position)
}

fn Column.clear(edit self, masks: Masks, position: Size) {
  @position = position
  @blocks.truncate(1)
  @blocks[0] = rising
  @bottom = masks.rows_in(0)
}

// Moves past these symbols, and adds each ending that's within the allowance.
pub fn Column.scan(edit self, masks: Masks, classes: [Class], edit endings: List<Ending>) {
  if not sieve.is_worthwhile(masks, @allowance, classes.size) {
    return @scan_each(masks, classes, edit endings)
  }

  var at: Size = 0
  for range in sieve.suspects(masks, @allowance, classes) {
    @scan_quiet(masks, classes[at..range.from], edit endings)
    @scan_each(masks, classes[range.from..range.to], edit endings)
    at = range.to
  }

  @scan_quiet(masks, classes[at..], edit endings)
}

// Moves past symbols that the sieve has cleared. A long hit that began earlier may still end among
// them, but once the column is idle it stays so, and can start afresh just before their end.
fn Column.scan_quiet(edit self, masks: Masks, classes: [Class], edit endings: List<Ending>) {
  warm_up_size = sieve.warm_up_size(masks, @allowance)
  var at: Size = 0
  while at < classes.size and not @is_idle() {
    @scan_each(masks, classes[at..=at], edit endings)
    at += 1
  }

  if classes.size - at > warm_up_size {
    skipped = classes.size - at - warm_up_size
    @clear(masks, @position + skipped)
    at += skipped
  }

  @scan_each(masks, classes[at..], edit endings)
}

fn Column.scan_each(edit self, masks: Masks, classes: [Class], edit endings: List<Ending>) {
  if masks.block_count == 1 { return @scan_one_block(masks, classes, edit endings) }
  var rest = classes
  while not rest.is_empty() {
    if @is_idle() {
      rest = rest[@advance_while_idle(masks, rest)..]
      @report(masks, edit endings)
    } else {
      @step(masks, rest[0], edit endings)
      rest = rest[1..]
    }
  }
}

simd fn Column.scan_one_block(
  edit self,
  masks: Masks,
  classes: [Class],
  edit endings: List<Ending>,
) {
  last_row = masks.rows_in(0) - 1
  var vertical = @blocks[0], bottom = @bottom
  for at, class in classes {
    bottom += block.advance(edit vertical, masks.word(class, 0), level).at(last_row)
    if bottom <= @allowance {
      endings.push(Ending { end: @position + at + 1, errors: bottom })
    }
  }

  @blocks[0] = vertical
  @bottom = bottom
  @position += classes.size
}

// Moves past one symbol.
pub inline fn Column.step(edit self, masks: Masks, class: Class, edit endings: List<Ending>) {
  if masks.block_count == 1 {
    @bottom += block.advance(edit @blocks[0], masks.word(class, 0), level).at(masks.size - 1)
    @position += 1
  } else {
    @grow(masks)
    @advance(masks, class)
    @shrink(masks)
  }

  @report(masks, edit endings)
}

inline fn Column.report(self, masks: Masks, edit endings: List<Ending>) {
  if @blocks.size == masks.block_count and @bottom <= @allowance {
    endings.push(Ending { end: @position, errors: @bottom })
  }
}

// Whether no hit is under way, so that a column that restarted here would find the same. A cell is
// then only within the allowance if it's reached by deletions alone.
pub inline fn Column.is_fresh(self, masks: Masks) -> Bool {
  require @allowance < masks.rows_in(0)

  if @blocks.size > 1 { return false }
  first = @blocks[0]
  if (~first.plus).trailing_zeros() <= @allowance { return false }

  // Further down, the lowest cells are in rows that fall.
  var falling = first.minus & (u64.max_value() >> (block_size - masks.rows_in(0)))
  while falling != 0 {
    if first.rise(falling.trailing_zeros() + 1) <= @allowance { return false }
    falling &= falling - 1
  }

  true
}

// Whether only the first block is kept, and it's neither at an ending nor about to need the second.
fn Column.is_idle(self) -> Bool { @blocks.size == 1 and @bottom > @allowance }

// Keeps the one block in registers. Returns the number of symbols that it moved past.
fn Column.advance_while_idle(edit self, masks: Masks, classes: [Class]) -> Size {
  last_row = masks.rows_in(0) - 1
  var vertical = @blocks[0], bottom = @bottom, count: Size = 0
  while count < classes.size and bottom > @allowance {
    bottom += block.advance(edit vertical, masks.word(classes[count], 0), level).at(last_row)
    count += 1
  }

  @blocks[0] = vertical
  @bottom = bottom
  @position += count
  count
}

// A cell is never less than its upper left neighbor. So a block can only come within the allowance
// in the next column if the cell just above it is within the allowance in this one.
fn Column.grow(edit self, masks: Masks) {
  while @bottom <= @allowance and @blocks.size < masks.block_count {
    @bottom += masks.rows_in(@blocks.size)
    @blocks.push(rising)
  }
}

fn Column.advance(edit self, masks: Masks, class: Class) {
  accepting = masks.of_class(class)
  var horizontal = level  // The top row is all 0, because a hit may start anywhere.
  for index in 0..@blocks.size {
    horizontal = block.advance(edit @blocks[index], accepting[index], horizontal)
  }

  @bottom += horizontal.at(masks.rows_in(@blocks.size - 1) - 1)
  @position += 1
}

// Drops the last block while its cells are sure to be over the allowance. None of them can be lower
// than the bottom one by more than the number of rows that rise.
fn Column.shrink(edit self, masks: Masks) {
  while @blocks.size > 1 {
    last = @blocks.size - 1
    rows = masks.rows_in(last)
    lowest = @bottom - Deltas { ..@blocks[last], minus: 0 }.rise(rows)
    if lowest <= @allowance { return }
    @bottom -= @blocks[last].rise(rows)
    @blocks.truncate(last)
  }
}
