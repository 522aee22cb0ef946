// Myers' bit-parallel scan, from "A fast bit-vector algorithm for approximate string matching based
// on dynamic programming" (1999).
//
// Picture a table with a row for each prefix of the pattern, and a column for each position in the
// stream. A cell holds the fewest errors with which that prefix can end at that position.
// Neighboring cells differ by at most 1, so a column is stored as two bits for each row, and a few
// word operations move 64 rows on to the next column.

import ./masks { Class, Masks, block_size }

// The pattern can end just before position `end`, and the fewest errors that it takes is `errors`.
pub data Ending { end: Size, errors: Size }

// The rows of a block whose cell is 1 more, and those whose cell is 1 less, than a neighboring
// cell. Myers calls these P and M.
data Deltas { plus: u64, minus: u64 }

const level = Deltas { plus: 0, minus: 0 }
const rising = Deltas { plus: u64.max_value(), minus: 0 }

// Moves a block on by one symbol, which the rows in `accepting` accept. `vertical` compares each
// cell with the one above it, and the result compares each new cell with the one to its left.
// `above` is that result for the block above, of which only the last row matters.
inline fn advance_block(edit vertical: Deltas, accepting: u64, above: Deltas) -> Deltas {
  Deltas { plus, minus } = vertical
  plus_in = above.plus >> 63
  minus_in = above.minus >> 63

  // A cell equals its upper left neighbor after a match, or if the cell to its left or above it is
  // lower than that neighbor. The addition carries the last case down each run of rising rows.
  seeds = accepting | minus_in
  free_from_above = (((seeds & plus) +% plus) ^ plus) | seeds
  free_from_left = accepting | minus
  horizontal = Deltas { plus: minus | ~(free_from_above | plus), minus: plus & free_from_above }

  plus_above = (horizontal.plus <<% 1) | plus_in
  minus_above = (horizontal.minus <<% 1) | minus_in
  vertical = Deltas {
    plus: minus_above | ~(free_from_left | plus_above),
    minus: plus_above & free_from_left,
  }

  horizontal
}

inline fn Deltas.at(self, row: Size) -> Int {
  require row < block_size

  Int((@plus >> row) & 1) - Int((@minus >> row) & 1)
}

// The table's latest column. Every call has to be given the masks that it was made with.
//
// Only the blocks down to the last cell within the allowance are kept (Ukkonen's cutoff), so away
// from its hits a long pattern costs no more than a short one. A cell that's over the allowance may
// then be too high, but the rest are exact.
pub type Column {
  pub readonly position: Size,
  allowance: Size,
  blocks: List<Deltas>,
  // The cell in the last row that's kept.
  bottom: Int,
}

pub fn Column.new(masks: Masks, allowance: Size) -> Column {
  Column { position: 0, allowance, blocks: [rising], bottom: masks.rows_in(0) }
}

// Moves past these symbols, and adds each ending that's within the allowance.
pub fn Column.scan(edit self, masks: Masks, classes: [Class], edit endings: List<Ending>) {
  for class in classes {
    @grow(masks)
    @advance(masks, class)
    @shrink(masks)
    if @blocks.size == masks.block_count and @bottom <= @allowance {
      endings.push(Ending { end: @position, errors: @bottom })
    }
  }
}

// A cell is never less than its upper left neighbor. So a block can only come within the allowance
// in the next column if the cell just above it is within the allowance in this one.
fn Column.grow(edit self, masks: Masks) {
  while @bottom <= @allowance and @blocks.size < masks.block_count {
    @bottom += masks.rows_in(@blocks.size)
    @blocks.push(rising)
  }
}

fn Column.advance(edit self, masks: Masks, class: Class) {
  accepting = masks.of_class(class)
  var horizontal = level  // The top row is all 0, because a hit may start anywhere.
  for index in 0..@blocks.size {
    horizontal = advance_block(edit @blocks[index], accepting[index], horizontal)
  }

  @bottom += horizontal.at(masks.rows_in(@blocks.size - 1) - 1)
  @position += 1
}

// Drops the last block while its cells are sure to be over the allowance. None of them can be lower
// than the bottom one by more than the number of rows that rise.
fn Column.shrink(edit self, masks: Masks) {
  while @blocks.size > 1 {
    last = @blocks.size - 1
    in_pattern = u64.max_value() >> (block_size - masks.rows_in(last))
    lowest = @bottom - (@blocks[last].plus & in_pattern).count_ones()
    if lowest <= @allowance { return }
    @bottom = lowest + (@blocks[last].minus & in_pattern).count_ones()
    @blocks.truncate(last)
  }
}
