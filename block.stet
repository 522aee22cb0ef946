// Myers' bit-parallel scan, from "A fast bit-vector algorithm for approximate string matching based
// on dynamic programming" (1999).
//
// Picture a table with a row for each prefix of the pattern, and a column for each position in the
// stream. A cell holds the fewest errors with which that prefix can end at that position.
// Neighboring cells differ by at most 1, so a column is stored as two bits for each row, and a few
// word operations move 64 rows on to the next column.

part proofs/block, proofs/agreement

import ./masks { block_size }
import ./search { Search, next_cell }

// The rows of a block whose cell is 1 more, and those whose cell is 1 less, than a neighboring
// cell. Myers calls these P and M.
internal data Deltas { plus: u64, minus: u64 }

internal const level = Deltas { plus: 0, minus: 0 }
internal const rising = Deltas { plus: u64.max_value(), minus: 0 }

// Moves a block on by one symbol, which the rows in `accepting` accept. `vertical` compares each
// cell with the one above it, and the result compares each new cell with the one to its left.
// `above` is that result for the block above, of which only the last row matters.
internal inline fn advance(edit vertical: Deltas, accepting: u64, above: Deltas) -> Deltas {
  claim if (old vertical).is_valid() and above.is_valid() {
    vertical.is_valid()
      and result.is_valid()
      and is_step(old vertical, vertical, accepting, above, result)
  } by bits

  Deltas { plus, minus } = vertical
  plus_in = above.plus >> 63
  minus_in = above.minus >> 63

  // A cell equals its upper left neighbor after a match, or if the cell to its left or above it is
  // lower than that neighbor. The addition carries the last case down each run of rising rows.
  seeds = accepting | minus_in
  free_from_above = (((seeds & plus) +% plus) ^ plus) | seeds
  free_from_left = accepting | minus
  horizontal = Deltas { plus: minus | ~(free_from_above | plus), minus: plus & free_from_above }

  plus_above = (horizontal.plus <<% 1) | plus_in
  minus_above = (horizontal.minus <<% 1) | minus_in
  vertical = Deltas {
    plus: minus_above | ~(free_from_left | plus_above),
    minus: plus_above & free_from_left,
  }

  horizontal
}

internal inline fn Deltas.at(self, row: Size) -> Int {
  require row < block_size
  claim result == @slope(row)

  Int((@plus >> row) & 1) - Int((@minus >> row) & 1)
}

// The sum of the differences in the block's first rows.
internal fn Deltas.rise(self, rows: Size) -> Int {
  require 1 <= rows <= block_size
  claim result == @climb(rows) by { counts_are_climb(self, rows) }

  wanted = u64.max_value() >> (block_size - rows)
  (@plus & wanted).count_ones() - (@minus & wanted).count_ones()
}

// No row both rises and falls.
internal spec fn Deltas.is_valid(self) -> Bool { @plus & @minus == 0 }

// Whether every row of a block was moved on by the textbook rule.
internal spec fn is_step(
  before: Deltas,
  after: Deltas,
  word: u64,
  above: Deltas,
  carry: Deltas,
) -> Bool {
  opaque

  every row in 0..64 {
    is_next_cell(
      accepts: has_bit(word, row),
      left: before.slope(row),
      up: if row == 0 { above.slope(63) } else { carry.slope(row - 1) },
      over_left: carry.slope(row),
      over_up: after.slope(row),
    )
  }
}

// The textbook rule for one cell. Its neighbors `left` and `up` are counted from its upper left
// one, and it exceeds them by `over_left` and `over_up`.
spec fn is_next_cell(accepts: Bool, left: Int, up: Int, over_left: Int, over_up: Int) -> Bool {
  cell = min(if accepts { 0 } else { 1 }, min(left, up) + 1)
  left + over_left == cell and up + over_up == cell
}
