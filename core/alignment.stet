// Works out where a hit starts, and which edits it takes, from the symbols before its end.
//
// This is Myers' method again, run backward from the end. The cell in row i of column j holds the
// fewest edits that turn the pattern's last i positions into the last j symbols. That's at least
// the difference of i and j, so only a band of blocks along the diagonal is worked out. A cell
// that's over the hit's errors may then be too high, but the rest are exact.

import ./block { Deltas, rising }
import ./masks { Class, Masks, block_size }

pub type Repair = substitute | insert | delete

pub type Alignment {
  pub readonly errors: Size,
  // The length of the stretch.
  pub readonly length: Size,
  // The number of blocks that each column has in the band.
  band_size: Size = 0,
  // Those blocks, for each column in turn.
  blocks: List<Deltas> = [],
  // Each time that the band has moved down, the sum of the differences in the rows above it.
  passed: List<Int> = [],
}

// A hit with no errors has the pattern's length, and nothing to repair.
pub fn Alignment.exact(masks: Masks) -> Alignment { Alignment { errors: 0, length: masks.size } }

// Finds the shortest stretch at the end of `before` that the pattern fits with this many errors,
// which have to be the fewest that any such stretch takes.
pub simd fn Alignment.new(masks: Masks, before: [Class], errors: Size) -> Alignment {
  band_size = min(2 * errors / block_size + 2, masks.block_count)
  blocks = List.filled((before.size + 1) * band_size, rising)
  var alignment = Alignment { errors, length: 0, band_size, blocks }

  // No stretch that's shorter than this can fit.
  shortest = masks.size - errors
  if band_size == 1 and shortest > 1 {
    alignment.start_one_block(masks, before.last_items(shortest - 1))
  }

  for class in reverse before[..before.size - alignment.length] {
    alignment.add_column(masks.backward_of_class(class))
    if alignment.is_within(masks.size, alignment.length, errors) { return alignment }
  }

  panic("the scan reported an ending that no stretch has")
}

// Adds the first columns for a pattern of one block, which can stay in registers.
inline fn Alignment.start_one_block(edit self, masks: Masks, classes: [Class]) {
  var vertical = rising
  for column in 1..=classes.size {
    _ = block.advance(edit vertical, masks.backward_word(classes[classes.size - column]), rising)
    @blocks[column] = vertical
  }

  @length = classes.size
}

inline fn Alignment.add_column(edit self, accepting: [u64]) {
  var from = @length * @band_size
  end = from + @band_size
  @length += 1

  // The band moves down once its first block is wholly above the rows that matter.
  if @blocks_above(@length) > @passed.size and @passed.size + @band_size < accepting.size {
    @passed.push((@passed.last() else 0) + @blocks[from].rise(block_size))
    from += 1
  }

  // A block that's new to the band is reached by deletions, and the cell above the band by
  // insertions.
  var horizontal = rising
  for index in 0..@band_size {
    var vertical = if from + index < end { @blocks[from + index] } else { rising }
    horizontal = block.advance(edit vertical, accepting[@passed.size + index], horizontal)
    @blocks[end + index] = vertical
  }
}

// The number of blocks whose cells in a column are all too far above the diagonal to matter.
fn Alignment.blocks_above(self, column: Size) -> Size { max(column - @errors - 1, 0) / block_size }

// Whether the pattern's last `positions` turn into the last `symbols` with at most `errors` edits.
inline fn Alignment.is_within(self, positions: Size, symbols: Size, errors: Int) -> Bool {
  require errors <= @errors

  if (positions - symbols).abs() > errors { return false }
  skipped = min(@blocks_above(symbols), @passed.size)
  rows = positions - skipped * block_size
  var cell = symbols + if skipped > 0 { @passed[skipped - 1] } else { 0 }
  for index in 0..rows.ceil_div(block_size) {
    cell += @blocks[symbols * @band_size + index].rise(min(rows - index * block_size, block_size))
  }

  cell <= errors
}

// Chooses what to do about a mismatch, with this many positions of the pattern and symbols of the
// stretch to go, so that the rest can still be done with the errors that are left.
pub fn Alignment.repair(self, positions: Size, symbols: Size, errors: Int) -> Repair {
  require positions >= 1, symbols >= 1

  if @is_within(positions - 1, symbols - 1, errors - 1) { return :substitute }
  if @is_within(positions - 1, symbols, errors - 1) { :delete } else { :insert }
}
