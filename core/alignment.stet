// Works out where a hit starts, and which edits it takes, from the symbols before its end.
//
// This is Myers' method again, run backward from the end. The cell in row i of column j holds the
// fewest edits that turn the pattern's last i positions into the last j symbols. That's at least
// the difference of i and j, so only a band of blocks along the diagonal is worked out. A cell
// that's over the hit's errors may then be too high, but the rest are exact.

import ./block { Deltas, rising }
import ./masks { Class, Masks, block_size }

pub type Repair = substitute | insert | delete

pub type Alignment {
  pub readonly errors: Size,
  // The number of blocks that each column has in the band.
  band_size: Size,
  // Those blocks, for each column in turn.
  blocks: List<Deltas>,
  tops: List<Top>,
}

// Where a column's band begins: the number of blocks above it, and the cell just above it.
data Top { skipped: Size, cell: Int }

// Finds the shortest stretch at the end of `before` that the pattern fits with this many errors,
// which have to be the fewest that any such stretch takes.
pub fn Alignment.new(masks: Masks, before: [Class], errors: Size) -> Alignment {
  band_size = min(2 * errors / block_size + 2, masks.block_count)
  blocks = List.filled(band_size, rising)
  var alignment = Alignment { errors, band_size, blocks, tops: [Top { skipped: 0, cell: 0 }] }
  for class in reverse before {
    alignment.add_column(masks.backward_of_class(class))
    if alignment.is_within(masks.size, alignment.length(), errors) { return alignment }
  }

  panic("the scan reported an ending that no stretch has")
}

// The length of the stretch.
pub fn Alignment.length(self) -> Size { @tops.size - 1 }

fn Alignment.add_column(edit self, accepting: [u64]) {
  var top = @tops[@length()], from = @blocks.size - @band_size

  // The band moves down once its first block is wholly above the rows that matter.
  first_row = @tops.size - @errors
  if first_row > (top.skipped + 1) * block_size and top.skipped + @band_size < accepting.size {
    top = Top { skipped: top.skipped + 1, cell: top.cell + @blocks[from].rise(block_size) }
    from += 1
  }

  // A block that's new to the band is reached by deletions, and the cell above the band by
  // insertions.
  end = @blocks.size
  var horizontal = rising
  for index in 0..@band_size {
    var vertical = if from + index < end { @blocks[from + index] } else { rising }
    horizontal = block.advance(edit vertical, accepting[top.skipped + index], horizontal)
    @blocks.push(vertical)
  }

  @tops.push(Top { ..top, cell: top.cell + 1 })
}

// Whether the pattern's last `positions` turn into the last `symbols` with at most `errors` edits.
fn Alignment.is_within(self, positions: Size, symbols: Size, errors: Int) -> Bool {
  require errors <= @errors

  if (positions - symbols).abs() > errors { return false }
  top = @tops[symbols]
  rows = positions - top.skipped * block_size
  var cell = top.cell
  for index in 0..rows.ceil_div(block_size) {
    cell += @blocks[symbols * @band_size + index].rise(min(rows - index * block_size, block_size))
  }

  cell <= errors
}

// Chooses what to do about a mismatch, with this many positions of the pattern and symbols of the
// stretch to go, so that the rest can still be done with the errors that are left.
pub fn Alignment.repair(self, positions: Size, symbols: Size, errors: Int) -> Repair {
  require positions >= 1, symbols >= 1

  if @is_within(positions - 1, symbols - 1, errors - 1) { return :substitute }
  if @is_within(positions - 1, symbols, errors - 1) { :delete } else { :insert }
}
