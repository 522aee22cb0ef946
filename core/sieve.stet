// Rules out most of a stream quickly, so that the scan only has to visit the rest.
//
// Each step of Myers' method has to wait for the one before. So the sieve cuts the symbols into
// stripes, and moves the pattern's first block along all of them at once, in the lanes of a vector.
// Any hit has to bring that block's last row within the allowance at some point.

import ./block { Deltas, level, rising }
import ./masks { Class, Masks, block_size }

const lanes = 8

// The lanes are only looked at after each group of this many symbols.
const group_size = 16

// With fewer symbols than this, warming up the lanes costs more than they save.
const fewest_symbols = 512

pub data Range { from: Size, to: Size }

// A first block that starts afresh knows nothing of the symbols before it. After this many, all of
// its cells that are within the allowance are exact, since they can't reach back any further.
pub fn warm_up_size(masks: Masks, allowance: Size) -> Size {
  masks.rows_in(0) + min(allowance, masks.rows_in(0))
}

pub fn is_worthwhile(masks: Masks, allowance: Size, symbols: Size) -> Bool {
  symbols >= fewest_symbols and allowance < masks.rows_in(0)
}

// Returns ranges of the symbols, in order and apart. After any symbol that's outside them, the
// first block's last row is over the allowance, whatever came before these symbols.
pub fn suspects(masks: Masks, allowance: Size, classes: [Class]) -> List<Range> {
  require is_worthwhile(masks, allowance, classes.size)

  // The stripes leave out the first one's warm-up, and the few symbols that don't divide evenly.
  head = warm_up_size(masks, allowance).round_up(group_size)
  stripe_size = (classes.size - head) / (lanes * group_size) * group_size
  var groups = suspect_groups(masks, allowance, classes, head, stripe_size)
  groups.sort_by_int(from => from)

  var ranges: List<Range> = [Range { from: 0, to: head }]
  for from in groups {
    add_range(edit ranges, Range { from, to: from + group_size })
  }

  add_range(edit ranges, Range { from: head + lanes * stripe_size, to: classes.size })
  ranges
}

// Adds a range that doesn't end before the last one starts, and joins it to those that it reaches.
pub fn add_range(edit ranges: List<Range>, range: Range) {
  var joined = range
  while ranges.last() is some(last) and last.to >= joined.from {
    joined = Range { from: min(joined.from, last.from), to: max(joined.to, last.to) }
    _ = ranges.pop()
  }

  ranges.push(joined)
}

// Roughly the nanoseconds that scanning takes for each symbol, in chunks of this size. The lanes
// don't help with small ones, or if the first block is nearly always within the allowance.
pub fn cost_of_symbol(allowance: Size, chunk_size: Size) -> Size {
  if chunk_size >= fewest_symbols and allowance < block_size / 2 { 2 } else { 6 }
}

// Returns where each group starts in which the last row comes within the allowance. Each lane warms
// up on the `head` symbols before its stripe.
simd fn suspect_groups(
  masks: Masks,
  allowance: Size,
  classes: [Class],
  head: Size,
  stripe_size: Size,
) -> List<Size> {
  last_row = masks.rows_in(0) - 1
  var plus = [rising.plus; lanes], minus = [rising.minus; lanes], groups = List<Size>()

  // This is the last row's cell, less the allowance and 1. It stays between -64 and 64, and only
  // uses wrapping sums to spare the vectors a test for overflow.
  var excess = [last_row - allowance; lanes]
  for from in 0..head + stripe_size by group_size {
    var signs = [0; lanes]
    for at in from..from + group_size {
      var accepting = [u64(0); lanes]
      for lane in 0..lanes {
        accepting[lane] = masks.word(classes[lane * stripe_size + at], 0)
      }

      for lane in 0..lanes {
        var vertical = Deltas { plus: plus[lane], minus: minus[lane] }
        excess[lane] =
          excess[lane] +% block.advance(edit vertical, accepting[lane], level).at(last_row)
        (plus[lane], minus[lane]) = (vertical.plus, vertical.minus)
        signs[lane] |= excess[lane]
      }
    }

    if from < head { continue }
    for lane in 0..lanes {
      if signs[lane] < 0 { groups.push(lane * stripe_size + from) }
    }
  }

  groups
}
