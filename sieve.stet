// Rules out most of a stream quickly, so that the scan only has to visit the rest.
//
// Each step of Myers' method has to wait for the one before. So the sieve cuts the symbols into
// stripes, and moves the pattern's first block along all of them at once, in the lanes of a vector.
// Any hit has to bring that block's last row within the allowance at some point.

part proofs/sieve

import ./block { Deltas, agrees_at, first_agrees, level, rising }
import ./masks { Class, Masks, block_size }
import ./search { Search, later_origin }

const lanes = 8

// The lanes are only looked at after each group of this many symbols.
const group_size = 16

// With fewer symbols than this, warming up the lanes costs more than they save.
const fewest_symbols = 512

internal data Range { from: Size, to: Size }

// A first block that starts afresh knows nothing of the symbols before it. After this many, all of
// its cells that are within the allowance are exact, since they can't reach back any further.
internal fn warm_up_size(masks: Masks, allowance: Size) -> Size {
  masks.rows_in(0) + min(allowance, masks.rows_in(0))
}

internal fn is_worthwhile(masks: Masks, allowance: Size, symbols: Size) -> Bool {
  symbols >= fewest_symbols and allowance < masks.rows_in(0)
}

// Returns ranges of the symbols, in order and apart. After any symbol that's outside them, the
// first block's last row is over the allowance, whatever came before these symbols.
internal fn suspects(
  masks: Masks,
  allowance: Size,
  classes: [Class],
  place: ProofOnly<Place>,
) -> List<Range> {
  require is_worthwhile(masks, allowance, classes.size)
  proved require place.holds(masks, allowance, classes)
  claim never panics
  claim terminates
  claim are_apart(result) and every range in result { range.to <= classes.size }
  claim every at in 0..classes.size { covers(result, at, at + 1) or place.is_quiet(at) }

  // The stripes leave out the first one's warm-up, and the few symbols that don't divide evenly.
  head = warm_up_size(masks, allowance).round_up(group_size)
  stripe_size = (classes.size - head) / (lanes * group_size) * group_size
  var groups = suspect_groups(masks, allowance, classes, head, stripe_size, place)
  groups.sort_by_int(from => from)

  var ranges: List<Range> = [Range { from: 0, to: head }]
  for done, from in groups {
    invariant every at in 0..head + lanes * stripe_size {
      covers(ranges, at, at + 1) or place.is_quiet(at) or groups[done..].has(at - at % group_size)
    }

    add_range(edit ranges, Range { from, to: from + group_size })
  }

  add_range(edit ranges, Range { from: head + lanes * stripe_size, to: classes.size })
  ranges
}

// Adds a range, and joins it to those that reach its start.
internal fn add_range(edit ranges: List<Range>, range: Range) {
  proved require are_apart(ranges) and range.from <= range.to
  claim never panics
  claim terminates
  claim are_apart(ranges) and covers(ranges, range.from, range.to)
  claim every from: Size {
    every to: Size {
      if covers(old ranges, from, to) { covers(ranges, from, to) }
    }
  }

  // No range reaches further than those that it was made from.
  claim every new in ranges {
    (new.from == range.from or any known in old ranges { known.from == new.from })
      and (new.to == range.to or any known in old ranges { known.to == new.to })
  }

  var joined = range
  while ranges.last() is some(last) and last.to >= joined.from {
    joined = Range { from: min(joined.from, last.from), to: max(joined.to, last.to) }
    _ = ranges.pop()
  }

  ranges.push(joined)
}

// Roughly the nanoseconds that scanning takes for each symbol, in chunks of this size. The lanes
// don't help with small ones, or if the first block is nearly always within the allowance.
internal fn cost_of_symbol(allowance: Size, chunk_size: Size) -> Size {
  if chunk_size >= fewest_symbols and allowance < block_size / 2 { 2 } else { 6 }
}

// Returns where each group starts in which the last row comes within the allowance. Each lane warms
// up on the `head` symbols before its stripe.
simd fn suspect_groups(
  masks: Masks,
  allowance: Size,
  classes: [Class],
  head: Size,
  stripe_size: Size,
  place: ProofOnly<Place>,
) -> List<Size> {
  spec rows = min(masks.size, block_size)
  proved require place.holds(masks, allowance, classes) and allowance < rows
  proved require head >= rows + allowance and head + lanes * stripe_size <= classes.size
  proved require head % group_size == 0 and stripe_size % group_size == 0
  claim never panics
  claim terminates
  claim every from in result { from + group_size <= classes.size }
  claim every at in head..head + lanes * stripe_size {
    place.is_quiet(at) or result.has(at - at % group_size)
  }

  last_row = masks.rows_in(0) - 1
  var plus = [rising.plus; lanes], minus = [rising.minus; lanes], groups = List<Size>()

  // This is the last row's cell, less the allowance and 1. It stays between -64 and 64, and only
  // uses wrapping sums to spare the vectors a test for overflow.
  var excess = [last_row - allowance; lanes]
  prove every lane in 0..lanes {
    place.is_lane(stripe(lane, stripe_size), 0, plus[lane], minus[lane], excess[lane])
  } by {
    lane_starts(place, stripe(lane, stripe_size))
  }

  for from in 0..head + stripe_size by group_size {
    invariant every lane in 0..lanes {
      place.is_lane(stripe(lane, stripe_size), from, plus[lane], minus[lane], excess[lane])
    }

    invariant every group in groups { group + group_size <= classes.size }
    invariant every lane in 0..lanes {
      place.is_sieved(groups, stripe(lane, stripe_size), head, from)
    }

    var signs = [0; lanes]
    for at in from..from + group_size {
      invariant every lane in 0..lanes {
        place.is_lane(stripe(lane, stripe_size), at, plus[lane], minus[lane], excess[lane])
      }

      invariant every lane in 0..lanes {
        from < head or signs[lane] < 0 or place.are_quiet(stripe(lane, stripe_size), from, at)
      }

      var accepting = [u64(0); lanes]
      for lane in 0..lanes {
        invariant every done in 0..lane {
          masks.is_word(accepting[done], classes[stripe(done, stripe_size) + at], 0)
        }

        accepting[lane] = masks.word(classes[lane * stripe_size + at], 0)
      }

      for lane in 0..lanes {
        invariant every other in 0..lanes {
          place.is_lane(
            stripe(other, stripe_size),
            at + Int(other < lane),
            plus[other],
            minus[other],
            excess[other],
          )
        }

        invariant every other in 0..lanes {
          from < head
            or signs[other] < 0
            or place.are_quiet(stripe(other, stripe_size), from, at + Int(other < lane))
        }

        var vertical = Deltas { plus: plus[lane], minus: minus[lane] }
        spec before = vertical
        horizontal = block.advance(edit vertical, accepting[lane], level)
        proof lane_moves(
          place,
          stripe(lane, stripe_size),
          at,
          before,
          vertical,
          accepting[lane],
          horizontal,
          excess[lane],
        )
        excess[lane] = excess[lane] +% horizontal.at(last_row)
        (plus[lane], minus[lane]) = (vertical.plus, vertical.minus)
        signs[lane] |= excess[lane]
      }
    }

    if from < head { continue }
    for lane in 0..lanes {
      invariant every group in groups { group + group_size <= classes.size }
      invariant every other in 0..lanes {
        place.is_sieved(
          groups,
          stripe(other, stripe_size),
          head,
          if other < lane { from + group_size } else { from },
        )
      }

      if signs[lane] < 0 { groups.push(lane * stripe_size + from) }
    }
  }

  prove every lane in 0..lanes {
    place.is_sieved(groups, stripe(lane, stripe_size), head, head + stripe_size)
  }

  proof stripes_fill(place, groups, head, stripe_size)
  groups
}
