// A second test for a long pattern's seeds, since scanning a whole hit's length takes so long.
//
// The pairs of pieces are grouped again, into sections of four pieces, with any that are left over
// in the last. Any hit has a section with fewer errors than pieces, and that section holds a pair
// and a seed as seeds.stet describes. A section fits in one block, so it's quick to scan for.

part proofs/section

import ./block { Deltas, height, level, rising }
import ./gram { CodeSet }
import ./search { Search, next_cell }

internal const pieces_in_section = 4

internal type Section {
  // Its place in the pattern.
  from: Size,
  to: Size,
  errors: Size,
  // A bit for each position that accepts a code, by the code's low six bits.
  accepting: [u64; 64],
} where 1 <= to - from <= 64

// The sets are those of the positions from `from` on.
internal fn Section.new(from: Size, sets: [CodeSet], errors: Size) -> Section {
  require 1 <= sets.size <= 64, from <= 1 << 48
  claim never panics
  claim result.is_of(from, sets, errors)

  var accepting = [u64(0); 64]
  for position, set in sets {
    invariant accepts_all(accepting, sets[..position])

    low_codes = gram.low_codes(set)
    for code in 0..64 { accepting[code] |= ((low_codes >> code) & 1) << position }
  }

  Section { from, to: from + sets.size, errors, accepting }
}

// Whether the section may lie among the codes, given a seed that would put the pattern's start at
// `origin`. It may, if some of the codes that it could cover aren't there.
internal simd fn Section.may_match(self, codes: [u8], origin: Int) -> Bool {
  proved require origin.abs() <= 1 << 56
  claim never panics
  claim result or @is_absent(codes, origin)

  from = origin + @from - @errors
  around = codes.slice(from, origin + @to + @errors) else return true
  last_row = @to - @from - 1
  var vertical = rising, bottom = last_row + 1, lowest = bottom
  proof first_column(self, codes, from)
  for done, code in around {
    invariant bottom == @cell(codes, from, last_row + 1, from + done)
    invariant every end in from..=from + done { lowest <= @cell(codes, from, last_row + 1, end) }

    spec before = vertical
    horizontal = block.advance(edit vertical, @accepting[code & 63], level)
    proof next_column(self, codes, from, from + done, before, vertical, horizontal)
    bottom += horizontal.at(last_row)
    lowest = min(lowest, bottom)
  }

  lowest <= @errors
}
