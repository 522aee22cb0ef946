// A second test for a long pattern's seeds, since scanning a whole hit's length takes so long.
//
// The pairs of pieces are grouped again, into sections of four pieces, with any that are left over
// in the last. Any hit has a section with fewer errors than pieces, and that section holds a pair
// and a seed as seeds.stet describes. A section fits in one block, so it's quick to scan for.

import ./block { level, rising }
import ./gram { CodeSet }

pub const pieces_in_section = 4

pub type Section {
  // Its place in the pattern.
  from: Size,
  to: Size,
  errors: Size,
  // A bit for each position that accepts a code, by the code's low six bits.
  accepting: [u64; 64],
} where 1 <= to - from <= 64

// The sets are those of the positions from `from` on.
pub fn Section.new(from: Size, sets: [CodeSet], errors: Size) -> Section {
  var accepting = [u64(0); 64]
  for position, set in sets {
    low_codes = gram.low_codes(set)
    for code in 0..64 { accepting[code] |= ((low_codes >> code) & 1) << position }
  }

  Section { from, to: from + sets.size, errors, accepting }
}

// Whether the section may lie among the codes, given a seed that would put the pattern's start at
// `origin`. It may, if some of the codes that it could cover aren't there.
pub simd fn Section.may_match(self, codes: [u8], origin: Int) -> Bool {
  around = codes.slice(origin + @from - @errors, origin + @to + @errors) else return true
  last_row = @to - @from - 1
  var vertical = rising, bottom = last_row + 1, lowest = bottom
  for code in around {
    bottom += block.advance(edit vertical, @accepting[code & 63], level).at(last_row)
    lowest = min(lowest, bottom)
  }

  lowest <= @errors
}
