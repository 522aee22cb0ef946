// Compares up to eight positions of the pattern with a word of codes, all at once.

part proofs/gram

import masks as bits
import ./search { Search, earlier_is_no_worse, peel_front, shorter_is_no_worse }

// Each code that a position accepts, as a set of 256 bits.
internal type CodeSet = [u64; 4]

internal fn add_code(edit set: CodeSet, code: u8) {
  claim every other: u8 {
    has_code(set, other) == (has_code(old set, other) or other == code)
  }

  set[code / 64] |= u64(1) << (code % 64)
}

// Returns a bit for the low six bits of each code in the set.
internal fn low_codes(set: CodeSet) -> u64 { set[0] | set[1] | set[2] | set[3] }

// A byte for each position, of which only the bits in `care` have to match. A position that accepts
// several codes cares about the bits on which they agree, so it may seem to accept a few more.
internal data Gram { wanted: u64 = 0, care: u64 = 0 }

// The first position goes in the lowest byte.
internal fn Gram.new(sets: [CodeSet]) -> Gram {
  require sets.size <= 8
  claim never panics
  claim terminates
  claim result.is_of(sets)

  var gram = Gram {}
  for position, set in sets {
    invariant gram.is_of(sets[..position])

    var in_all = u64(255), in_any = u64(0)
    for word_index, word in set {
      invariant in_all <= 255 and in_any <= 255
      invariant every code: u8 {
        if code / 64 < word_index and has_code(set, code) { is_between(in_all, code, in_any) }
      }

      var rest = word
      while rest != 0 {
        invariant in_all <= 255 and in_any <= 255
        invariant every code: u8 {
          if code / 64 <= word_index and has_code(set, code) {
            is_between(in_all, code, in_any)
              or (code / 64 == word_index and has_bit(rest, code % 64))
          }
        }

        decreases rest

        code = u64(64 * word_index + bits.first_set_bit(rest))
        proof one_more_code(in_all, in_any, code)
        (in_all, in_any) = (in_all & code, in_any | code)
        rest = bits.clear_first_set_bit(rest)
      }

      proof zero_has_no_bits()
    }

    proof one_more_position(gram, position, in_all, in_any)
    gram.wanted |= in_all << (8 * position)
    gram.care |= (255 ^ in_all ^ in_any) << (8 * position)
  }

  gram
}

// Whether the codes begin with the gram, give or take an error. It can have seven positions, which
// leaves room for an insertion.
internal inline fn Gram.is_within_one(self, codes: u64) -> Bool {
  @can_mend(codes, (rest, found) => rest.mismatches(found) == 0)
}

// The same for two errors, and six positions.
internal inline fn Gram.is_within_two(self, codes: u64) -> Bool {
  @can_mend(codes, (rest, found) => rest.is_within_one(found))
}

// Passes over the codes that match, and tries a substitution, an insertion and a deletion at the
// first that doesn't.
inline fn Gram.can_mend(self, codes: u64, rest_fits: fn(Gram, u64) -> Bool) -> Bool {
  matched = @mismatches(codes).trailing_zeros() & 56
  (rest, found) = (@without(matched), codes >> matched)
  rest_fits(rest.without(8), found >> 8)
    | rest_fits(rest, found >> 8)
    | rest_fits(rest.without(8), found)
}

inline fn Gram.mismatches(self, codes: u64) -> u64 { (codes ^ @wanted) & @care }

inline fn Gram.without(self, first_bits: Size) -> Gram {
  Gram { wanted: @wanted >> first_bits, care: @care >> first_bits }
}
