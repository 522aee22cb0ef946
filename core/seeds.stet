// Rules out most of a stream of byte-sized codes, 64 at a time, before the scan sees it.
//
// Cut the pattern into one more piece than the errors allowed, and any hit has a piece with no
// error in it. An exact copy of a piece is a seed, and only the stretch around a seed has to be
// scanned. Symbols may share a code, which makes more seeds but loses none.
//
// Common words make many false seeds, so the pieces are also paired off, with three in the last
// group if their number is odd. Any hit has a pair with at most one error, or that three with at
// most two. So a seed only counts if its flank, which is the codes on its partner's side, is that
// close to the pattern's.

import masks as bits
import ./sieve { Range }

// A piece's codes have to fit in a word, and each piece gets a bit of one.
const longest_piece = 8
const most_pieces = 64

// A seed and its flank may begin in the chunk before, so this many of that one's codes are kept.
const history_size = 16

// The codes are searched in rows of this many, and are told apart there by their low six bits.
const row_size = 64

// Each code that a position accepts, as a set of 256 bits.
pub type CodeSet = [u64; 4]

// Up to eight codes in a word, of which only the bits in `care` have to match. A position that
// accepts several codes cares about the bits on which they agree.
data Gram { wanted: u64 = 0, care: u64 = 0 }

// A hit with this piece as a seed starts at most `lead` symbols before the seed's end, and ends at
// most `trail` symbols after it.
data Piece { lead: Size, trail: Size, flank: Flank }

// The positions next to a piece, nearest first, and the errors that they may take. In the stream
// they lie in the eight codes that begin `offset` after the seed's end.
data Flank { gram: Gram, errors: Size, offset: Int }

// A row of codes, and a bit for each one at which a seed may end.
data Marked { at: Size, marks: u64 }

pub type Seeds {
  pieces: List<Piece>,
  // The pieces' grams, with the last code in the top byte. The unused ones match nothing.
  wanted: [u64; most_pieces],
  care: [u64; most_pieces],
  // The pieces are shared among eight buckets. `buckets[back][code]` has a bit for each bucket with
  // a piece that accepts the code, that many places before its end.
  buckets: [[u8; row_size]; longest_piece],
  // The history, then the chunk's codes, and then room to read a whole row past them.
  codes: List<u8>,
  marked: List<Marked> = [],
}

// Shorter pieces would be found nearly everywhere.
pub fn is_suited(pattern_size: Size, allowance: Size) -> Bool {
  allowance < most_pieces and pattern_size >= 2 * (allowance + 1)
}

pub fn Seeds.new(pattern_size: Size, allowance: Size, codes_at: fn(Size) -> CodeSet) -> Seeds {
  require is_suited(pattern_size, allowance)

  var seeds = Seeds {
    pieces: [],
    wanted: [u64.max_value(); most_pieces],
    care: [0; most_pieces],
    buckets: [[0; row_size]; longest_piece],
    codes: List.filled(history_size, u8(0)),
  }

  count = allowance + 1
  covered = min(pattern_size, count * longest_piece)
  sets = List.filled_by(covered, position => codes_at(position))
  var end: Size = 0
  for index in 0..count {
    // Pieces of the same size are neighbors, so they tend to share a bucket.
    size = (covered + index) / count
    end += size
    seeds.add_gram(index, sets[end - size..end], bucket: u8(1) << (index * 8 / count))

    // A flank leaves room in its word for the insertions that it may take.
    flank = if index % 2 == 1 {
      partner = sets[..end - size].last_items(min((covered + index - 1) / count, 7))
      Flank { gram: gram_of(partner.reversed()), errors: 1, offset: -size - 8 }
    } else if index + 1 < count {
      partner = sets[end..].first_items(min((covered + index + 1) / count, 7))
      Flank { gram: gram_of(partner), errors: 1, offset: 0 }
    } else {
      pair = sets[..end - size].last_items(min(2 * (covered / count), 6))
      Flank { gram: gram_of(pair.reversed()), errors: 2, offset: -size - 8 }
    }

    seeds.pieces.push(Piece { lead: end + allowance, trail: pattern_size - end + allowance, flank })
  }

  seeds
}

fn Seeds.add_gram(edit self, index: Size, sets: [CodeSet], bucket: u8) {
  gram = gram_of(sets)
  unused_bits = 8 * (longest_piece - sets.size)
  @wanted[index] = gram.wanted << unused_bits
  @care[index] = gram.care << unused_bits
  for back in 0..longest_piece {
    accepted = if back < sets.size {
      low_codes(sets[sets.size - 1 - back])
    } else {
      u64.max_value()
    }

    for code in 0..row_size { @buckets[back][code] |= bucket * u8((accepted >> code) & 1) }
  }
}

fn low_codes(set: CodeSet) -> u64 { set[0] | set[1] | set[2] | set[3] }

// The first position goes in the lowest byte.
fn gram_of(sets: [CodeSet]) -> Gram {
  var gram = Gram {}
  for position, set in sets {
    var in_all = u64(255), in_any = u64(0)
    for word_index, word in set {
      var rest = word
      while rest != 0 {
        code = u64(64 * word_index + bits.first_set_bit(rest))
        (in_all, in_any) = (in_all & code, in_any | code)
        rest = bits.clear_first_set_bit(rest)
      }
    }

    gram.wanted |= in_all << (8 * position)
    gram.care |= (255 ^ in_all ^ in_any) << (8 * position)
  }

  gram
}

// Takes the `size` symbols from position `start` on, whose codes `encode` writes. For each seed
// that ends among them, it adds the range that a hit could cover to `ranges`, which are in order
// and apart. It gives up and returns none if there are more than `most_checks` places to check, and
// otherwise returns their number.
pub inline fn Seeds.find(
  edit self,
  start: Size,
  size: Size,
  encode: fn(edit [u8]),
  most_checks: Int,
  edit ranges: List<Range>,
) -> Size? {
  room = history_size + size + row_size
  if @codes.size < room {
    @codes.grow_to(room, 0)
    @marked.grow_to(size / row_size + 1, Marked { at: 0, marks: 0 })
  }

  encode(edit @codes[history_size..history_size + size])
  checks = @search(start, size, most_checks, edit ranges)
  @codes.copy16(size, 0)
  checks
}

simd fn Seeds.search(
  edit self,
  start: Size,
  size: Size,
  most_checks: Int,
  edit ranges: List<Range>,
) -> Size? {
  marked_count = mark(@buckets, @codes, size, edit @marked)
  var checks: Size = 0
  for row in @marked[..marked_count] {
    var marks = row.marks
    while marks != 0 {
      end = row.at + bits.first_set_bit(marks) + 1
      marks = bits.clear_first_set_bit(marks)
      if end > size { break }

      var found = @pieces_matching(@codes.load_le64(history_size + end - 8))
      checks += 1 + found.count_ones()
      if checks > most_checks { return none }
      while found != 0 {
        piece = @pieces[bits.first_set_bit(found)]
        found = bits.clear_first_set_bit(found)
        if not piece.flank.may_match(@codes[..history_size + size], history_size + end) { continue }
        from = max(start + end - piece.lead, 0)
        sieve.add_range(edit ranges, Range { from, to: start + end + piece.trail })
      }
    }
  }

  checks
}

// Lists the rows in which some bucket matches, and returns their number. Which rows those are is
// hard to predict, so it doesn't branch on that.
inline fn mark(
  buckets: [[u8; row_size]; longest_piece],
  codes: [u8],
  size: Size,
  edit marked: [Marked],
) -> Size {
  require history_size + size + row_size <= codes.size

  tables = buckets
  var count: Size = 0
  for at in 0..size by row_size {
    var row = [u8(255); row_size]
    for back in 0..longest_piece {
      for k in 0..row_size {
        row[k] &= tables[back][codes[history_size + at + k - back] & 63]
      }
    }

    marks = bits.bitmask_x64(k => row[k] != 0)
    marked[count] = Marked { at, marks }
    count += Int(marks != 0)
  }

  count
}

// Returns a bit for each piece that ends as these eight codes do.
inline fn Seeds.pieces_matching(self, codes: u64) -> u64 {
  var found: u64 = 0
  for first in 0..most_pieces by 16 {
    if first >= @pieces.size { break }
    found |= u64(bits.bitmask_x16(k => codes & @care[first + k] == @wanted[first + k])) << first
  }

  found
}

// A flank that hasn't all arrived yet may still match.
inline fn Flank.may_match(self, codes: [u8], seed_end: Size) -> Bool {
  word = codes.le64(seed_end + @offset) else return true
  nearest_first = if @offset < 0 { word.swap_bytes() } else { word }
  if @errors == 1 {
    is_within_one(nearest_first, @gram)
  } else {
    can_mend(nearest_first, @gram, is_within_one)
  }
}

inline fn is_within_one(codes: u64, gram: Gram) -> Bool {
  can_mend(codes, gram, (rest, wanted) => wanted.mismatches(rest) == 0)
}

// Passes over the codes that match the gram, and tries a substitution, an insertion and a deletion
// at the first that doesn't.
inline fn can_mend(codes: u64, gram: Gram, rest_fits: fn(u64, Gram) -> Bool) -> Bool {
  matched = gram.mismatches(codes).trailing_zeros() & 56
  (found, wanted) = (codes >> matched, gram.without(matched))
  rest_fits(found >> 8, wanted.without(8))
    | rest_fits(found >> 8, wanted)
    | rest_fits(found, wanted.without(8))
}

inline fn Gram.mismatches(self, codes: u64) -> u64 { (codes ^ @wanted) & @care }

inline fn Gram.without(self, first_bits: Size) -> Gram {
  Gram { wanted: @wanted >> first_bits, care: @care >> first_bits }
}
