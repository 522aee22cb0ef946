// Rules out most of a stream of byte-sized codes, 64 at a time, before the scan sees it.
//
// Cut the pattern into one more piece than the errors allowed, and any hit has a piece with no
// error in it. An exact copy of a piece is a seed, and only the stretch around a seed has to be
// scanned. Symbols may share a code, which makes more seeds but loses none.
//
// Common words make many false seeds, so the pieces are also paired off, with three in the last
// group if their number is odd. Any hit has a pair with at most one error, or that three with at
// most two. So a seed only counts if its flank, which is the codes on its partner's side, is that
// close to the pattern's.

import masks as bits
import ./gram { CodeSet, Gram }
import ./marker { Coded, Marker, Tables, row_size, table_count }
import ./pieces
import ./section { Section, pieces_in_section }
import ./sieve { Range }

// A piece's codes have to fit in a word, and each piece gets a bit of one.
const longest_piece = 8
const most_pieces = 64

// Scanning for a section takes as long as this many other checks.
const checks_for_section = 16

// `end` is where the piece ends in the pattern.
data Piece { end: Size, flank: Flank }

// The positions next to a piece, nearest first, and the errors that they may take. In the stream
// they lie in the eight codes that begin `offset` after the seed's end.
data Flank { gram: Gram, errors: Size, offset: Int }

pub type Seeds {
  pattern_size: Size,
  allowance: Size,
  pieces: List<Piece>,
  // This is empty unless there are enough pieces for two.
  sections: List<Section>,
  // The pieces' grams, with the last code in the top byte. The unused ones match nothing.
  wanted: [u64; most_pieces],
  care: [u64; most_pieces],
  marker: Marker,
}

// Shorter pieces would be found nearly everywhere.
pub fn is_suited(pattern_size: Size, allowance: Size) -> Bool {
  allowance < most_pieces and pattern_size >= 2 * (allowance + 1)
}

pub fn Seeds.new(pattern_size: Size, allowance: Size, codes_at: fn(Size) -> CodeSet) -> Seeds {
  require is_suited(pattern_size, allowance)

  count = allowance + 1
  sets = List.filled_by(min(pattern_size, count * longest_piece), position => codes_at(position))
  var pieces = List<Piece>(), tables: Tables = [[0; row_size]; table_count], end: Size = 0
  var wanted = [u64.max_value(); most_pieces], care = [u64(0); most_pieces]

  // Pieces of the same size are neighbors, so they tend to share a bucket.
  sizes = List.filled_by(count, index => (sets.size + index) / count)
  for index, size in sizes {
    end += size
    own = sets[end - size..end]
    add_to_bucket(edit tables, index * 8 / count, own)

    unused_bits = 8 * (longest_piece - size)
    exact = Gram(own)
    (wanted[index], care[index]) = (exact.wanted << unused_bits, exact.care << unused_bits)

    flank = flank_of(index, sizes, before: sets[..end - size], after: sets[end..])
    pieces.push(Piece { end, flank })
  }

  Seeds {
    pattern_size,
    allowance,
    pieces,
    sections: sections_of(pieces, sets),
    wanted,
    care,
    marker: Marker(tables, widest: sizes[count - 1]),
  }
}

fn sections_of(pieces: [Piece], sets: [CodeSet]) -> List<Section> {
  count = pieces.size / pieces_in_section
  if count < 2 { return [] }
  List.filled_by(count, index => {
    first = index * pieces_in_section
    last = if index + 1 < count { first + pieces_in_section - 1 } else { pieces.size - 1 }
    from = pieces.get(first - 1)?.end else 0
    Section(from, sets[from..pieces[last].end], errors: last - first)
  })
}

fn add_to_bucket(edit tables: Tables, bucket: Size, piece: [CodeSet]) {
  for back in 0..table_count {
    low_codes = piece.get(piece.size - 1 - back).map(gram.low_codes) else u64.max_value()
    for code in 0..row_size { tables[back][code] |= u8((low_codes >> code) & 1) << bucket }
  }
}

fn flank_of(index: Size, sizes: [Int], before: [CodeSet], after: [CodeSet]) -> Flank {
  backward = -sizes[index] - 8
  if index % 2 == 1 {
    partner = before.last_items(min(sizes[index - 1], 7))
    Flank { gram: Gram(partner.reversed()), errors: 1, offset: backward }
  } else if index + 1 < sizes.size {
    Flank { gram: Gram(after.first_items(min(sizes[index + 1], 7))), errors: 1, offset: 0 }
  } else {
    pair = before.last_items(min(sizes[..index].last_items(2).sum(), 6))
    Flank { gram: Gram(pair.reversed()), errors: 2, offset: backward }
  }
}

// Takes the chunk that begins at position `start`. For each seed that ends in it, this adds the
// range that a hit could cover to `ranges`, which are in order and apart. It returns the number of
// checks that took, or gives up if it's more than `most_checks`.
pub inline fn Seeds.find(
  edit self,
  start: Size,
  chunk: Coded,
  most_checks: Int,
  edit ranges: List<Range>,
) -> Size? {
  @marker.mark(chunk)
  if @marker.marked().is_empty() { 0 } else { @check_marks(start, most_checks, edit ranges) }
}

simd fn Seeds.check_marks(
  edit self,
  start: Size,
  most_checks: Int,
  edit ranges: List<Range>,
) -> Size? {
  codes = @marker.codes()
  var checks: Size = 0, false_marks: Size = 0
  for row in @marker.marked() {
    var marks = row.marks
    while marks != 0 {
      end = row.at + bits.first_set_bit(marks) + 1
      marks = bits.clear_first_set_bit(marks)
      last_codes = codes.le64(row_size + end - 8) else break

      var found = @pieces_matching(last_codes)
      false_marks += Int(found == 0)
      checks += 1 + found.count_ones()
      if checks > most_checks { return none }
      while found != 0 {
        index = bits.first_set_bit(found)
        found = bits.clear_first_set_bit(found)
        piece = @pieces[index]
        if not piece.flank.may_match(codes, row_size + end) { continue }

        // Within a range that's to be scanned anyway, this is likely another seed of the same hit.
        is_new = start + end > (ranges.last()?.to else 0)
        if is_new and not @sections.is_empty() {
          checks += checks_for_section
          nearby = @sections[min(index / pieces_in_section, @sections.size - 1)]
          if not nearby.may_match(codes, row_size + end - piece.end) { continue }
        }

        origin = start + end - piece.end
        range = Range { from: max(origin - @allowance, 0), to: origin + @pattern_size + @allowance }
        sieve.add_range(edit ranges, range)
      }
    }
  }

  @marker.count_false_marks(false_marks)
  checks
}

// Returns a bit for each piece that ends as these eight codes do.
inline fn Seeds.pieces_matching(self, codes: u64) -> u64 {
  var found: u64 = 0
  for first in 0..most_pieces by 16 {
    if first >= @pieces.size { break }
    found |= u64(bits.bitmask_x16(k => codes & @care[first + k] == @wanted[first + k])) << first
  }

  found
}

// A flank that hasn't all arrived yet may still match.
inline fn Flank.may_match(self, codes: [u8], seed_end: Size) -> Bool {
  word = codes.le64(seed_end + @offset) else return true
  nearest_first = if @offset < 0 { word.swap_bytes() } else { word }
  if @errors == 1 { @gram.is_within_one(nearest_first) } else { @gram.is_within_two(nearest_first) }
}
