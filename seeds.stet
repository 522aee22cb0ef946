// Rules out most of a stream of byte-sized codes, 64 at a time, before the scan sees it.
//
// Cut the pattern into one more piece than the errors allowed, and any hit has a piece with no
// error in it. An exact copy of a piece is a seed, and only the stretch around a seed has to be
// scanned. Symbols may share a code, which makes more seeds but loses none.
//
// Common words make many false seeds, so the pieces are also paired off, with three in the last
// group if their number is odd. Any hit has a pair with at most one error, or that three with at
// most two. So a seed only counts if its flank, which is the codes on its partner's side, is that
// close to the pattern's.

part proofs/seed_tables, proofs/seed_search

import masks as bits
import ./gram { CodeSet, Gram, Side, byte_at, has_code }
import ./marker { Coded, Marked, Marker, Tables, are_marked, passes, row_size, table_count }
import ./masks { Masks }
import ./pieces { Cuts, cuts_for, cuts_of, hit_has_seed, part_fits, pieces_fit }
import ./pieces { reached, seed_end, seed_of }
import ./search { Occurrence, Search, longest_stream }
import ./section { Section, pieces_in_section }
import ./sieve { Range, are_apart, covers }

// A piece's codes have to fit in a word, and each piece gets a bit of one.
const longest_piece = 8
const most_pieces = 64

// Scanning for a section takes as long as this many other checks.
const checks_for_section = 16

// `end` is where the piece ends in the pattern.
data Piece { end: Size, flank: Flank }

// The positions next to a piece, nearest first, and the errors that they may take. In the stream
// they lie in the eight codes that begin `offset` after the seed's end.
data Flank { gram: Gram, errors: Size, offset: Int }

internal type Seeds {
  internal readonly pattern_size: Size,
  internal readonly allowance: Size,
  // The codes that each position of the pieces accepts.
  internal readonly sets: ProofOnly<List<CodeSet>>,
  pieces: List<Piece>,
  // This is empty unless there are enough pieces for two.
  sections: List<Section>,
  // The pieces' grams, with the last code in the top byte. The unused ones match nothing.
  wanted: [u64; most_pieces],
  care: [u64; most_pieces],
  marker: Marker,
}
  claim @cuts().are_usable() and @pattern_size <= 1 << 48
  claim @sets.size == @cuts().rows and @pieces.size == @cuts().count
  claim are_pieces(@cuts(), @sets, @pieces, @wanted, @care)
  claim are_sections(@cuts(), @sets, @sections)
  claim are_in_buckets(@cuts(), @sets, @marker.tables, @pieces.size)

// Shorter pieces would be found nearly everywhere.
internal fn is_suited(pattern_size: Size, allowance: Size) -> Bool {
  allowance < most_pieces and pattern_size >= 2 * (allowance + 1)
}

// The number of the pattern's first positions that are cut into pieces.
internal fn span(pattern_size: Size, allowance: Size) -> Size {
  require is_suited(pattern_size, allowance)

  min(pattern_size, (allowance + 1) * longest_piece)
}

// `sets` has the codes that each of those positions accepts.
internal fn Seeds.new(pattern_size: Size, allowance: Size, sets: [CodeSet]) -> Seeds {
  require is_suited(pattern_size, allowance), sets.size == span(pattern_size, allowance)
  proved require pattern_size <= 1 << 48
  claim never panics
  claim terminates
  claim result.pattern_size == pattern_size
    and result.allowance == allowance
    and result.sets == sets

  spec cuts = cuts_of(pattern_size, allowance)
  count = allowance + 1
  var pieces = List<Piece>(), tables: Tables = [[0; row_size]; table_count], end: Size = 0
  var wanted = [u64.max_value(); most_pieces], care = [u64(0); most_pieces]

  // Pieces of the same size are neighbors, so they tend to share a bucket.
  sizes = List.filled_by(count, index => (sets.size + index) / count)
  prove every index, size in sizes { size == cuts.size_of(index) }
  for index, size in sizes {
    invariant pieces.size == index and end == cuts.top(index)
    invariant are_pieces(cuts, sets, pieces, wanted, care)
      and are_in_buckets(cuts, sets, tables, index)

    proof pieces_fit(cuts, index, index + 1)
    proof unfold bucket_of(cuts, index)
    end += size
    own = sets[end - size..end]
    add_to_bucket(edit tables, index * 8 / count, own)

    unused_bits = 8 * (longest_piece - size)
    exact = Gram(own)
    proof gram.last_codes_match(exact, own)
    (wanted[index], care[index]) = (exact.wanted << unused_bits, exact.care << unused_bits)

    flank = flank_of(index, sizes, sets, end, proof_only(cuts))
    pieces.push(Piece { end, flank })
  }

  Seeds {
    pattern_size,
    allowance,
    sets: proof_only(sets),
    pieces,
    sections: sections_of(pieces, sets, proof_only(cuts)),
    wanted,
    care,
    marker: Marker(tables, widest: sizes[count - 1]),
  }
}

fn sections_of(pieces: [Piece], sets: [CodeSet], cuts: ProofOnly<Cuts>) -> List<Section> {
  proved require cuts.are_usable() and sets.size == cuts.rows and pieces.size == cuts.count
  proved require every index, piece in pieces { piece.end == cuts.top(index + 1) }
  claim never panics
  claim terminates
  claim are_sections(cuts, sets, result)

  count = pieces.size / pieces_in_section
  var sections = List<Section>()
  if count < 2 { return sections }
  for index in 0..count {
    invariant sections.size == index
      and every done, section in sections { is_section(cuts, sets, done, section) }

    first = index * pieces_in_section
    last = if index + 1 < count { first + pieces_in_section - 1 } else { pieces.size - 1 }
    from = pieces.get(first - 1)?.end else 0
    proof pieces_fit(cuts, first, last + 1)
    sections.push(Section(from, sets[from..pieces[last].end], errors: last - first))
  }

  sections
}

fn add_to_bucket(edit tables: Tables, bucket: Size, piece: [CodeSet]) {
  require bucket < 8
  claim never panics
  claim keeps_bits(old tables, tables) and is_in_bucket(tables, bucket, piece)

  for back in 0..table_count {
    invariant keeps_bits(old tables, tables) and every done in 0..back {
      every code in 0..row_size {
        if takes(piece, done, code) { has_bit(tables[done][code], bucket) }
      }
    }

    low_codes = piece.get(piece.size - 1 - back).map(gram.low_codes) else u64.max_value()
    for code in 0..row_size {
      invariant keeps_bits(old tables, tables) and every done in 0..=back {
        every other in 0..row_size {
          if (done < back or other < code) and takes(piece, done, other) {
            has_bit(tables[done][other], bucket)
          }
        }
      }

      tables[back][code] |= u8((low_codes >> code) & 1) << bucket
    }
  }
}

// The piece ends at position `end`.
fn flank_of(index: Size, sizes: [Int], sets: [CodeSet], end: Size, cuts: ProofOnly<Cuts>) -> Flank {
  proved require cuts.are_usable() and sets.size == cuts.rows and sizes.size == cuts.count
  proved require index < sizes.size and end == cuts.top(index + 1)
  proved require every at, size in sizes { size == cuts.size_of(at) }
  claim never panics
  claim terminates
  claim result.is_for(cuts, sets, index)

  proof { pieces_fit(cuts, index, min(index + 2, cuts.count)) }

  (before, after) = (sets[..end - sizes[index]], sets[end..])
  backward = -sizes[index] - 8
  if index % 2 == 1 {
    partner = before.last_items(min(sizes[index - 1], 7))
    Flank { gram: Gram(partner.reversed()), errors: 1, offset: backward }
  } else if index + 1 < sizes.size {
    Flank { gram: Gram(after.first_items(min(sizes[index + 1], 7))), errors: 1, offset: 0 }
  } else {
    pair =
      before.last_items(if index == 0 { 0 } else { min(sizes[index - 2] + sizes[index - 1], 6) })
    Flank { gram: Gram(pair.reversed()), errors: 2, offset: backward }
  }
}

// Takes the chunk that begins at position `start`. For each seed that ends in it, this adds the
// range that a hit could cover to `ranges`, which are in order and apart. It returns the number of
// checks that took, or gives up if it's more than `most_checks`.
internal inline fn Seeds.find(
  edit self,
  start: Size,
  chunk: Coded,
  most_checks: Int,
  edit ranges: List<Range>,
  search: ProofOnly<Search>,
  since: ProofOnly<Size>,
) -> Size? {
  spec end = start + chunk.size()
  proved require @are_for(search) and @have_seen(search, since, start) and end == search.stream.size
  proved require every at in 0..chunk.size() {
    stands_for(chunk.code_at(at), search.stream[start + at], search.masks, @sets)
  }

  proved require are_around(ranges, start, end, search.longest_hit()) and most_checks <= 1 << 32
  claim never panics
  claim terminates
  claim @are_for(search) and @sets == old @sets and @have_seen(search, since, end)
  claim are_around(ranges, start, end, search.longest_hit()) and keeps_covered(old ranges, ranges)
  claim if result is some(checks) {
    checks <= 1 << 33 and every hit: Occurrence {
      if hit.is_after(search, start) and since <= hit.start() and start < seed_end(hit) <= end {
        covers(ranges, hit.start(), hit.end)
      }
    }
  }

  @marker.mark(chunk)
  if @marker.marked().is_empty() {
    proof hits_are_covered(self, ranges, search, since, start)
    return 0
  }

  (checks, false_marks) = try @check_marks(start, most_checks, edit ranges)
  proof hits_are_covered(self, ranges, search, since, start)
  @marker.count_false_marks(false_marks)
  checks
}

// Returns the number of checks, and the number of marks at which no piece ends.
simd fn Seeds.check_marks(
  self,
  start: Size,
  most_checks: Int,
  edit ranges: List<Range>,
) -> (Size, Size)? {
  proved require start + @marker.size <= longest_stream and most_checks <= 1 << 32
  proved require every row in @marker.marked() { row.at < @marker.size }
  proved require @fit(ranges, start)
  claim never panics
  claim terminates
  claim @fit(ranges, start) and keeps_covered(old ranges, ranges)
  claim if result is some((checks, false_marks)) {
    false_marks <= checks <= 1 << 33 and @are_checked(ranges, start, @marker.marked())
  }

  codes = @marker.codes()
  var checks: Size = 0, false_marks: Size = 0
  for done, row in @marker.marked() {
    invariant false_marks <= checks <= 1 << 33
      and @are_checked(ranges, start, @marker.marked()[..done])

    spec before_row = ranges
    var marks = row.marks
    while marks != 0 {
      invariant @fit(ranges, start) and keeps_covered(before_row, ranges)
      invariant every place in row.at..row.at + row_size {
        if row.has(place) {
          has_bit(marks, place - row.at) or @is_checked(ranges, start, place)
        }
      }

      decreases marks

      end = row.at + bits.first_set_bit(marks) + 1
      marks = bits.clear_first_set_bit(marks)
      last_codes = codes.le64(row_size + end - 8) else break

      found = @pieces_matching(last_codes)
      false_marks += Int(found == 0)
      checks += 1 + found.count_ones()
      if checks > most_checks { return none }
      checks += checks_for_section * @check_pieces(found, codes, start, end, edit ranges)
    }
  }

  (checks, false_marks)
}

// Adds a range for each of the pieces that end after `end` symbols of the chunk, if what's around
// it may match too. Returns the number of sections that it scanned for.
inline fn Seeds.check_pieces(
  self,
  matching: u64,
  codes: [u8],
  start: Size,
  end: Size,
  edit ranges: List<Range>,
) -> Size {
  proved require start + @marker.size <= longest_stream and @fit(ranges, start)
  proved require codes == @marker.codes() and 1 <= end <= @marker.size
  proved require @are_matching(matching, codes.load_le64(row_size + end - 8))
  claim never panics
  claim terminates
  claim result <= most_pieces and @fit(ranges, start) and keeps_covered(old ranges, ranges)
  claim @is_checked(ranges, start, end - 1)

  var found = matching, sections: Size = 0
  while found != 0 {
    invariant sections <= bits.first_set_bit(found)
    invariant every index in @pieces.size..most_pieces { not has_bit(found, index) }
    invariant every index in 0..@pieces.size {
      has_bit(found, index) or @is_covered(ranges, start, end - 1, index)
    }

    decreases found

    index = bits.first_set_bit(found)
    found = bits.clear_first_set_bit(found)
    sections += Int(@check_piece(index, codes, start, end, edit ranges))
  }

  sections
}

// Returns whether it scanned for the piece's section.
inline fn Seeds.check_piece(
  self,
  index: Size,
  codes: [u8],
  start: Size,
  end: Size,
  edit ranges: List<Range>,
) -> Bool {
  proved require start + @marker.size <= longest_stream and @fit(ranges, start)
  proved require codes == @marker.codes() and 1 <= end <= @marker.size and index < @pieces.size
  claim never panics
  claim terminates
  claim @fit(ranges, start) and keeps_covered(old ranges, ranges)
  claim @is_covered(ranges, start, end - 1, index)

  piece = @pieces[index]
  if not piece.flank.may_match(codes, row_size + end) { return false }

  // Within a range that's to be scanned anyway, this is likely another seed of the same hit.
  is_new = start + end > (ranges.last()?.to else 0)
  needs_section = is_new and not @sections.is_empty()
  if needs_section {
    nearby = @sections[min(index / pieces_in_section, @sections.size - 1)]
    if not nearby.may_match(codes, row_size + end - piece.end) { return true }
  }

  origin = start + end - piece.end
  range = Range { from: max(origin - @allowance, 0), to: origin + @pattern_size + @allowance }
  sieve.add_range(edit ranges, range)
  needs_section
}

// Returns a bit for each piece that ends as these eight codes do.
inline fn Seeds.pieces_matching(self, codes: u64) -> u64 {
  claim never panics
  claim @are_matching(result, codes)

  var found: u64 = 0
  for first in 0..most_pieces by 16 {
    invariant every index in 0..most_pieces {
      has_bit(found, index)
        == (index < min(first, @pieces.size) and codes & @care[index] == @wanted[index])
    }

    if first >= @pieces.size { break }
    matching = bits.bitmask_x16(k => codes & @care[first + k] == @wanted[first + k])
    found |= u64(matching) << first
  }

  found
}

// A flank that hasn't all arrived yet may still match.
inline fn Flank.may_match(self, codes: [u8], end: Size) -> Bool {
  word = codes.le64(end + @offset) else return true
  nearest_first = if @offset < 0 { word.swap_bytes() } else { word }
  if @errors == 1 { @gram.is_within_one(nearest_first) } else { @gram.is_within_two(nearest_first) }
}
