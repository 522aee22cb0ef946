// Why each hit's seed passes all of the tests, and so gets a range.

part of seeds

// Each position of the pieces that accepts the class has the code in its set.
internal spec fn stands_for(code: u8, class: Int, masks: Masks, sets: [CodeSet]) -> Bool {
  opaque

  every row in 0..sets.size {
    if masks.has(row, class) { has_code(sets[row], code) }
  }
}

// The codes stand for the stream's symbols up to `end`, apart from any before `since`.
internal spec fn are_codes_of(
  codes: [u8],
  search: Search,
  sets: [CodeSet],
  since: Int,
  end: Int,
) -> Bool {
  spec base = end - codes.size
  0 <= since and end <= search.stream.size and every at, code in codes {
    if base + at >= since {
      stands_for(code, search.stream[base + at], search.masks, sets)
    }
  }
}

// The marker has been given the stream from `since` up to `end`.
internal spec fn Seeds.have_seen(self, search: Search, since: Int, end: Int) -> Bool {
  are_codes_of(@marker.codes(), search, @sets, since, end)
}

internal spec fn Seeds.are_for(self, search: Search) -> Bool {
  @pattern_size == search.masks.size and @allowance == search.allowance
}

// The ranges for a chunk are in order, and reach no further from it than a hit could.
internal spec fn are_around(ranges: [Range], start: Int, end: Int, longest_hit: Int) -> Bool {
  are_apart(ranges) and every range in ranges {
    start - longest_hit <= range.from <= end and start < range.to <= end + longest_hit
  }
}

spec fn Seeds.fit(self, ranges: [Range], start: Int) -> Bool {
  are_around(ranges, start, start + @marker.size, @pattern_size + @allowance)
}

internal spec fn keeps_covered(before: [Range], after: [Range]) -> Bool {
  every from: Size {
    every to: Size {
      if covers(before, from, to) { covers(after, from, to) }
    }
  }
}

// A piece passes all of the tests at a place in the chunk.
spec fn Seeds.is_seed(self, place: Int, index: Int) -> Bool {
  opaque

  (codes, end) = (@marker.codes(), row_size + place + 1)
  0 <= place < @marker.size
    and 0 <= index < @pieces.size
    and codes.load_le64(end - 8) & @care[index] == @wanted[index]
    and @pieces[index].flank.may_match(codes, end)
    and (@sections.is_empty() or not @section_of(index).is_absent(codes, end - @pieces[index].end))
}

spec fn Seeds.section_of(self, index: Int) -> Section {
  require index >= 0, @sections.size > 0

  @sections[min(index / pieces_in_section, @sections.size - 1)]
}

// If it does, the ranges cover all that its hit could.
spec fn Seeds.is_covered(self, ranges: [Range], start: Int, place: Int, index: Int) -> Bool {
  require 0 <= index < @pieces.size

  origin = start + place + 1 - @pieces[index].end
  (from, to) = (max(origin - @allowance, 0), origin + @pattern_size + @allowance)
  not @is_seed(place, index) or (0 <= from <= to <= 1 << 56 and covers(ranges, from, to))
}

spec fn Seeds.is_checked(self, ranges: [Range], start: Int, place: Int) -> Bool {
  every index in 0..@pieces.size { @is_covered(ranges, start, place, index) }
}

spec fn Seeds.are_checked(self, ranges: [Range], start: Int, rows: [Marked]) -> Bool {
  every row in rows {
    every place in row.at..row.at + row_size {
      if row.has(place) { @is_checked(ranges, start, place) }
    }
  }
}

spec fn Seeds.are_matching(self, found: u64, codes: u64) -> Bool {
  every index in 0..most_pieces {
    has_bit(found, index) == (index < @pieces.size and codes & @care[index] == @wanted[index])
  }
}

// The marker has the codes of a hit whose seed ends in its chunk, which begins at `start`.
spec fn Seeds.can_see(self, hit: Occurrence, start: Int) -> Bool {
  @are_for(hit.search)
    and hit.search.ends_at(hit.end)
    and start < seed_end(hit) <= start + @marker.size
    and every at, code in @marker.codes() {
      every row in 0..@sets.size {
        if start - row_size + at >= hit.start() and hit.search.matches(row, start - row_size + at) {
          has_code(@sets[row], code)
        }
      }
    }
}

// The seed's own codes are in its piece's sets.
proof fn seed_matches(seeds: Seeds, hit: Occurrence, start: Int) {
  spec cuts = seeds.cuts()
  spec index = seed_of(hit)
  spec own = sets_of(cuts, seeds.sets, index, index + 1)
  spec end = row_size + seed_end(hit) - start

  require seeds.can_see(hit, start)

  claim 0 <= index < cuts.count and own.size == cuts.size_of(index)
  claim reached(hit, cuts.top(index)) == seed_end(hit) - own.size
  claim every at, set in own { has_code(set, seeds.marker.codes()[end - own.size + at]) }

  hit_has_seed(hit)
  pieces_fit(seeds.cuts(), seed_of(hit), seed_of(hit) + 1)
  (top, bottom) = (seeds.cuts().top(seed_of(hit)), seeds.cuts().top(seed_of(hit) + 1))
  part_fits(hit, top, bottom)
  pieces.exact_matches(hit.search, top, reached(hit, top), bottom, seed_end(hit))
}

proof fn seed_is_marked(seeds: Seeds, hit: Occurrence, start: Int) {
  spec codes = seeds.marker.codes()
  spec index = seed_of(hit)
  spec place = seed_end(hit) - start - 1

  require seeds.can_see(hit, start), 0 <= index < seeds.pieces.size

  claim passes(seeds.marker.tables, codes, place, bucket_of(seeds.cuts(), index))
  claim codes.load_le64(row_size + place - 7) & seeds.care[index] == seeds.wanted[index]

  seed_matches(seeds, hit, start)
  own = sets_of(seeds.cuts(), seeds.sets, index, index + 1)
  prove every back in 0..table_count { takes(own, back, codes[row_size + place - back] % 64) } by {
    if back < own.size {
      gram.low_code_is_set(own[own.size - 1 - back], codes[row_size + place - back])
    }
  }

  gram.bytes_of_word(codes, row_size + place - 7)
  prove gram.ends_with(codes.load_le64(row_size + place - 7), own)
}

// The rows of a seed's flank, and the part of the hit that they're edited into.
spec fn flank_side(hit: Occurrence) -> Side {
  (cuts, index) = (cuts_for(hit), seed_of(hit))
  (rows, is_backward) = (flank_rows(cuts, index), not looks_ahead(cuts, index))
  row = if is_backward { cuts.top(index) } else { cuts.top(index + 1) }
  at = reached(hit, row)
  size = if is_backward { at - reached(hit, row - rows) } else { reached(hit, row + rows) - at }
  Side { search: hit.search, row, at, rows, size, is_backward }
}

proof fn flank_is_near(hit: Occurrence) {
  spec cuts = cuts_for(hit)
  spec index = seed_of(hit)
  spec side = flank_side(hit)

  require pieces.is_seeded(hit)

  claim side.errors_from(0, 0) <= flank_errors(cuts, index)
    and 0 <= side.size <= 8
    and side.rows >= 0
  claim if side.is_backward {
    side.rows <= side.row <= cuts.rows and side.at - side.size >= hit.start()
  } else {
    0 <= side.row <= cuts.rows - side.rows and side.at >= hit.start()
  }

  hit_has_seed(hit)
  pieces_fit(cuts, index, index + 1)
  part_fits(hit, cuts.top(index), cuts.top(index + 1))
  if side.is_backward {
    first = max(index - flank_errors(cuts, index), 0)
    part_fits(hit, cuts.top(first), side.row - side.rows)
    part_fits(hit, side.row - side.rows, side.row)
  } else {
    pieces_fit(cuts, index + 1, index + 2)
    part_fits(hit, side.row, side.row + side.rows)
  }
}

proof fn side_is_coded(
  seeds: Seeds,
  hit: Occurrence,
  start: Int,
  side: Side,
  sets: [CodeSet],
  word: u64,
) {
  spec codes = seeds.marker.codes()

  require seeds.can_see(hit, start), identical(side.search, hit.search)
  require sets.size == side.rows, 0 <= side.size <= 8
  require every row in 0..side.rows { seeds.sets.get(side.pattern_row(row)) == sets[row] }
  require every column in 0..side.size {
    at = side.position(column)
    at >= hit.start() and codes.get(at - start + row_size) == byte_at(word, column)
  }

  claim side.is_coded(sets, word)
}

proof fn flank_matches(seeds: Seeds, hit: Occurrence, start: Int) {
  spec codes = seeds.marker.codes()
  spec cuts = seeds.cuts()
  spec index = seed_of(hit)
  spec flank = seeds.pieces[index].flank
  spec end = row_size + seed_end(hit) - start

  require seeds.can_see(hit, start), 0 <= index < seeds.pieces.size

  claim flank.may_match(codes, end)

  unfold is_piece(
    cuts,
    seeds.sets,
    index,
    seeds.pieces[index],
    seeds.wanted[index],
    seeds.care[index],
  )
  if end + flank.offset + 8 > codes.size { return }
  hit_has_seed(hit)
  seed_matches(seeds, hit, start)
  flank_is_near(hit)
  (side, sets) = (flank_side(hit), flank_sets(cuts, seeds.sets, index))
  word = codes.load_le64(end + flank.offset)
  gram.bytes_of_word(codes, end + flank.offset)
  gram.bytes_of_swapped(word)
  nearest_first = if side.is_backward { word.swap_bytes() } else { word }
  prove every column in 0..8 {
    byte_at(nearest_first, column) == codes[side.position(column) - start + row_size]
  }

  prove every row in 0..side.rows { sets[row] == seeds.sets[side.pattern_row(row)] }
  side_is_coded(seeds, hit, start, side, sets, nearest_first)
  gram.side_is_within(flank.gram, sets, nearest_first, side, flank.errors)
}

proof fn section_matches(seeds: Seeds, hit: Occurrence, start: Int) {
  spec codes = seeds.marker.codes()
  spec cuts = seeds.cuts()
  spec index = seed_of(hit)
  spec base = start - row_size
  spec origin = seed_end(hit) - base - cuts.top(index + 1)

  require seeds.can_see(hit, start), 0 <= index < seeds.pieces.size, seeds.sections.size > 0

  claim not seeds.section_of(index).is_absent(codes, origin)

  hit_has_seed(hit)
  (first, past) = (4 * cuts.section_of(index), cuts.past(cuts.section_of(index)))
  (top, bottom) = (cuts.top(first), cuts.top(past))
  pieces_fit(cuts, first, index + 1)
  pieces_fit(cuts, index + 1, past)
  part_fits(hit, top, cuts.top(index + 1))
  part_fits(hit, cuts.top(index + 1), bottom)
  part_fits(hit, top, bottom)
  (from, to) = (reached(hit, top) - base, reached(hit, bottom) - base)
  sets = sets_of(cuts, seeds.sets, first, past)
  errors = past - first - 1
  section.is_found(
    seeds.section_of(index),
    top,
    sets,
    errors,
    hit.search,
    base,
    codes,
    origin,
    from,
    to,
  )
}

proof fn hit_is_covered(
  seeds: Seeds,
  ranges: [Range],
  search: Search,
  since: Int,
  start: Int,
  hit: Occurrence,
) {
  spec marker = seeds.marker

  require seeds.are_for(search), seeds.have_seen(search, since, start + marker.size)
  require are_marked(marker.tables, marker.codes(), marker.marked(), marker.size)
  require seeds.are_checked(ranges, start, marker.marked())
  require hit.is_after(search, start),
    since <= hit.start(),
    start < seed_end(hit) <= start + marker.size

  claim covers(ranges, hit.start(), hit.end)

  hit_has_seed(hit)
  (index, place) = (seed_of(hit), seed_end(hit) - start - 1)
  seed_is_marked(seeds, hit, start)
  flank_matches(seeds, hit, start)
  if seeds.sections.size > 0 { section_matches(seeds, hit, start) }
  prove seeds.is_seed(place, index)
  prove seeds.is_checked(ranges, start, place)
  pieces.hit_is_near(hit, seeds.cuts().top(index + 1))
}

// Once every mark has been checked, the ranges cover each hit whose seed ends in the chunk.
proof fn hits_are_covered(seeds: Seeds, ranges: [Range], search: Search, since: Int, start: Int) {
  spec marker = seeds.marker

  require seeds.are_for(search), seeds.have_seen(search, since, start + marker.size)
  require are_marked(marker.tables, marker.codes(), marker.marked(), marker.size)
  require seeds.are_checked(ranges, start, marker.marked())

  claim every hit: Occurrence {
    if hit.is_after(search, start)
        and since <= hit.start()
        and start < seed_end(hit) <= start + marker.size {
      covers(ranges, hit.start(), hit.end)
    }
  } by {
    hit_is_covered(seeds, ranges, search, since, start, hit)
  }
}
