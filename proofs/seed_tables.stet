// What the seeds' tables say about the pattern's pieces.

part of seeds

spec fn Seeds.cuts(self) -> Cuts { cuts_of(@pattern_size, @allowance) }

// The sets of some pieces.
spec fn sets_of(cuts: Cuts, sets: [CodeSet], first: Int, past: Int) -> [CodeSet] {
  (top, bottom) = (cuts.top(first), cuts.top(past))
  if 0 <= top <= bottom <= sets.size { sets[top..bottom] } else { [] }
}

spec fn is_piece(
  cuts: Cuts,
  sets: [CodeSet],
  index: Int,
  piece: Piece,
  wanted: u64,
  care: u64,
) -> Bool {
  opaque

  piece.end == cuts.top(index + 1) and piece.flank.is_for(cuts, sets, index) and every codes: u64 {
    if gram.ends_with(codes, sets_of(cuts, sets, index, index + 1)) { codes & care == wanted }
  }
}

spec fn bucket_of(cuts: Cuts, index: Int) -> Int {
  opaque

  claim if 0 <= index < cuts.count { 0 <= result < 8 }

  index * 8 / max(cuts.count, 1)
}

spec fn takes(piece: [CodeSet], back: Int, code: Int) -> Bool {
  not 0 <= back < piece.size or has_bit(gram.low_codes(piece[piece.size - 1 - back]), code)
}

spec fn is_in_bucket(tables: Tables, bucket: Int, piece: [CodeSet]) -> Bool {
  every back in 0..table_count {
    every code in 0..row_size {
      if takes(piece, back, code) { has_bit(tables[back][code], bucket) }
    }
  }
}

spec fn keeps_bits(before: Tables, after: Tables) -> Bool {
  every back in 0..table_count {
    every code in 0..row_size {
      every bucket in 0..8 {
        if has_bit(before[back][code], bucket) { has_bit(after[back][code], bucket) }
      }
    }
  }
}

// Only the first piece of a pair has its flank after it.
spec fn looks_ahead(cuts: Cuts, index: Int) -> Bool { index % 2 == 0 and index + 1 < cuts.count }

spec fn flank_errors(cuts: Cuts, index: Int) -> Int {
  if index % 2 == 0 and index + 1 == cuts.count { 2 } else { 1 }
}

spec fn flank_rows(cuts: Cuts, index: Int) -> Int {
  errors = flank_errors(cuts, index)
  if looks_ahead(cuts, index) { return min(cuts.size_of(index + 1), 7) }
  min(cuts.top(index) - cuts.top(max(index - errors, 0)), 8 - errors)
}

spec fn flank_sets(cuts: Cuts, sets: [CodeSet], index: Int) -> [CodeSet] {
  rows = flank_rows(cuts, index)
  top = if looks_ahead(cuts, index) { cuts.top(index + 1) } else { cuts.top(index) - rows }
  if not 0 <= top <= top + rows <= sets.size { return [] }
  if looks_ahead(cuts, index) { sets[top..top + rows] } else { sets[top..top + rows].reversed() }
}

spec fn Flank.is_for(self, cuts: Cuts, sets: [CodeSet], index: Int) -> Bool {
  @gram.is_of(flank_sets(cuts, sets, index))
    and @errors == flank_errors(cuts, index)
    and @offset == if looks_ahead(cuts, index) { 0 } else { -cuts.size_of(index) - 8 }
}

spec fn is_section(cuts: Cuts, sets: [CodeSet], index: Int, section: Section) -> Bool {
  (first, past) = (4 * index, cuts.past(index))
  section.is_of(cuts.top(first), sets_of(cuts, sets, first, past), past - first - 1)
}

spec fn are_sections(cuts: Cuts, sets: [CodeSet], sections: [Section]) -> Bool {
  (sections.is_empty() or sections.size == cuts.last_section() + 1)
    and every index, section in sections { is_section(cuts, sets, index, section) }
}

// These are the first pieces, and the words for the rest match nothing.
spec fn are_pieces(
  cuts: Cuts,
  sets: [CodeSet],
  pieces: [Piece],
  wanted: [u64; most_pieces],
  care: [u64; most_pieces],
) -> Bool {
  every index in 0..most_pieces {
    if index < pieces.size {
      is_piece(cuts, sets, index, pieces[index], wanted[index], care[index])
        and -16 <= pieces[index].flank.offset <= 0
        and pieces[index].end == cuts.top(index + 1)
        and 1 <= pieces[index].end <= cuts.rows
    } else {
      wanted[index] != 0 and care[index] == 0
    }
  }
}

spec fn are_in_buckets(cuts: Cuts, sets: [CodeSet], tables: Tables, count: Int) -> Bool {
  every index in 0..count {
    is_in_bucket(tables, bucket_of(cuts, index), sets_of(cuts, sets, index, index + 1))
  }
}
