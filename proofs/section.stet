// Why a section that's within its errors of some codes is found among them.

part of section

// Whether the section is for these positions, and accepts all of their sets.
internal spec fn Section.is_of(self, from: Int, sets: [CodeSet], errors: Int) -> Bool {
  @from == from and @to == from + sets.size and @errors == errors and accepts_all(@accepting, sets)
}

spec fn accepts_all(accepting: [u64; 64], sets: [CodeSet]) -> Bool {
  every position, set in sets {
    every low in 0..64 {
      if has_bit(gram.low_codes(set), low) { has_bit(accepting[low], position) }
    }
  }
}

// The textbook table for the section's own rows.
spec fn Section.cell(self, codes: [u8], from: Int, row: Int, end: Int) -> Int {
  require 0 <= from, end <= codes.size
  decreases max(row, 0) + max(end - from, 0)
  claim 0 <= result <= max(row, 0)

  if row <= 0 or end <= from { return max(row, 0) }
  next_cell(
    has_bit(@accepting[codes[end - 1] % 64], row - 1),
    @cell(codes, from, row - 1, end - 1),
    @cell(codes, from, row, end - 1),
    @cell(codes, from, row - 1, end),
  )
}

spec fn Section.is_column(self, codes: [u8], from: Int, end: Int, vertical: Deltas) -> Bool {
  opaque

  0 <= from <= end <= codes.size
    and every row in 0..=@to - @from { height([vertical], row) == @cell(codes, from, row, end) }
}

// All of the codes that the section could cover are there, and it's over its errors at each.
internal spec fn Section.is_absent(self, codes: [u8], origin: Int) -> Bool {
  opaque

  (from, to) = (origin + @from - @errors, origin + @to + @errors)
  0 <= from
    and to <= codes.size
    and every end in from..=to { @cell(codes, from, @to - @from, end) > @errors }
}

proof fn first_column(section: Section, codes: [u8], from: Int) {
  require 0 <= from <= codes.size
  claim section.is_column(codes, from, from, rising) and rising.is_valid() and level.is_valid()

  block.constant_slopes()
}

proof fn next_column(
  section: Section,
  codes: [u8],
  from: Int,
  at: Int,
  before: Deltas,
  after: Deltas,
  carry: Deltas,
) {
  spec rows = section.to - section.from

  require 0 <= from <= at < codes.size, section.is_column(codes, from, at, before)
  require block.is_step(before, after, section.accepting[codes[at] % 64], level, carry)

  claim section.is_column(codes, from, at + 1, after)
  claim section.cell(codes, from, rows, at + 1)
    == section.cell(codes, from, rows, at) + carry.slope(rows - 1)

  word = section.accepting[codes[at] % 64]
  prove every row in 0..rows + 1 {
    height([after], row) == section.cell(codes, from, row, at + 1)
  } by {
    if row > 0 {
      block.steps_follow_rule([before], [after], [word], [level, carry], row - 1)
    }
  }

  block.steps_follow_rule([before], [after], [word], [level, carry], rows - 1)
}

// Whether each match of the section's rows, in a stretch of the codes, is in their sets too. The
// codes begin at position `base` of the stream.
internal spec fn are_coded(
  search: Search,
  top: Int,
  sets: [CodeSet],
  base: Int,
  codes: [u8],
  from: Int,
  to: Int,
) -> Bool {
  0 <= from <= to <= codes.size and every row in 0..sets.size {
    every at in from..to {
      if search.matches(top + row, base + at) { gram.has_code(sets[row], codes[at]) }
    }
  }
}

proof fn cell_is_no_higher(
  section: Section,
  sets: [CodeSet],
  search: Search,
  base: Int,
  codes: [u8],
  from: Int,
  start: Int,
  row: Int,
  end: Int,
) {
  spec top = section.from

  require accepts_all(section.accepting, sets), 0 <= from <= start, 0 <= row <= sets.size
  require are_coded(search, top, sets, base, codes, start, end)
  decreases row + end - start

  claim section.cell(codes, from, row, end)
    <= search.distance(top, base + start, top + row, base + end)

  if row == 0 or end == start { return }
  cell_is_no_higher(section, sets, search, base, codes, from, start, row - 1, end)
  cell_is_no_higher(section, sets, search, base, codes, from, start, row, end - 1)
  cell_is_no_higher(section, sets, search, base, codes, from, start, row - 1, end - 1)
  if search.matches(top + row - 1, base + end - 1) {
    gram.low_code_is_set(sets[row - 1], codes[end - 1])
  }
}

// The section isn't absent if its rows fit a stretch that's no further than its errors from their
// place.
internal proof fn is_found(
  section: Section,
  top: Int,
  sets: [CodeSet],
  errors: Int,
  search: Search,
  base: Int,
  codes: [u8],
  origin: Int,
  start: Int,
  end: Int,
) {
  spec bottom = top + sets.size

  require section.is_of(top, sets, errors),
    origin + top - errors <= start <= end <= origin + bottom + errors
  require search.distance(top, base + start, bottom, base + end) <= errors
  require if 0 <= start and end <= codes.size {
    are_coded(search, top, sets, base, codes, start, end)
  }

  claim not section.is_absent(codes, origin)

  from = origin + top - errors
  if from >= 0 and end <= codes.size {
    cell_is_no_higher(section, sets, search, base, codes, from, start, sets.size, end)
  }
}
