// Why a gram that's within a few errors of some codes passes its test.

part of gram

internal spec fn has_code(set: CodeSet, code: u8) -> Bool {
  opaque

  has_bit(set[code / 64], code % 64)
}

// A word without its first bytes.
spec fn drop(word: u64, bytes: Int) -> u64 {
  if 0 <= bytes < 8 { word >> (8 * bytes) } else { 0 }
}

internal spec fn byte_at(word: u64, index: Int) -> u8 {
  opaque

  u8.wrap(drop(word, index))
}

spec fn Gram.accepts(self, index: Int, code: u8) -> Bool {
  opaque

  code & byte_at(@care, index) == byte_at(@wanted, index)
}

// Whether each position accepts all of its set, and there are no others.
internal spec fn Gram.is_of(self, sets: [CodeSet]) -> Bool {
  sets.size <= 8
    and drop(@care, sets.size) == 0
    and drop(@wanted, sets.size) == 0
    and every index in 0..sets.size {
      every code: u8 {
        if has_code(sets[index], code) { @accepts(index, code) }
      }
    }
}

// The code has every bit of one word, and no bit that the other lacks.
spec fn is_between(in_all: u64, code: u8, in_any: u64) -> Bool {
  opaque

  in_all & code == in_all and in_any | code == in_any
}

proof fn one_more_code(in_all: u64, in_any: u64, new: u64) {
  require in_all <= 255, in_any <= 255, new <= 255
  claim in_all & new <= 255 and in_any | new <= 255
  claim every code: u8 {
    if code == new or is_between(in_all, code, in_any) {
      is_between(in_all & new, code, in_any | new)
    }
  } by bits
}

proof fn one_more_position(gram: Gram, position: Int, in_all: u64, in_any: u64) {
  spec next = Gram {
    wanted: gram.wanted | (in_all <<% (8 * position)),
    care: gram.care | ((255 ^ in_all ^ in_any) <<% (8 * position)),
  }

  require 0 <= position < 8, in_all <= 255, in_any <= 255
  require drop(gram.wanted, position) == 0, drop(gram.care, position) == 0

  claim drop(next.wanted, position + 1) == 0 and drop(next.care, position + 1) == 0 by bits
  claim every index in 0..8 {
    every code: u8 {
      index >= position or next.accepts(index, code) == gram.accepts(index, code)
    }
  } by bits

  claim every code: u8 {
    if is_between(in_all, code, in_any) { next.accepts(position, code) }
  } by bits
}

internal proof fn low_code_is_set(set: CodeSet, code: u8) {
  require has_code(set, code)
  claim has_bit(low_codes(set), code % 64)
}

internal spec fn Gram.is_within(self, errors: Int, codes: u64) -> Bool {
  opaque

  match errors {
    0 => @mismatches(codes) == 0
    1 => @is_within_one(codes)
    2 => @is_within_two(codes)
    else => false
  }
}

// One error mends the first codes, and the rest take one fewer.
spec fn Gram.is_mended(self, errors: Int, codes: u64) -> Bool {
  @without(8).is_within(errors - 1, codes >> 8)
    or @is_within(errors - 1, codes >> 8)
    or @without(8).is_within(errors - 1, codes)
}

spec fn Gram.matched(self, codes: u64) -> Int { @mismatches(codes).trailing_zeros() & 56 }

proof fn mends_after_matches(gram: Gram, codes: u64, errors: Int) {
  spec matched = gram.matched(codes)

  require 1 <= errors <= 2

  claim gram.is_within(errors, codes) == gram.without(matched).is_mended(errors, codes >> matched)
}

proof fn skips_first_match(mismatches: u64) {
  spec matched = mismatches.trailing_zeros() & 56
  claim if mismatches == 0 or mismatches & 255 != 0 {
    matched == 0
  } else {
    matched == 8 + ((mismatches >> 8).trailing_zeros() & 56)
  } by bits
}

proof fn shifts_add(word: u64, first: Int) {
  require 0 <= first <= 48
  claim (word >> 8) >> first == word >> (8 + first) by bits
}

proof fn first_step(gram: Gram, codes: u64, errors: Int) {
  spec mismatches = gram.mismatches(codes)

  require 0 <= errors <= 2
  decreases errors

  claim if mismatches == 0 {
    gram.is_within(errors, codes)
  } else if mismatches & 255 == 0 {
    gram.is_within(errors, codes) == gram.without(8).is_within(errors, codes >> 8)
  } else {
    gram.is_within(errors, codes) == gram.is_mended(errors, codes)
  }

  rest = gram.without(8)
  prove rest.mismatches(codes >> 8) == gram.mismatches(codes) >> 8 by bits
  if errors == 0 { return }
  skips_first_match(gram.mismatches(codes))
  mends_after_matches(gram, codes, errors)
  if gram.mismatches(codes) == 0 {
    first_step(rest, codes >> 8, errors - 1)
  } else if gram.mismatches(codes) & 255 == 0 {
    mends_after_matches(rest, codes >> 8, errors)
    shifts_add(gram.wanted, rest.matched(codes >> 8))
    shifts_add(gram.care, rest.matched(codes >> 8))
    shifts_add(codes, rest.matched(codes >> 8))
  }
}

// The same test, without the first positions and the first codes.
spec fn Gram.fits_from(self, codes: u64, row: Int, column: Int, errors: Int) -> Bool {
  opaque

  Gram { wanted: drop(@wanted, row), care: drop(@care, row) }.is_within(errors, drop(codes, column))
}

proof fn drop_one_more(word: u64, bytes: Int) {
  require bytes >= 0
  claim drop(word, bytes + 1) == drop(word, bytes) >> 8
}

// The test passes over codes that match, and otherwise tries each kind of error.
proof fn any_step(gram: Gram, codes: u64, row: Int, column: Int, errors: Int) {
  require row >= 0, column >= 0, 0 <= errors <= 2
  claim drop(gram.care, row) != 0 or gram.fits_from(codes, row, column, errors)
  claim gram.fits_from(codes, row, column, errors)
    or not (gram.fits_from(codes, row + 1, column + 1, errors - 1)
      or gram.fits_from(codes, row + 1, column, errors - 1)
      or gram.fits_from(codes, row, column + 1, errors - 1))
    or gram.passes(codes, row, column)
  claim if gram.passes(codes, row, column) and gram.fits_from(codes, row + 1, column + 1, errors) {
    gram.fits_from(codes, row, column, errors)
  }

  claim if gram.accepts(row, byte_at(codes, column)) { gram.passes(codes, row, column) } by {
    low_byte_matches(drop(gram.wanted, row), drop(gram.care, row), drop(codes, column))
  }

  drop_one_more(gram.wanted, row)
  rest = Gram { wanted: drop(gram.wanted, row), care: drop(gram.care, row) }
  first_step(rest, drop(codes, column), errors)
}

spec fn Gram.passes(self, codes: u64, row: Int, column: Int) -> Bool {
  (drop(codes, column) ^ drop(@wanted, row)) & drop(@care, row) & 255 == 0
}

proof fn low_byte_matches(wanted: u64, care: u64, codes: u64) {
  claim if u8.wrap(codes) & u8.wrap(care) == u8.wrap(wanted) {
    (codes ^ wanted) & care & 255 == 0
  } by bits
}

// Some rows of the pattern and symbols of the stream, counted forward or backward from a corner.
internal spec data Side {
  search: Search,
  row: Int,
  at: Int,
  rows: Int,
  size: Int,
  is_backward: Bool,
}

internal spec fn Side.pattern_row(self, row: Int) -> Int {
  if @is_backward { @row - 1 - row } else { @row + row }
}

internal spec fn Side.position(self, column: Int) -> Int {
  if @is_backward { @at - 1 - column } else { @at + column }
}

spec fn Side.matches(self, row: Int, column: Int) -> Bool {
  @search.matches(@pattern_row(row), @position(column))
}

internal spec fn Side.errors_from(self, row: Int, column: Int) -> Int {
  if @is_backward {
    @search.distance(@row - @rows, @at - @size, @row - row, @at - column)
  } else {
    @search.distance(@row + row, @at + column, @row + @rows, @at + @size)
  }
}

// Whether each match in the stream is one between the sets and the codes too.
internal spec fn Side.is_coded(self, sets: [CodeSet], codes: u64) -> Bool {
  sets.size == @rows and 0 <= @size <= 8 and every row in 0..@rows {
    every column in 0..@size {
      if @matches(row, column) { has_code(sets[row], byte_at(codes, column)) }
    }
  }
}

proof fn rest_fits(
  gram: Gram,
  sets: [CodeSet],
  codes: u64,
  side: Side,
  row: Int,
  column: Int,
  errors: Int,
) {
  require gram.is_of(sets), side.is_coded(sets, codes), 0 <= row <= side.rows, column >= 0
  require side.errors_from(row, column) <= errors <= 2
  decreases side.rows - row + errors
  claim gram.fits_from(codes, row, column, errors)

  any_step(gram, codes, row, column, errors)
  if row == side.rows { return }
  if column < side.size and not side.is_backward {
    (top, start) = (side.row + row, side.at + column)
    peel_front(side.search, top, start, side.row + side.rows, side.at + side.size)
    shorter_is_no_worse(side.search, top, start, side.row + side.rows, side.at + side.size)
  } else if column < side.size {
    (top, start) = (side.row - side.rows, side.at - side.size)
    earlier_is_no_worse(side.search, top, start, side.row - row, side.at - column)
  }

  if gram.passes(codes, row, column) {
    rest_fits(gram, sets, codes, side, row + 1, column + 1, errors)
  } else if side.errors_from(row + 1, column) < errors {
    rest_fits(gram, sets, codes, side, row + 1, column, errors - 1)
  } else if side.errors_from(row, column + 1) < errors {
    rest_fits(gram, sets, codes, side, row, column + 1, errors - 1)
  } else {
    rest_fits(gram, sets, codes, side, row + 1, column + 1, errors - 1)
  }
}

internal proof fn side_is_within(gram: Gram, sets: [CodeSet], codes: u64, side: Side, errors: Int) {
  require gram.is_of(sets), side.is_coded(sets, codes), side.errors_from(0, 0) <= errors <= 2
  claim gram.is_within(errors, codes)

  rest_fits(gram, sets, codes, side, 0, 0, errors)
}

// Whether the last of eight codes are in these sets.
internal spec fn ends_with(codes: u64, sets: [CodeSet]) -> Bool {
  every index in 0..sets.size { has_code(sets[index], byte_at(codes, 8 - sets.size + index)) }
}

// A gram that has been moved to the top of its words matches those.
internal proof fn last_codes_match(gram: Gram, sets: [CodeSet]) {
  spec unused = 8 * (8 - sets.size)

  require gram.is_of(sets), sets.size >= 1

  claim gram.care << unused == gram.care <<% unused
    and gram.wanted << unused == gram.wanted <<% unused

  claim every codes: u64 {
    if ends_with(codes, sets) { codes & (gram.care <<% unused) == gram.wanted <<% unused }
  } by {
    all_bytes_match(gram, 8 - sets.size, codes)
  }
}

proof fn all_bytes_match(gram: Gram, unused: Int, codes: u64) {
  require 0 <= unused < 8
  require every index in 0..8 {
    unused + index >= 8 or gram.accepts(index, byte_at(codes, unused + index))
  }

  claim codes & (gram.care <<% (8 * unused)) == gram.wanted <<% (8 * unused) by bits
}

internal proof fn bytes_of_word(codes: [u8], at: Int) {
  require 0 <= at <= codes.size - 8
  claim every index in 0..8 { byte_at(codes.load_le64(at), index) == codes[at + index] }
}

internal proof fn bytes_of_swapped(word: u64) {
  claim every index in 0..8 {
    byte_at(word.swap_bytes(), index) == byte_at(word, 7 - index)
  } by bits
}
