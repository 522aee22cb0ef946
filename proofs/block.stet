// Turns the differences that blocks hold back into cells.

part of block

internal spec fn Deltas.slope(self, row: Int) -> Int {
  Int(has_bit(@plus, row)) - Int(has_bit(@minus, row))
}

// How much higher the cell after this many rows is than the one above the block.
internal spec fn Deltas.climb(self, rows: Int) -> Int {
  decreases max(rows, 0)
  claim result.abs() <= max(rows, 0)

  if rows <= 0 { 0 } else { @climb(rows - 1) + @slope(rows - 1) }
}

// The same down a column of blocks. The rows below the last one count as rising.
internal spec fn height(blocks: [Deltas], rows: Int) -> Int {
  decreases max(rows, 0)
  claim result.abs() <= max(rows, 0)

  if rows <= 0 { 0 } else { height(blocks, rows - 1) + slope_in(blocks, rows - 1) }
}

internal spec fn slope_in(blocks: [Deltas], row: Int) -> Int {
  if 0 <= row < block_size * blocks.size {
    blocks[row / block_size].slope(row % block_size)
  } else {
    1
  }
}

internal spec fn are_valid(blocks: [Deltas]) -> Bool {
  every deltas in blocks { deltas.is_valid() }
}

// Whether each block was moved on, and passed its result to the next. The first of the carries came
// from above.
internal spec fn are_steps(
  before: [Deltas],
  after: [Deltas],
  words: [u64],
  carries: [Deltas],
) -> Bool {
  before.size == after.size <= words.size
    and carries.size == before.size + 1
    and every index in 0..before.size {
      is_step(before[index], after[index], words[index], carries[index], carries[index + 1])
    }
}

internal proof fn constant_slopes() {
  claim rising.is_valid() and level.is_valid()
  claim every row in 0..64 { rising.slope(row) == 1 and level.slope(row) == 0 } by bits
}

spec fn low_rows(word: u64, rows: Int) -> Int {
  require 1 <= rows <= 64

  (word & (u64.max_value() >> (64 - rows))).count_ones()
}

proof fn one_more_row(word: u64, rows: Int) {
  require 1 <= rows <= 64
  claim low_rows(word, rows)
      == (if rows == 1 { 0 } else { low_rows(word, rows - 1) }) + Int(has_bit(word, rows - 1)) by {
    cases rows
  }
}

proof fn counts_are_climb(deltas: Deltas, rows: Int) {
  require 1 <= rows <= 64
  decreases rows
  claim deltas.climb(rows) == low_rows(deltas.plus, rows) - low_rows(deltas.minus, rows)

  one_more_row(deltas.plus, rows)
  if rows > 1 { counts_are_climb(deltas, rows - 1) }
}

internal proof fn height_in_block(blocks: [Deltas], index: Int, rows: Int) {
  spec top = block_size * index

  require 0 <= index < blocks.size, 0 <= rows <= block_size
  decreases rows

  claim height(blocks, top + rows) == height(blocks, top) + blocks[index].climb(rows)

  if rows > 0 { height_in_block(blocks, index, rows - 1) }
}

internal proof fn height_below(blocks: [Deltas], rows: Int) {
  spec kept = block_size * blocks.size

  require rows >= kept
  decreases rows

  claim height(blocks, rows) == height(blocks, kept) + rows - kept

  if rows > kept { height_below(blocks, rows - 1) }
}

internal proof fn rising_height(blocks: [Deltas], rows: Int) {
  require rows >= 0, every deltas in blocks { deltas == rising }
  decreases rows
  claim height(blocks, rows) == rows

  constant_slopes()
  if rows > 0 { rising_height(blocks, rows - 1) }
}

// Blocks that are moved on in turn follow the textbook rule down the whole column.
internal proof fn steps_follow_rule(
  before: [Deltas],
  after: [Deltas],
  words: [u64],
  carries: [Deltas],
  row: Int,
) {
  spec above = carries[0].slope(63)
  spec cell = above + height(after, row + 1)

  require are_steps(before, after, words, carries), 0 <= row < block_size * before.size
  decreases row

  claim cell == height(before, row + 1) + carries[row / block_size + 1].slope(row % block_size)
  claim cell == next_cell(
    has_bit(words[row / block_size], row % block_size),
    height(before, row),
    height(before, row + 1),
    above + height(after, row),
  )

  index = row / block_size
  step_at(
    before[index],
    after[index],
    words[index],
    carries[index],
    carries[index + 1],
    row % block_size,
  )
  if row > 0 { steps_follow_rule(before, after, words, carries, row - 1) }
}

proof fn step_at(before: Deltas, after: Deltas, word: u64, above: Deltas, carry: Deltas, row: Int) {
  require is_step(before, after, word, above, carry), 0 <= row < 64
  claim is_next_cell(
    has_bit(word, row),
    before.slope(row),
    if row == 0 { above.slope(63) } else { carry.slope(row - 1) },
    carry.slope(row),
    after.slope(row),
  )
}
