// Ties a column of blocks to the search's table.

part of block

// Two cells are equal, or both are over the allowance.
internal spec fn are_alike(cell: Int, other: Int, allowance: Int) -> Bool {
  min(cell, allowance + 1) == min(other, allowance + 1)
}

// Whether the blocks hold the first rows of the table's column at a position.
internal spec fn agrees(
  search: Search,
  origin: Int,
  position: Int,
  blocks: [Deltas],
  rows: Int,
) -> Bool {
  opaque

  are_valid(blocks) and every row in 0..=rows {
    are_alike(height(blocks, row), search.cell(origin, row, position), search.allowance)
  }
}

internal proof fn agrees_at(
  search: Search,
  origin: Int,
  position: Int,
  blocks: [Deltas],
  rows: Int,
  row: Int,
) {
  require agrees(search, origin, position, blocks, rows), 0 <= row <= rows
  claim are_valid(blocks)
  claim are_alike(height(blocks, row), search.cell(origin, row, position), search.allowance)
}

internal proof fn rising_agrees(search: Search, origin: Int, rows: Int) {
  require rows >= 0
  claim agrees(search, origin, origin, [rising], rows)
  claim every row in 0..=rows { height([rising], row) == row } by { rising_height([rising], row) }
}

// The blocks were moved past the symbol at a position. Any rows below them had no need to be.
internal spec fn is_move(
  search: Search,
  position: Int,
  before: [Deltas],
  after: [Deltas],
  words: [u64],
  carries: [Deltas],
  rows: Int,
) -> Bool {
  spec kept = block_size * before.size
  0 <= position < search.stream.size
    and before.size >= 1
    and are_steps(before, after, words, carries)
    and carries[0] == level
    and (every index in 0..before.size {
      search.masks.is_word(words[index], search.stream[position], index)
    })
    and (rows <= kept or height(before, kept) > search.allowance)
}

proof fn row_moves(
  search: Search,
  origin: Int,
  position: Int,
  before: [Deltas],
  after: [Deltas],
  words: [u64],
  carries: [Deltas],
  rows: Int,
  row: Int,
) {
  require agrees(search, origin, position, before, rows), origin <= position, 0 <= row <= rows
  require is_move(search, position, before, after, words, carries, rows)
  decreases row
  claim are_alike(height(after, row), search.cell(origin, row, position + 1), search.allowance)

  if row == 0 { return }
  kept = block_size * before.size
  row_moves(search, origin, position, before, after, words, carries, rows, row - 1)
  agrees_at(search, origin, position, before, rows, row)
  agrees_at(search, origin, position, before, rows, row - 1)
  if row <= kept {
    steps_follow_rule(before, after, words, carries, row - 1)
  } else {
    height_below(before, row - 1)
  }
}

internal proof fn move_agrees(
  search: Search,
  origin: Int,
  position: Int,
  before: [Deltas],
  after: [Deltas],
  words: [u64],
  carries: [Deltas],
  rows: Int,
) {
  spec last = min(block_size * before.size, rows)

  require agrees(search, origin, position, before, rows), origin <= position, are_valid(after)
  require is_move(search, position, before, after, words, carries, rows)
  require rows > block_size * (before.size - 1)

  claim agrees(search, origin, position + 1, after, rows)
  claim height(after, last)
    == height(before, last) + carries[before.size].slope(last - 1 - block_size * (before.size - 1))

  steps_follow_rule(before, after, words, carries, last - 1)
  prove every row in 0..=rows {
    are_alike(height(after, row), search.cell(origin, row, position + 1), search.allowance)
  } by {
    row_moves(search, origin, position, before, after, words, carries, rows, row)
  }
}

// The same for a first block on its own, whose last row's cell is `bottom`.
internal spec fn first_agrees(
  search: Search,
  origin: Int,
  position: Int,
  first: Deltas,
  bottom: Int,
  rows: Int,
) -> Bool {
  origin <= position
    and first.is_valid()
    and bottom == height([first], min(rows, block_size))
    and agrees(search, origin, position, [first], rows)
}

internal proof fn first_moves(
  search: Search,
  origin: Int,
  position: Int,
  before: Deltas,
  after: Deltas,
  word: u64,
  carry: Deltas,
  rows: Int,
) {
  spec last = min(rows, block_size)
  spec bottom = height([before], last)

  require rows >= 1, 0 <= position < search.stream.size
  require first_agrees(search, origin, position, before, bottom, rows)
  require rows <= block_size or bottom > search.allowance
  require search.masks.is_word(word, search.stream[position], 0)
  require is_step(before, after, word, level, carry), after.is_valid()

  claim first_agrees(search, origin, position + 1, after, bottom + carry.slope(last - 1), rows)

  move_agrees(search, origin, position, [before], [after], [word], [level, carry], rows)
}
