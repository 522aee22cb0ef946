// Why a column holds every cell that's within the allowance, despite its shortcuts.

part of column

// The number of rows that the kept blocks have.
spec fn Column.kept(self) -> Int { min(block_size * @blocks.size, @search.masks.size) }

// Whether this is the table's column at `position`, for the stretches that start from `origin` on.
internal spec fn Column.is_valid(self, masks: Masks) -> Bool {
  identical(@search.masks, masks)
    and @search.allowance == @allowance
    and @origin <= @position <= @search.stream.size
    and 1 <= @blocks.size <= masks.block_count
    and @bottom == height(@blocks, @kept())
    and agrees(@search, @origin, @position, @blocks, masks.size)
}

// Whether this is an earlier column, moved past this many symbols.
internal spec fn Column.is_past(self, earlier: Column, count: Int) -> Bool {
  identical(@search, earlier.search)
    and @origin == earlier.origin
    and @position == earlier.position + count
    and @is_valid(@search.masks)
}

// The column is at the end of the stream, and its origin is before any hit that's still to end.
internal spec fn Column.is_up_to_date(self) -> Bool {
  @position == @search.stream.size and @search.starts_from(@origin, @position)
}

// The endings from an earlier position up to this one.
internal spec fn Column.endings_since(self, from: Int) -> [Ending] {
  @search.endings(@origin, from, @position)
}

// The rows below the kept blocks are all over the allowance.
spec fn Column.is_deep_enough(self) -> Bool {
  @blocks.size == @search.masks.block_count or @bottom >= @allowance
}

proof fn still_agrees(
  search: Search,
  longer: Search,
  origin: Int,
  position: Int,
  blocks: [Deltas],
) {
  spec size = search.masks.size

  require longer.extends(search), position <= search.stream.size
  require agrees(search, origin, position, blocks, size)

  claim agrees(longer, origin, position, blocks, size)

  prove every row in 0..=size {
    longer.cell(origin, row, position) == search.cell(origin, row, position)
  } by {
    cell_stays(search, longer, origin, row, position)
  }
}

// Only the last row decides whether there's an ending.
proof fn ending_here(search: Search, origin: Int, position: Int, blocks: [Deltas]) {
  spec size = search.masks.size
  spec kept = min(block_size * blocks.size, size)
  spec bottom = height(blocks, kept)
  spec found = search.endings(origin, position - 1, position)

  require agrees(search, origin, position, blocks, size), 1 <= position <= search.stream.size
  require kept == size or bottom >= search.allowance

  claim if kept == size and bottom <= search.allowance {
    bottom >= 0 and found == [Ending { end: position, errors: bottom }]
  } else {
    found.size == 0
  }

  if kept < size { height_below(blocks, size) }
}

proof fn one_more_block(search: Search, origin: Int, position: Int, blocks: [Deltas]) {
  spec size = search.masks.size
  spec more = blocks + [rising]
  spec kept = block_size * blocks.size
  spec last = min(kept + block_size, size)

  require agrees(search, origin, position, blocks, size), kept < size

  claim agrees(search, origin, position, more, size)
  claim height(more, last) == height(blocks, kept) + last - kept

  constant_slopes()
  prove every row in 0..=size { height(more, row) == height(blocks, row) }

  height_below(blocks, last)
}

proof fn one_block_fewer(search: Search, origin: Int, position: Int, blocks: [Deltas]) {
  spec size = search.masks.size
  spec last = blocks.size - 1
  spec top = block_size * last
  spec rows = min(size - top, block_size)
  spec bottom = height(blocks, top + rows)

  require agrees(search, origin, position, blocks, size), last >= 1, top < size
  require bottom - Deltas { ..blocks[last], minus: 0 }.climb(rows) > search.allowance

  claim agrees(search, origin, position, blocks[..last], size)
  claim height(blocks[..last], top) == bottom - blocks[last].climb(rows) > search.allowance

  height_in_block(blocks, last, rows)
  prove every row in 0..=rows { height(blocks, top + row) > search.allowance } by {
    height_in_block(blocks, last, row)
  }

  prove every row in top..=size { height(blocks, row) > search.allowance }

  prove every row in 0..=top { height(blocks[..last], row) == height(blocks, row) }
}

// No row from the first block's last on is within the allowance.
spec fn is_idle_at(search: Search, origin: Int, position: Int) -> Bool {
  every row in min(search.masks.size, block_size)..=search.masks.size {
    search.cell(origin, row, position) > search.allowance
  }
}

// The first block's last row is over the allowance after each of these symbols.
spec fn is_cleared(search: Search, from: Int, to: Int) -> Bool {
  every end in from + 1..=to {
    search.cell(0, min(search.masks.size, block_size), end) > search.allowance
  }
}

proof fn idle_column(column: Column) {
  spec size = column.search.masks.size

  require column.is_valid(column.search.masks),
    column.blocks.size == 1,
    column.bottom > column.allowance

  claim is_idle_at(column.search, column.origin, column.position) by {
    prove every row in column.kept()..=size {
      column.search.cell(column.origin, row, column.position) > column.allowance
    }
  }
}

proof fn stays_idle(search: Search, origin: Int, from: Int, row: Int, end: Int) {
  spec first = min(search.masks.size, block_size)

  require 0 <= origin <= from <= end, first <= row <= search.masks.size
  require is_idle_at(search, origin, from), is_cleared(search, from, end)
  decreases row + end - from

  claim search.cell(origin, row, end) > search.allowance

  if end == from { return }
  if row == first {
    later_origin(search, 0, origin, row, end)
  } else {
    stays_idle(search, origin, from, row - 1, end)
    stays_idle(search, origin, from, row, end - 1)
    stays_idle(search, origin, from, row - 1, end - 1)
  }
}

// A column that restarts among cleared symbols finds nothing, and ends up as if it had gone on.
proof fn warm_up_suffices(
  search: Search,
  origin: Int,
  from: Int,
  restart: Int,
  to: Int,
  blocks: [Deltas],
) {
  spec size = search.masks.size
  spec first = min(size, block_size)

  require 0 <= origin <= from <= restart <= to - first - min(search.allowance, first)
  require is_idle_at(search, origin, from), is_cleared(search, from, to)
  require agrees(search, restart, to, blocks, size)

  claim agrees(search, origin, to, blocks, size)
  claim search.endings(origin, from, to).size == 0
    and search.endings(restart, restart, to).size == 0

  prove every end in from..=to { search.cell(origin, size, end) > search.allowance } by {
    stays_idle(search, origin, from, size, end)
  }

  prove every end in restart..=to { search.cell(restart, size, end) > search.allowance } by {
    later_origin(search, origin, restart, size, end)
  }

  prove every row in 0..=size {
    are_alike(search.cell(origin, row, to), search.cell(restart, row, to), search.allowance)
  } by {
    later_origin(search, origin, restart, row, to)
  }
}

proof fn lowest_bit(word: u64) {
  require word != 0
  claim word.trailing_zeros() < 64 and has_bit(word, word.trailing_zeros()) by bits
  claim every row in 0..64 {
    has_bit(word & (word - 1), row) == (has_bit(word, row) and row != word.trailing_zeros())
  } by bits

  claim word & (word - 1) < word by bits
}

proof fn fresh_height(first: Deltas, allowance: Int, rows: Int, row: Int) {
  require 0 <= allowance < rows <= block_size, row >= 0, row <= rows or rows == block_size
  require every at in 0..=allowance { first.slope(at) == 1 }
  require every at in 0..rows {
    if has_bit(first.minus, at) { first.climb(at + 1) > allowance }
  }

  decreases row
  claim are_alike(height([first], row), row, allowance)

  if row == 0 { return }
  fresh_height(first, allowance, rows, row - 1)
  if row <= rows { height_in_block([first], 0, row) }
}

proof fn first_of(column: Column) {
  spec size = column.search.masks.size

  require column.is_valid(column.search.masks), column.blocks.size == 1

  claim column.blocks == [column.blocks[0]]
  claim first_agrees(
    column.search,
    column.origin,
    column.position,
    column.blocks[0],
    column.bottom,
    size,
  )
}

// The sieve has cleared the symbols before each of its ranges, and those after the last.
proof fn gap_is_cleared(place: Place, ranges: [Range], index: Int, size: Int) {
  spec from = if index == 0 { 0 } else { ranges[index - 1].to }
  spec to = if index == ranges.size { size } else { ranges[index].from }

  require 0 <= index <= ranges.size, size >= 0
  require sieve.are_apart(ranges), every range in ranges { range.to <= size }
  require every at in 0..size { sieve.covers(ranges, at, at + 1) or place.is_quiet(at) }

  claim from <= to <= size and is_cleared(place.search, place.start + from, place.start + to)
}
