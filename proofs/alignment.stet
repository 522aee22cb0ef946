// Why the band holds every cell that's within a hit's errors.

part of alignment

// A hit that's being worked out, from its end.
internal spec data Target { search: Search, end: Int }

internal spec fn Target.errors(self) -> Int { @search.errors_at(@end) }

// The fewest edits that turn the pattern's last rows into the symbols just before the end.
internal spec fn Target.cell(self, rows: Int, column: Int) -> Int {
  @search.distance(@search.masks.size - rows, @end - column, @search.masks.size, @end)
}

// These are the hit's pattern and errors, and the symbols before its end, which cover all of it.
internal spec fn Target.lies_in(self, masks: Masks, before: [Class], errors: Int) -> Bool {
  identical(@search.masks, masks)
    and masks.size <= 1 << 48
    and @end >= 1
    and errors == @errors()
    and @search.has_at(@end - before.size, before)
    and @end - before.size <= @search.start_of(@end)
}

spec fn Target.band_size(self) -> Int {
  min(2 * @errors() / block_size + 2, @search.masks.block_count)
}

// The number of blocks above a column's band.
spec fn Target.skipped(self, column: Int) -> Int {
  min(max(column - @errors() - 1, 0) / block_size, @search.masks.block_count - @band_size())
}

// The band, whose first cell is `top`, holds a column from some number of blocks down.
spec fn Target.is_band(self, column: Int, skipped: Int, top: Int, band: [Deltas]) -> Bool {
  opaque

  are_valid(band) and every row in block_size * skipped..=@search.masks.size {
    are_alike(top + height(band, row - block_size * skipped), @cell(row, column), @errors())
  }
}

// Where a column's blocks start.
spec fn offset(column: Int, stride: Int) -> Int {
  opaque

  column * stride
}

spec fn band_in(blocks: [Deltas], stride: Int, band_size: Int, column: Int) -> [Deltas] {
  from = offset(column, stride)
  if 0 <= from <= from + band_size <= blocks.size { blocks[from..from + band_size] } else { [] }
}

spec fn extended(blocks: [Deltas], band_size: Int) -> [Deltas] {
  if blocks.size < band_size { blocks + [rising] } else { blocks }
}

spec fn top_of(passed: [Int], skipped: Int, column: Int) -> Int {
  column + (passed.get(skipped - 1) else 0)
}

spec fn Target.has_column(self, blocks: [Deltas], stride: Int, passed: [Int], column: Int) -> Bool {
  opaque

  (skipped, band) = (@skipped(column), band_in(blocks, stride, @band_size(), column))
  band.size == @band_size() and @is_band(column, skipped, top_of(passed, skipped, column), band)
}

// The blocks have the latest column, and unless the stride is 0, all of those before it.
spec fn Target.has_columns(
  self,
  blocks: [Deltas],
  stride: Int,
  passed: [Int],
  latest: Int,
) -> Bool {
  @has_column(blocks, stride, passed, latest)
    and (stride == 0 or every column in 0..=latest { @has_column(blocks, stride, passed, column) })
}

// All the columns up to `length` have been worked out, and there's room for those up to `room`.
spec fn Alignment.has_columns(self, room: Int) -> Bool {
  @errors == @target.errors()
    and @band_size == @target.band_size()
    and @length <= room
    and (@stride == 0 or @stride == @band_size)
    and offset(room, @stride) + @band_size <= @blocks.size
    and @passed.size == @target.skipped(@length)
    and (every index, sum in @passed { sum.abs() <= block_size * (index + 1) })
    and @target.has_columns(@blocks, @stride, @passed, @length)
}

// Whether this is the alignment of the hit with this end.
internal spec fn Alignment.is_of(self, search: Search, end: Int) -> Bool {
  identical(@target, Target { search, end })
    and search.masks.size <= 1 << 48
    and @errors == search.errors_at(end) == @target.cell(search.masks.size, @length)
    and @length == end - search.start_of(end)
    and (@errors == 0 or (@stride > 0 and @has_columns(@length)))
}

proof fn offsets_rise(stride: Int, column: Int, later: Int) {
  require stride >= 0, 0 <= column <= later
  claim offset(column, stride) == column * stride >= 0
  claim offset(column + 1, stride) == offset(column, stride) + stride
  claim offset(column, stride) <= offset(later, stride)
}

proof fn first_column(target: Target, blocks: [Deltas], stride: Int) {
  require blocks.size >= target.band_size(), every deltas in blocks { deltas == rising }
  claim target.has_column(blocks, stride, [], 0)
}

proof fn height_without_first(band: [Deltas], rows: Int) {
  require band.size >= 1, rows >= 0
  decreases rows
  claim band[0].climb(block_size) + height(band[1..] + [rising], rows)
    == height(band, block_size + rows)

  block.constant_slopes()
  if rows == 0 {
    height_in_block(band, 0, block_size)
  } else {
    height_without_first(band, rows - 1)
  }
}

proof fn band_moves_down(target: Target, column: Int, skipped: Int, top: Int, band: [Deltas]) {
  require band.size >= 1, target.is_band(column, skipped, top, band)
  claim target.is_band(column, skipped + 1, top + band[0].climb(block_size), band[1..] + [rising])

  block.constant_slopes()
  unfold target.is_band(column, skipped, top, band)
  prove every row in block_size * (skipped + 1)..=target.search.masks.size {
    band[0].climb(block_size) + height(band[1..] + [rising], row - block_size * (skipped + 1))
      == height(band, row - block_size * skipped)
  } by {
    height_without_first(band, row - block_size * (skipped + 1))
  }
}

// The band was moved on to the next column, by the symbol before those that it had.
spec fn Target.is_move(
  self,
  column: Int,
  before: [Deltas],
  after: [Deltas],
  words: [u64],
  carries: [Deltas],
) -> Bool {
  0 <= column < @end <= @search.stream.size
    and before.size == @band_size()
    and block.are_steps(before, after, words, carries)
    and carries[0] == rising
    and every index in 0..before.size {
      @search.masks.is_backward_word(
        words[index],
        @search.stream[@end - column - 1],
        @skipped(column + 1) + index,
      )
    }
}

proof fn row_moves(
  target: Target,
  column: Int,
  top: Int,
  before: [Deltas],
  after: [Deltas],
  words: [u64],
  carries: [Deltas],
  rows: Int,
) {
  spec skipped = target.skipped(column + 1)
  spec row = block_size * skipped + rows
  spec size = target.search.masks.size

  require target.is_band(column, skipped, top, before),
    target.is_move(column, before, after, words, carries)
  require rows >= 0, row <= size
  decreases rows

  claim are_alike(top + 1 + height(after, rows), target.cell(row, column + 1), target.errors())

  unfold target.is_band(column, skipped, top, before)
  prove are_alike(top + height(before, rows), target.cell(row, column), target.errors())
  if rows == 0 { return }
  row_moves(target, column, top, before, after, words, carries, rows - 1)
  if rows <= block_size * before.size {
    block.constant_slopes()
    block.steps_follow_rule(before, after, words, carries, rows - 1)
    peel_front(target.search, size - row, target.end - column - 1, size, target.end)
  }
}

proof fn band_moves_on(
  target: Target,
  column: Int,
  top: Int,
  before: [Deltas],
  after: [Deltas],
  words: [u64],
  carries: [Deltas],
) {
  spec skipped = target.skipped(column + 1)

  require target.is_band(column, skipped, top, before),
    target.is_move(column, before, after, words, carries)
  require are_valid(after)

  claim target.is_band(column + 1, skipped, top + 1, after)

  prove every row in block_size * skipped..=target.search.masks.size {
    are_alike(
      top + 1 + height(after, row - block_size * skipped),
      target.cell(row, column + 1),
      target.errors(),
    )
  } by {
    row_moves(target, column, top, before, after, words, carries, row - block_size * skipped)
  }
}

// Adding a column after the earlier ones leaves them alone.
proof fn columns_stay(
  target: Target,
  blocks: [Deltas],
  passed: [Int],
  new_blocks: [Deltas],
  new_passed: [Int],
  length: Int,
) {
  spec stride = target.band_size()
  spec used = offset(length + 1, stride)

  require length >= 0, passed.size == target.skipped(length), passed.is_prefix_of(new_passed)
  require 0 <= used <= blocks.size == new_blocks.size, blocks[..used] == new_blocks[..used]
  require every column in 0..=length { target.has_column(blocks, stride, passed, column) }

  claim every column in 0..=length { target.has_column(new_blocks, stride, new_passed, column) }
}

proof fn column_at(target: Target, blocks: [Deltas], stride: Int, passed: [Int], column: Int) {
  spec skipped = target.skipped(column)
  spec band = band_in(blocks, stride, target.band_size(), column)

  require target.has_column(blocks, stride, passed, column)

  claim band.size == target.band_size() and are_valid(band)
  claim target.is_band(column, skipped, top_of(passed, skipped, column), band)
}

proof fn cell_at(target: Target, column: Int, skipped: Int, top: Int, band: [Deltas], row: Int) {
  require target.is_band(column, skipped, top, band),
    block_size * skipped <= row <= target.search.masks.size
  claim are_alike(
    top + height(band, row - block_size * skipped),
    target.cell(row, column),
    target.errors(),
  )
}
