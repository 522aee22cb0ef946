// Works out where a hit starts, and which edits it takes, from the symbols before its end.
//
// This is Myers' method again, run backward from the end. The cell in row i of column j holds the
// fewest edits that turn the pattern's last i positions into the last j symbols. That's at least
// the difference of i and j, so only a band of blocks along the diagonal is worked out. A cell
// that's over the hit's errors may then be too high, but the rest are exact.

part proofs/alignment

import ./block { Deltas, are_alike, are_valid, height, height_in_block, rising }
import ./masks { Class, Masks, block_size }
import ./search { Search, hit_is_best, peel_front }

internal type Repair = substitute | insert | delete

internal type Alignment {
  internal readonly errors: Size,
  // The length of the stretch.
  internal readonly length: Size,
  // The number of blocks that each column has in the band.
  band_size: Size = 0,
  // Those blocks, for each column in turn.
  blocks: List<Deltas> = [],
  // How far each column's blocks are from the last one's. This is the band's size, or 0 if each
  // column takes the last one's place.
  stride: Size = 0,
  // Each time that the band has moved down, the sum of the differences in the rows above it.
  passed: List<Int> = [],
  internal readonly target: ProofOnly<Target>,
}

// A hit with no errors has the pattern's length, and nothing to repair.
internal fn Alignment.exact(masks: Masks, target: ProofOnly<Target>) -> Alignment {
  proved require identical(target.search.masks, masks) and masks.size <= 1 << 48
  proved require target.end >= 1 and target.errors() == 0
  claim result.is_of(target.search, target.end)

  proof hit_is_best(target.search, target.end)
  Alignment { errors: 0, length: masks.size, target }
}

// Finds the shortest stretch at the end of `before` that the pattern fits with this many errors,
// which have to be the fewest that any such stretch takes.
internal simd fn Alignment.new(
  masks: Masks,
  before: [Class],
  errors: Size,
  target: ProofOnly<Target>,
) -> Alignment {
  proved require target.lies_in(masks, before, errors) and before.size <= 2 * masks.size
  claim never panics except [hit_is_too_large]
  claim before hit_is_too_large() { masks.size > 1 << 26 }
  claim terminates
  claim result.is_of(target.search, target.end)

  // Each symbol takes room for a column, and a hit that's mostly errors may only cover a few.
  is_mostly_errors = errors > max(masks.size / 2, block_size)
  room = if is_mostly_errors { hit_length(masks, before, errors, target) } else { before.size }
  band_size = band_size_for(masks, errors)
  count = (room + 1).checked_mul(band_size) else hit_is_too_large()
  if count > 1 << 48 { hit_is_too_large() }
  proof hit_is_best(target.search, target.end)
  walk_band(masks, before.last_items(room), errors, band_size, target)
}

// The length of the stretch that `Alignment.new` finds. This only keeps the band's latest column,
// so a hit that may yet be dropped takes little memory, however many errors it has.
internal simd fn hit_length(
  masks: Masks,
  before: [Class],
  errors: Size,
  target: ProofOnly<Target>,
) -> Size {
  proved require target.lies_in(masks, before, errors)
  claim never panics
  claim terminates
  claim result == target.end - target.search.start_of(target.end)

  walk_band(masks, before, errors, 0, target).length
}

// Adds a column for each symbol, from the last back, until the whole pattern is within its errors.
inline fn walk_band(
  masks: Masks,
  before: [Class],
  errors: Size,
  stride: Size,
  target: ProofOnly<Target>,
) -> Alignment {
  spec length = target.end - target.search.start_of(target.end)
  proved require target.lies_in(masks, before, errors)
    and (stride == 0 or stride == target.band_size())
  proved require offset(before.size, stride) + target.band_size() <= 1 << 48
  claim never panics
  claim terminates
  claim identical(result.target, target) and result.stride == stride and result.length == length
  claim result.has_columns(length)

  proof hit_is_best(target.search, target.end)
  proof offsets_rise(stride, before.size, before.size)
  band_size = band_size_for(masks, errors)
  blocks = List.filled(before.size * stride + band_size, rising)
  proof first_column(target, blocks, stride)
  var alignment = Alignment { errors, length: 0, band_size, blocks, stride, target }

  // No stretch that's shorter than this can fit.
  shortest = masks.size - errors
  if band_size == 1 and shortest > 1 {
    alignment.start_one_block(masks, before.last_items(shortest - 1), proof_only(before.size))
  }

  for at, class in reverse before[..before.size - alignment.length] {
    invariant identical(alignment.target, target) and alignment.has_columns(before.size)
    invariant alignment.length == before.size - at and alignment.length < length

    alignment.add_column(masks.backward_of_class(class), proof_only(before.size))
    proof offsets_rise(stride, alignment.length, before.size)
    if alignment.is_within(masks.size, alignment.length, errors) { return alignment }
  }

  panic("the scan reported an ending that no stretch has")
}

fn band_size_for(masks: Masks, errors: Size) -> Size {
  min(2 * errors / block_size + 2, masks.block_count)
}

// No machine has the memory for such a band, so this only takes the place of running out.
internal fn hit_is_too_large() -> never {
  panic("working out this hit would take over 2^48 blocks")
}

// Adds the first columns for a pattern of one block, which can stay in registers.
inline fn Alignment.start_one_block(
  edit self,
  masks: Masks,
  classes: [Class],
  room: ProofOnly<Size>,
) {
  proved require identical(@target.search.masks, masks) and masks.block_count == 1
  proved require @has_columns(room)
    and @length == 0
    and @blocks[0] == rising
    and classes.size <= room
  proved require @target.search.has_at(@target.end - classes.size, classes)
  claim never panics
  claim identical(@target, old @target) and @has_columns(room) and @length == classes.size
  claim @stride == old @stride

  proof offsets_rise(@stride, 0, room)
  var vertical = rising
  for done in 0..classes.size {
    invariant @blocks.size == old @blocks.size and @blocks[offset(done, @stride)] == vertical
    invariant @target.has_columns(@blocks, @stride, @passed, done)

    spec (blocks, before) = (@blocks, vertical)
    word = masks.backward_word(classes[classes.size - 1 - done])
    _horizontal = block.advance(edit vertical, word, rising)
    proof offsets_rise(@stride, done + 1, room)
    @blocks[(done + 1) * @stride] = vertical
    proof {
      block.constant_slopes()
      offsets_rise(@stride, done, room)
      column_at(@target, blocks, @stride, @passed, done)
      prove band_in(blocks, @stride, 1, done) == [before]
        and band_in(@blocks, @stride, 1, done + 1) == [vertical]
      band_moves_on(@target, done, done, [before], [vertical], [word], [rising, _horizontal])
      if @stride > 0 {
        columns_stay(@target, blocks, @passed, @blocks, @passed, done)
      }

      unfold @target.has_column(@blocks, @stride, @passed, done + 1)
    }
  }

  @length = classes.size
}

inline fn Alignment.add_column(edit self, accepting: [u64], room: ProofOnly<Size>) {
  spec masks = old @target.search.masks
  proved require @has_columns(room) and @length < room <= 1 << 48 and masks.size <= 1 << 48
  proved require @length < @target.end <= @target.search.stream.size
    and accepting.size == masks.block_count
  proved require every index, word in accepting {
    masks.is_backward_word(word, @target.search.stream[@target.end - @length - 1], index)
  }

  claim never panics
  claim identical(@target, old @target) and @has_columns(room) and @length == old @length + 1
  claim @stride == old @stride

  spec column = @length
  spec band = band_in(@blocks, @stride, @band_size, column)
  proof {
    offsets_rise(@stride, column, room)
    column_at(@target, @blocks, @stride, @passed, column)
    block.constant_slopes()
  }

  var from = @length * @stride
  (end, to) = (from + @band_size, from + @stride)
  @length += 1

  // The band moves down once its first block is wholly above the rows that matter.
  if blocks_above(@length, @errors) > @passed.size and @passed.size + @band_size < accepting.size {
    proof band_moves_down(
      @target,
      column,
      @passed.size,
      top_of(@passed, @passed.size, column),
      band,
    )
    @passed.push((@passed.last() else 0) + @blocks[from].rise(block_size))
    from += 1
  }

  spec before = if from + @band_size > end { band[1..] + [rising] } else { band }
  spec top = top_of(@passed, @passed.size, column)
  prove @passed.size == @target.skipped(column + 1)
    and @target.is_band(column, @passed.size, top, before)
  prove before == extended(@blocks[from..end], @band_size) and are_valid(before)
  words = accepting[@passed.size..][..@band_size]
  _carries = advance_band(edit @blocks, from, end, to, words, @band_size)
  proof {
    band_moves_on(
      @target,
      column,
      top,
      before,
      band_in(@blocks, @stride, @band_size, column + 1),
      words,
      _carries,
    )
    if @stride > 0 {
      columns_stay(@target, old @blocks, old @passed, @blocks, @passed, column)
    }
  }
}

// Moves the blocks `from..end` on by a symbol, and puts the new band at `to`, which is just after
// the old one or in its place. A block that's new to the band is reached by deletions, and the cell
// above the band by insertions.
inline fn advance_band(
  edit blocks: [Deltas],
  from: Size,
  end: Size,
  to: Size,
  words: [u64],
  band_size: Size,
) -> ProofOnly<List<Deltas>> {
  spec before = extended((old blocks)[from..end], band_size)
  proved require from <= end <= blocks.size
    and band_size - 1 <= end - from <= band_size <= words.size
  proved require to <= blocks.size - band_size and (to == end or to == end - band_size)
  proved require are_valid(before)
  claim never panics
  claim blocks[..to] == (old blocks)[..to] and are_valid(blocks[to..][..band_size])
  claim block.are_steps(before, blocks[to..][..band_size], words, result) and result[0] == rising

  spec band = extended(blocks[from..end], band_size)
  spec var carries: List<Deltas> = [rising]
  proof block.constant_slopes()
  var horizontal = rising
  for index in 0..band_size {
    invariant blocks[..to] == (old blocks)[..to] and horizontal.is_valid()

    // Even in place, no block is overwritten before it has been read.
    invariant every at in from + index..end { blocks[at] == (old blocks)[at] }
    invariant carries.size == index + 1 and carries[0] == rising and carries[index] == horizontal
    invariant every done in 0..index {
      blocks[to + done].is_valid()
        and block.is_step(
          band[done],
          blocks[to + done],
          words[done],
          carries[done],
          carries[done + 1],
        )
    }

    var vertical = if from + index < end { blocks[from + index] } else { rising }
    prove vertical == band[index]
    horizontal = block.advance(edit vertical, words[index], horizontal)
    blocks[to + index] = vertical
    spec carries = carries + [horizontal]
  }

  proof_only(carries)
}

// The number of blocks whose cells in a column are all too far above the diagonal to matter.
fn blocks_above(column: Size, errors: Size) -> Size { max(column - errors - 1, 0) / block_size }

// Whether the pattern's last `positions` turn into the last `symbols` with at most `errors` edits.
inline fn Alignment.is_within(self, positions: Size, symbols: Size, errors: Int) -> Bool {
  require errors <= @errors
  proved require @has_columns(@length)
    and symbols <= @length
    and (@stride > 0 or symbols == @length)
  proved require positions <= @target.search.masks.size <= 1 << 48
  claim never panics
  claim result == (@target.cell(positions, symbols) <= errors)

  if (positions - symbols).abs() > errors { return false }
  skipped = min(blocks_above(symbols, @errors), @passed.size)
  top = symbols + if skipped > 0 { @passed[skipped - 1] } else { 0 }
  proof {
    offsets_rise(@stride, symbols, @length)
    cell_at(
      @target,
      symbols,
      skipped,
      top,
      band_in(@blocks, @stride, @band_size, symbols),
      positions,
    )
  }

  band = @blocks[symbols * @stride..][..@band_size]
  top + rise_of(band, positions - skipped * block_size) <= errors
}

// The sum of the differences in a band's first rows.
inline fn rise_of(band: [Deltas], rows: Size) -> Int {
  proved require rows <= block_size * band.size
  claim never panics
  claim result == height(band, rows)

  var sum = 0
  for index in 0..rows.ceil_div(block_size) {
    invariant sum == height(band, min(index * block_size, rows))

    proof height_in_block(band, index, min(rows - index * block_size, block_size))
    sum += band[index].rise(min(rows - index * block_size, block_size))
  }

  sum
}

// Chooses what to do about a mismatch, with this many positions of the pattern and symbols of the
// stretch to go, so that the rest can still be done with the errors that are left.
internal fn Alignment.repair(self, positions: Size, symbols: Size, errors: Int) -> Repair {
  require positions >= 1, symbols >= 1
  spec size = @target.search.masks.size
  proved require @is_of(@target.search, @target.end) and positions <= size and symbols <= @length
  proved require errors == @target.cell(positions, symbols) <= @errors
  proved require not @target.search.matches(size - positions, @target.end - symbols)
  claim never panics
  claim errors - 1 == match result {
    :substitute => @target.cell(positions - 1, symbols - 1)
    :delete => @target.cell(positions - 1, symbols)
    :insert => @target.cell(positions, symbols - 1)
  }

  proof peel_front(
    @target.search,
    @target.search.masks.size - positions,
    @target.end - symbols,
    @target.search.masks.size,
    @target.end,
  )
  if @is_within(positions - 1, symbols - 1, errors - 1) { return :substitute }
  if @is_within(positions - 1, symbols, errors - 1) { :delete } else { :insert }
}
