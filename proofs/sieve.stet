// Why no hit passes through the symbols that the lanes clear.

part of sieve

// The ranges are in order, and no two of them touch.
internal spec fn are_apart(ranges: [Range]) -> Bool {
  (every range in ranges { range.from <= range.to }) and every later in 0..ranges.size {
    every index in 0..later { ranges[index].to < ranges[later].from }
  }
}

// One of the ranges has all of this stretch.
internal spec fn covers(ranges: [Range], from: Int, to: Int) -> Bool {
  any range in ranges { range.from <= from and to <= range.to }
}

// Where the symbols that are being sieved start in the search's stream.
internal spec data Place { search: Search, start: Int }

internal spec fn Place.holds(self, masks: Masks, allowance: Int, classes: [Class]) -> Bool {
  identical(@search.masks, masks)
    and @search.allowance == allowance
    and @search.has_at(@start, classes)
}

spec fn Place.rows(self) -> Int { min(@search.masks.size, block_size) }

// After this symbol, the first block's last row is over the allowance.
internal spec fn Place.is_quiet(self, at: Int) -> Bool {
  @search.cell(0, @rows(), @start + at + 1) > @search.allowance
}

// Where a lane starts. The cases keep products of two unknowns out of the proof.
spec fn stripe(lane: Int, size: Int) -> Int {
  claim if 0 <= lane < lanes { result == lane * size }

  match lane {
    0 => 0
    1 => size
    2 => 2 * size
    3 => 3 * size
    4 => 4 * size
    5 => 5 * size
    6 => 6 * size
    else => 7 * size
  }
}

spec fn Place.are_quiet(self, stripe: Int, from: Int, to: Int) -> Bool {
  every at in stripe + from..stripe + to { @is_quiet(at) }
}

// Each symbol in this part of a stripe is quiet, or else its group is listed.
spec fn Place.is_sieved(self, groups: [Size], stripe: Int, from: Int, to: Int) -> Bool {
  every at in stripe + from..stripe + to { @is_quiet(at) or groups.has(at - at % group_size) }
}

// A lane holds the first block of a scan that began with its stripe.
spec fn Place.is_lane(self, stripe: Int, at: Int, plus: u64, minus: u64, excess: Int) -> Bool {
  opaque

  origin = @start + stripe
  bottom = excess + @search.allowance + 1
  first_agrees(@search, origin, origin + at, Deltas { plus, minus }, bottom, @rows())
}

proof fn lane_starts(place: Place, stripe: Int) {
  claim place.is_lane(
    stripe,
    0,
    rising.plus,
    rising.minus,
    place.rows() - 1 - place.search.allowance,
  )

  block.rising_agrees(place.search, place.start + stripe, place.rows())
}

// Once it has warmed up, a lane is as good as a scan from the start of the stream.
proof fn lane_moves(
  place: Place,
  stripe: Int,
  at: Int,
  before: Deltas,
  after: Deltas,
  word: u64,
  carry: Deltas,
  excess: Int,
) {
  spec origin = place.start + stripe
  spec rows = place.rows()
  spec next = excess + carry.slope(rows - 1)

  require place.is_lane(stripe, at, before.plus, before.minus, excess)
  require origin >= 0,
    at >= 0,
    origin + at < place.search.stream.size,
    place.search.allowance < rows
  require place.search.masks.is_word(word, place.search.stream[origin + at], 0)
  require if before.is_valid() {
    after.is_valid() and block.is_step(before, after, word, level, carry)
  }

  claim place.is_lane(stripe, at + 1, after.plus, after.minus, next) and -128 <= next <= 64
  claim if at >= rows + place.search.allowance and next >= 0 { place.is_quiet(stripe + at) }

  block.first_moves(place.search, origin, origin + at, before, after, word, carry, rows)
  agrees_at(place.search, origin, origin + at + 1, [after], rows, rows)
  later_origin(place.search, 0, origin, rows, origin + at + 1)
}

proof fn stripes_fill(place: Place, groups: [Size], head: Int, size: Int) {
  require every lane in 0..lanes {
    place.is_sieved(groups, stripe(lane, size), head, head + size)
  }

  claim place.is_sieved(groups, 0, head, head + lanes * size)
}
