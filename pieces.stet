// Proves what seeds.stet relies on: every hit has a piece with no error in it, whose partner and
// whose section have few. None of this runs.

import ./search { Occurrence, Search, hit_is_best, join }

// The pattern's first `rows` positions, cut into `count` pieces. The longer ones come last.
internal spec data Cuts { rows: Int, count: Int }

internal spec fn cuts_of(pattern_size: Int, allowance: Int) -> Cuts {
  Cuts { rows: min(pattern_size, 8 * (allowance + 1)), count: allowance + 1 }
}

internal spec fn Cuts.are_usable(self) -> Bool {
  1 <= @count <= 64 and 2 * @count <= @rows <= 8 * @count
}

internal spec fn Cuts.size_of(self, index: Int) -> Int {
  opaque

  claim if @are_usable() and 0 <= index < @count { 2 <= result <= 8 }

  (@rows + index) / max(@count, 1)
}

// The row at which a piece starts.
internal spec fn Cuts.top(self, index: Int) -> Int {
  decreases max(index, 0)

  if index <= 0 { 0 } else { @top(index - 1) + @size_of(index - 1) }
}

// If there are too few pieces for two sections, they all count as one.
internal spec fn Cuts.last_section(self) -> Int { max(@count / 4 - 1, 0) }
internal spec fn Cuts.section_of(self, index: Int) -> Int { min(index / 4, @last_section()) }

// The first piece that's after a section.
internal spec fn Cuts.past(self, section: Int) -> Int {
  if section < @last_section() { 4 * section + 4 } else { @count }
}

proof fn top_by_formula(cuts: Cuts, index: Int) {
  spec shorter = cuts.count - cuts.rows % cuts.count

  require cuts.are_usable(), 0 <= index <= cuts.count
  decreases index

  claim cuts.top(index) == cuts.rows / cuts.count * index + max(index - shorter, 0)

  if index == 0 { return }
  top_by_formula(cuts, index - 1)
  prove cuts.size_of(index - 1)
    == cuts.rows / cuts.count + Int(index > cuts.count - cuts.rows % cuts.count)
}

// These pieces lie among the rows, and each has from two to eight of them.
internal proof fn pieces_fit(cuts: Cuts, first: Int, past: Int) {
  require cuts.are_usable(), 0 <= first <= past <= cuts.count
  claim 0 <= cuts.top(first) <= cuts.top(past) <= cuts.rows
  claim 2 * (past - first) <= cuts.top(past) - cuts.top(first) <= 8 * (past - first)

  top_by_formula(cuts, cuts.count)
}

// Where the fewest edits for some rows have got to before they deal with the last of them.
spec fn before_last_row(search: Search, start: Int, row: Int, end: Int) -> Int {
  decreases max(end - start, 0)
  claim if row >= 1 and start <= end {
    start <= result <= end
      and search.distance(0, start, row - 1, result) + search.distance(row - 1, result, row, end)
        <= search.distance(0, start, row, end)
  }

  errors = search.distance(0, start, row, end)
  if end <= start or errors == search.distance(0, start, row - 1, end) + 1 { return end }
  if errors != search.distance(0, start, row, end - 1) + 1 { return end - 1 }
  before_last_row(search, start, row, end - 1)
}

// Where one best way of editing the pattern into a hit has got to after some rows.
internal spec fn reached(hit: Occurrence, row: Int) -> Int {
  decreases max(hit.search.masks.size - row, 0)

  if row >= hit.search.masks.size { return hit.end }
  before_last_row(hit.search, hit.start(), row + 1, reached(hit, row + 1))
}

// The errors that it has made by then.
internal spec fn spent(hit: Occurrence, row: Int) -> Int {
  hit.search.distance(0, hit.start(), row, reached(hit, row))
}

proof fn is_inside(hit: Occurrence, row: Int) {
  require hit.search.ends_at(hit.end), 0 <= row <= hit.search.masks.size
  decreases hit.search.masks.size - row
  claim hit.start() <= reached(hit, row) <= hit.end

  if row < hit.search.masks.size { is_inside(hit, row + 1) }
}

// Any rows fit their part of the hit with the errors that were made there.
internal proof fn part_fits(hit: Occurrence, top: Int, row: Int) {
  require hit.search.ends_at(hit.end), 0 <= top <= row <= hit.search.masks.size
  decreases row
  claim hit.start() <= reached(hit, top) <= reached(hit, row) <= hit.end
  claim hit.search.distance(top, reached(hit, top), row, reached(hit, row))
    <= spent(hit, row) - spent(hit, top)

  is_inside(hit, row)
  if row == top { return }
  part_fits(hit, top, row - 1)
  join(hit.search, top, reached(hit, top), row - 1, reached(hit, row - 1), row, reached(hit, row))
}

// So a hit starts and ends within the allowance of where any of its rows would put it.
internal proof fn hit_is_near(hit: Occurrence, row: Int) {
  spec origin = reached(hit, row) - row

  require hit.search.ends_at(hit.end), 0 <= row <= hit.search.masks.size

  claim 0 <= spent(hit, row) <= hit.search.allowance
  claim max(origin - hit.search.allowance, 0) <= hit.start()
  claim hit.end <= origin + hit.search.masks.size + hit.search.allowance

  hit_is_best(hit.search, hit.end)
  part_fits(hit, row, hit.search.masks.size)
}

internal spec fn cuts_for(hit: Occurrence) -> Cuts {
  cuts_of(hit.search.masks.size, hit.search.allowance)
}

// The errors that are made before a piece.
internal spec fn spent_before(hit: Occurrence, index: Int) -> Int {
  spent(hit, cuts_for(hit).top(index))
}

// The first section from this one on that has fewer errors than pieces.
spec fn good_section(hit: Occurrence, section: Int) -> Int {
  decreases max(cuts_for(hit).count - section, 0)
  claim if 0 <= section <= cuts_for(hit).last_section()
      and spent_before(hit, 4 * section) >= 4 * section {
    section <= result <= cuts_for(hit).last_section()
      and (spent_before(hit, cuts_for(hit).count) >= cuts_for(hit).count
        or has_few_errors(hit, 4 * result, cuts_for(hit).past(result)))
  }

  if section >= cuts_for(hit).last_section() or has_few_errors(hit, 4 * section, 4 * section + 4) {
    return section
  }

  good_section(hit, section + 1)
}

internal spec fn has_few_errors(hit: Occurrence, first: Int, past: Int) -> Bool {
  spent_before(hit, past) - spent_before(hit, first) < past - first
}

// A whole piece of the first pair from this one on that has fewer than two errors. If there's none,
// it's the piece that's left over.
spec fn good_piece(hit: Occurrence, first: Int, past: Int) -> Int {
  decreases max(past - first, 0)

  if first + 1 >= past { return first }
  if not has_few_errors(hit, first, first + 2) { return good_piece(hit, first + 2, past) }
  if has_few_errors(hit, first, first + 1) { first } else { first + 1 }
}

// The piece has no errors, and the pieces that its flank is taken from have few.
internal spec fn is_good_piece(hit: Occurrence, index: Int) -> Bool {
  has_few_errors(hit, index, index + 1)
    and if index % 2 == 1 {
      has_few_errors(hit, index - 1, index + 1)
    } else if index + 1 < cuts_for(hit).count {
      has_few_errors(hit, index, index + 2)
    } else {
      has_few_errors(hit, max(index - 2, 0), index + 1)
    }
}

internal spec fn is_seeded(hit: Occurrence) -> Bool {
  hit.search.ends_at(hit.end) and cuts_for(hit).are_usable()
}

internal proof fn errors_add_up(hit: Occurrence, first: Int, past: Int) {
  require is_seeded(hit), 0 <= first <= past <= cuts_for(hit).count
  claim 0 <= spent_before(hit, first) <= spent_before(hit, past) <= hit.search.allowance

  pieces_fit(cuts_for(hit), first, past)
  part_fits(hit, cuts_for(hit).top(first), cuts_for(hit).top(past))
  hit_is_near(hit, cuts_for(hit).top(past))
}

proof fn piece_is_good(hit: Occurrence, first: Int, past: Int) {
  spec index = good_piece(hit, first, past)

  require is_seeded(hit), 0 <= first < past <= cuts_for(hit).count, has_few_errors(hit, first, past)
  require first % 2 == 0, past % 2 == 0 or past == cuts_for(hit).count
  require first + 1 < past or has_few_errors(hit, max(first - 2, 0), past)
  decreases past - first

  claim first <= index < past and is_good_piece(hit, index)

  if first + 1 < past and not has_few_errors(hit, first, first + 2) {
    piece_is_good(hit, first + 2, past)
  }
}

// The piece that's the hit's seed.
internal spec fn seed_of(hit: Occurrence) -> Int {
  opaque

  section = good_section(hit, 0)
  good_piece(hit, 4 * section, cuts_for(hit).past(section))
}

// Where that seed ends in the stream.
internal spec fn seed_end(hit: Occurrence) -> Int {
  opaque

  reached(hit, cuts_for(hit).top(seed_of(hit) + 1))
}

internal proof fn hit_has_seed(hit: Occurrence) {
  spec cuts = cuts_for(hit)
  spec section = cuts.section_of(seed_of(hit))

  require is_seeded(hit)

  claim 0 <= seed_of(hit) < cuts.count and is_good_piece(hit, seed_of(hit))
  claim has_few_errors(hit, 4 * section, cuts.past(section))
  claim seed_end(hit) == reached(hit, cuts.top(seed_of(hit) + 1))

  errors_add_up(hit, 0, cuts_for(hit).count)
  good = good_section(hit, 0)
  piece_is_good(hit, 4 * good, cuts_for(hit).past(good))
}

internal proof fn seed_is_inside(hit: Occurrence) {
  require is_seeded(hit)
  claim 0 <= hit.start() < seed_end(hit) <= hit.end <= hit.start() + hit.search.longest_hit()

  hit_has_seed(hit)
  hit_is_best(hit.search, hit.end)
  pieces_fit(cuts_for(hit), 0, seed_of(hit) + 1)
  part_fits(hit, cuts_for(hit).top(seed_of(hit)), cuts_for(hit).top(seed_of(hit) + 1))
}

// Rows that fit a stretch with no errors match it symbol for symbol.
internal proof fn exact_matches(search: Search, top: Int, start: Int, row: Int, end: Int) {
  require top <= row, start <= end, search.distance(top, start, row, end) == 0
  decreases row - top
  claim end - start == row - top and every at in top..row { search.matches(at, start + at - top) }

  if row > top { exact_matches(search, top, start, row - 1, end - 1) }
}
