// Widened searches have to give the hits that the model does, and give them in time.

import approx { Entry, Finder, Hit, ListFinder, ListHit }
import ./cases { Case, ListCase }
import ./helpers { check_edits }
import ./model { Listed }

// Returns the widened hits, which are the model's.
fn check_hits(case: ListCase, entries: [Entry<u8>]) -> List<ListHit<u8>> {
  plain = approx.find_list_in(entries, case.stream)
  wide = approx.find_list_in(entries, case.stream, :tidy_and_widen)
  expect wide.map(found => found.hit) == model.widen(plain.map(found => found.hit), case.stream)

  // Whatever the rule, each is still the same hit and true of its stretch, and none overlap.
  expect wide.size == plain.size
  for index, ListHit { place, hit } in wide {
    before = plain[index].hit
    expect place == plain[index].place and hit.errors == before.errors
    expect hit.start <= before.start and before.end <= hit.end
    expect index == 0 or wide[index - 1].hit.end <= hit.start
    check_edits(case.alone(place), hit)
  }

  wide
}

// After each push, a widened search has given all that a plain one has, but for a hit that waits.
fn check_list(case: ListCase, seed: u64) {
  entries = case.entries(seed)
  wide = check_hits(case, entries)
  all = model.all_list_hits(case.list, case.stream).map(hit => hit.span)
  longest_hit = case.list
      .map(Listed { positions, max_errors } => { positions.size + min(max_errors, positions.size) })
      .max()
    else 0

  var plain = ListFinder(entries), widening = ListFinder(entries, :tidy_and_widen)
  var chosen = List<ListHit<u8>>(), given = List<ListHit<u8>>(), pushed = 0
  for chunk in case.chunks(seed) {
    chosen.append(plain.push(chunk))
    given.append(widening.push(chunk))
    pushed += chunk.size
    waits = chosen.last() is some(last) and model.waits_to_widen(last.hit, all, longest_hit, pushed)
    expect given.size == chosen.size - Int(waits)
  }

  expect given + widening.finish() == wide
}

// The same for one pattern. A list of one gives the same hits, and none later.
fn check_alone(case: Case, seed: u64) {
  Case { positions, max_errors, stream } = case
  all = model.all_hits(positions, max_errors, stream)
  longest_hit = positions.size + min(max_errors, positions.size)
  for pattern in case.patterns() {
    entries: List<Entry<u8>> = [Entry { pattern, max_errors }]
    wide = check_hits(ListCase { list: [Listed { positions, max_errors }], stream }, entries)

    var plain = Finder(pattern, max_errors), widening = Finder(pattern, max_errors, :tidy_and_widen)
    var listed = ListFinder(entries, :tidy_and_widen), listed_count = 0
    var chosen = List<Hit<u8>>(), given = List<Hit<u8>>(), pushed = 0
    for chunk in case.chunks(seed) {
      chosen.append(plain.push(chunk))
      given.append(widening.push(chunk))
      listed_count += listed.push(chunk).size
      pushed += chunk.size
      waits = chosen.last() is some(last) and model.waits_to_widen(last, all, longest_hit, pushed)
      expect given.size == chosen.size - Int(waits) and listed_count >= given.size
    }

    given.append(widening.finish())
    expect given == wide.map(found => found.hit)
    expect given == pattern.find_in(stream, max_errors, :tidy_and_widen)
  }
}

test "every small search is widened as the model says" {
  set_time_limit(120s)
  for index, case in cases.small_cases(7) { check_alone(case, u64(index)) }
}

test "so is a larger one, however it's chunked" (seed: u64, size: u8) {
  pattern_size = if size > 240 { 130 } else { Int(size) % 20 + 1 }
  check_alone(cases.random_case(seed, pattern_size, 300), seed)
}

test "so is one whose stream is long enough for seeds, and for several pieces" {
  set_time_limit(120s)
  for seed in u64(0)..4 { check_alone(cases.sparse_case(seed, 14, 20_000), seed) }
}

test "a hit is widened wherever a piece ends, though the chunk goes on" {
  padding = 16_384 - each(0..24)
  stream = "{".".repeat(padding)}WarrantY{".".repeat(30)}".bytes.list()
  positions = "warranty".bytes.map(symbol => model.Position { symbol })
  check_alone(Case { positions, max_errors: 2, stream }, 0)
}

test "every small search for a list is widened as the model says" {
  set_time_limit(120s)
  for index, case in cases.small_lists(5) { check_list(case, u64(index)) }
}

test "so is a larger list, however it's chunked" (seed: u64, size: u8) {
  check_list(cases.random_list(seed, Int(size) % 20 + 1, 150), seed)
}

// The second pattern's hit starts inside "hell", and only ends once that has been chosen.
test "a list's hit doesn't wait to be widened for a later one that overlaps it" {
  list = [("hello", 1), ("labcdefg", 3)].map(((text, max_errors)) => {
    Listed { positions: text.bytes.map(symbol => model.Position { symbol }), max_errors }
  })

  stream = "hellabc...defg{".".repeat(20)}".bytes.list()
  check_list(ListCase { list, stream }, u64(each(0..8)))
}

test "so is a list whose stream is longer than the pieces that it's worked on in" {
  set_time_limit(120s)
  for seed in u64(0)..4 {
    var case = cases.random_list(seed, 24, 10_000)
    for edit listed in case.list { listed.max_errors = listed.positions.size / 4 }
    check_list(case, seed)
  }
}
