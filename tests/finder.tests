import approx { Finder, Overlaps, Pattern }
import ./cases { Case }
import ./helpers { check_edits, span_of }
import ./model { Position, Span }

// Searches the stream in chunks, and checks that this finds the same as one call on all of it.
fn search(case: Case, seed: u64, overlaps: Overlaps) -> List<Span> {
  patterns = case.patterns()
  hits = patterns[0].find_in(case.stream, case.max_errors, overlaps)
  for pattern in patterns {
    var finder = Finder(pattern, case.max_errors, overlaps)
    expect case.chunks(seed).flat_map(chunk => finder.push(chunk)) + finder.finish() == hits
  }

  for hit in hits { check_edits(case, hit) }

  // The model's edits are slow, so only a sample of them is compared.
  sample_step = hits.size / 4 + 1
  for index in 0..hits.size by sample_step {
    hit = hits[index]
    expect hit.edits == model.edits(case.positions, case.stream[hit.start..hit.end])
  }

  hits.map(span_of)
}

fn check_hits(case: Case, seed: u64) {
  all = search(case, seed, :keep_all)
  expect all == model.all_hits(case.positions, case.max_errors, case.stream)

  tidied = search(case, seed, :tidy)
  expect tidied == model.tidy(all)

  // Whatever the rule, no symbol is reported twice, and no hit is lost without one as good in its
  // place.
  for index in 1..tidied.size { expect tidied[index - 1].end <= tidied[index].start }
  for hit in all {
    expect tidied.any(kept => kept.overlaps(hit) and kept.errors <= hit.errors)
  }
}

fn tidied(pattern: Str, max_errors: Size, stream: Str) -> List<(Int, Int, Int)> {
  hits = Pattern.of(pattern.bytes).find_in(stream.bytes, max_errors)
  hits.map(hit => (hit.start, hit.end, hit.errors))
}

test tidied {
  "hello", 2, "..hello.."               => [(2, 7, 0)]
  "hello", 2, ""                        => []
  // Hits that only touch are both kept.
  "hello", 1, "helloellohello"          => [(0, 5, 0), (5, 9, 1), (9, 14, 0)]
  // On a tie, the first to end wins.
  "aa", 0, "aaaaa"                      => [(0, 2, 0), (2, 4, 0)]
  "hello", 1, "hellx"                   => [(0, 4, 1)]
  // A better hit displaces an earlier one.
  "abcab", 1, "axcabcab"                => [(3, 8, 0)]
  // The middle hit is displaced by the last, so it can't displace the first.
  "abcdefab", 2, "abxxefabcxefabcdefab" => [(0, 8, 2), (12, 20, 0)]
  // An allowance that covers the whole pattern is fine. The first y's hit is "aby", which loses.
  "ab", 1 << 56, "xabyy"                => [(0, 1, 2), (1, 3, 0), (4, 5, 2)]
  // Even then, position 0 is no ending.
  "ab", 2, ""                           => []
}

test "tidying may keep only one of two occurrences that run together" {
  expect tidied("stats", 1, "statstats") == [(0, 5, 0)]
  all = approx.byte_pattern("stats").find_in("statstats".bytes, 1, :keep_all)
  expect all.filter(hit => hit.errors == 0).map(hit => (hit.start, hit.end)) == [(0, 5), (4, 9)]
}

test "a hit is reported as soon as no later one could overlap it" {
  var finder = Finder(Pattern.of("hello".bytes), 1)
  expect finder.push("hallo....".bytes).is_empty()
  expect finder.push(".".bytes).map(span_of) == [Span { start: 0, end: 5, errors: 1 }]
  expect finder.finish().is_empty()
}

test "a chain of ever better hits is settled from its far end" (seed: u64) {
  // Each copy shares its last two symbols with the next, which has one error fewer.
  pattern = "abcdefghijklmnopqrstab"
  var stream: List<u8> = ['a', 'b']
  for errors in reverse 0..8 {
    stream.extend(concat(["x".repeat(errors), pattern[2 + errors..]]))
  }

  positions = pattern.bytes.map(symbol => Position { symbol })
  case = Case { positions, max_errors: 7, stream }
  check_hits(case, seed)
  expect search(case, seed, :tidy).map(hit => hit.errors) == [6, 4, 2, 0]
}

test "a hit's edits name the symbols on both sides" {
  var pattern = Pattern.of("abcdefgh".char_list())
  pattern.allow(0, ['A'])
  var finder = Finder(pattern, 3, :keep_all)
  expect finder.push("..Axc".char_list()).is_empty()
  hit = try finder.push("_defh".char_list()).last()
  expect (hit.start, hit.end, hit.errors) == (2, 10, 3)
  expect hit.edits[..4] == [:keep('A'), :substitute('b', 'x'), :keep('c'), :insert('_')]
  expect hit.edits[4..] == [:keep('d'), :keep('e'), :keep('f'), :delete('g'), :keep('h')]
}

test "every small search agrees with the model" {
  for index, case in cases.small_cases(6) { check_hits(case, u64(index)) }
}

test "a search agrees with the model, however it's chunked" (seed: u64, size: u8) {
  check_hits(cases.random_case(seed, Int(size) % 20 + 1, 200), seed)
}

test "so does one for a pattern that's longer than a machine word" {
  size = each(64, 65, 130)
  for seed in u64(0)..8 { check_hits(cases.random_case(seed, size, 300), seed) }
}

test "so does one whose stream is longer than the pieces that it's worked on in" {
  for seed in u64(0)..4 {
    case = cases.random_case(seed, 12, 40_000)
    check_hits(Case { ..case, max_errors: 1 }, seed)
  }
}

test "so does one whose pattern is many words longer than its errors reach" (seed: u64) {
  set_time_limit(120s)
  case = cases.random_case(seed, 330, 700)
  check_hits(Case { ..case, max_errors: min(case.max_errors, 70) }, seed)
}

// These run along the very edge of the band in which a start is looked for.
test "a long hit may have all its insertions or deletions in one place" {
  errors = each(1, 31, 32, 33, 64)
  at = each(70, 128, 200)
  symbols = List.filled_by(400, position => u8(1 + position * position % 251))
  stream = if each(true, false) {
    symbols[..at] + List.filled(errors, u8(0)) + symbols[at..]
  } else {
    symbols[..at] + symbols[at + errors..]
  }

  case = Case { positions: symbols.map(symbol => Position { symbol }), max_errors: errors, stream }
  expect search(case, 0, :tidy) == [Span { start: 0, end: stream.size, errors }]
}
