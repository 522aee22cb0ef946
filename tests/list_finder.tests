// Which hits a search for a list of patterns gives.

import approx { Entry, ListFinder, ListHit }
import ./cases { ListCase }
import ./model { ListSpan, Span }

fn entries_of(list: [(Str, Size)]) -> List<Entry<Char>> {
  list.map(((text, max_errors)) => Entry { pattern: approx.text_pattern(text), max_errors })
}

fn shown(hits: [ListHit<Char>]) -> List<Text> {
  hits.map(ListHit { place, hit } => "#{place} {hit.start}..{hit.end} {hit.show()}")
}

test "all hits come with their last symbol, by end and then by place" {
  var finder = ListFinder(entries_of([("bc", 0), ("abc", 1)]))
  expect shown(finder.push(['a', 'b'])) == ["#1 0..2 ab[-c]"]
  expect shown(finder.push(['c'])) == ["#0 1..3 bc", "#1 0..3 abc"]
}

fn spans_of(case: ListCase, hits: [ListHit<u8>]) -> List<ListSpan> {
  hits.map(ListHit { place, hit } => {
    span = Span { start: hit.start, end: hit.end, errors: hit.errors }
    ListSpan { place, size: case.list[place].positions.size, span }
  })
}

fn check_hits(case: ListCase, seed: u64) {
  entries = case.entries(seed)
  var finder = ListFinder(entries), all = List<ListHit<u8>>(), pushed = 0
  for chunk in case.chunks(seed) {
    hits = finder.push(chunk)
    expect hits.all(found => pushed < found.hit.end <= pushed + chunk.size)
    pushed += chunk.size
    all.append(hits)
  }

  expect spans_of(case, all) == model.all_list_hits(case.list, case.stream)

  // Each is the hit that its pattern has alone, with the same edits.
  for place, Entry { pattern, max_errors } in entries {
    alone = pattern.find_in(case.stream, max_errors, :keep_all)
    expect all.filter(found => found.place == place).map(found => found.hit) == alone
  }
}

test "every small search for a list agrees with the model" {
  set_time_limit(120s)
  for index, case in cases.small_lists(5) { check_hits(case, u64(index)) }
}

test "a search for a list agrees with the model, however it's chunked" (seed: u64, size: u8) {
  check_hits(cases.random_list(seed, Int(size) % 20 + 1, 150), seed)
}

test "so does one whose patterns are longer than a machine word" {
  for seed in u64(0)..8 { check_hits(cases.random_list(seed, 150, 400), seed) }
}

test "so does one whose stream is longer than the pieces that it's worked on in" {
  set_time_limit(120s)
  for seed in u64(0)..4 {
    var case = cases.random_list(seed, 24, 20_000)
    for edit listed in case.list { listed.max_errors = listed.positions.size / 6 }
    check_hits(case, seed)
  }
}
