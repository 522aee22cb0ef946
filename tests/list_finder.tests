// Which hits a search for a list of patterns gives.

import approx { Entry, ListFinder, ListHit, Overlaps }
import ./cases { ListCase, entries_of }
import ./helpers { find_each_way, shown_list, span_of }
import ./model { ListSpan }

test "all hits come with their last symbol, by end and then by place" {
  var finder = ListFinder(entries_of([("bc", 0), ("abc", 1)]), :keep_all)
  expect shown_list(finder.push(['a', 'b'])) == ["#1 0..2 ab[-c]"]
  expect shown_list(finder.push(['c'])) == ["#0 1..3 bc", "#1 0..3 abc"]
  expect finder.finish().is_empty()
}

fn tidied(list: [(Str, Int)], text: Str) -> List<Text> {
  shown_list(find_each_way(entries_of(list), text, :tidy))
}

test "a clean phrase isn't reported as a shorter one inside it" {
  list = [("Free Software", 2), ("Free Software Foundation", 4), ("Software", 1)]
  text = "The Free Software Foundation, Free Sofware."
  expect tidied(list, text) == ["#1 4..28 Free Software Foundation", "#0 30..42 Free Sof[-t]ware"]
  expect tidied([], text).is_empty()
}

test "each place gets the entry with the fewest errors, within its own allowance" {
  hits = tidied([("licensor", 2), ("licensee", 2), ("fee", 0)], "l1censee foe fee licensr")
  expect hits == ["#1 0..8 l[i>1]censee", "#2 13..16 fee", "#0 17..24 licens[-o]r"]
}

test "a clean short phrase beats a misread longer one that contains it" {
  hits = tidied([("License", 1), ("Public License", 2)], "Pub1ic License, Public Licemse")
  expect hits == ["#0 7..14 License", "#1 16..30 Public Lice[n>m]se"]
}

test "list order decides a tie on all else" {
  expect tidied([("cot", 1), ("cat", 1)], "cut cat") == ["#0 0..3 c[o>u]t", "#1 4..7 cat"]
  expect tidied([("cat", 1), ("cat", 1)], "cut cat") == ["#0 0..3 c[a>u]t", "#0 4..7 cat"]
}

test "before that come the earlier start, the longer pattern and the earlier end" {
  expect tidied([("bcd", 0), ("ab", 0)], "abcd") == ["#1 0..2 ab"]
  expect tidied([("abx", 1), ("abcx", 1)], "abc") == ["#1 0..3 abc[-x]"]
  expect tidied([("axcd", 1), ("abcx", 1)], "abcd") == ["#1 0..3 abc[-x]"]

  // It's the pattern's length that counts, and not the stretch's.
  expect tidied([("abcdef", 1), ("abcxdey", 1)], "abcxdef") == ["#1 0..6 abcxde[-y]"]
}

test "a hit that was dropped drops no other" {
  expect tidied([("xa", 0), ("aa", 0)], "xaaa") == ["#0 0..2 xa", "#1 2..4 aa"]
  expect tidied([("aa", 0)], "xaaa") == ["#0 1..3 aa"]
}

test "a part of a flawless phrase may be kept once the phrase is dropped" {
  list = [("the Free", 0), ("Free Software Foundation", 0), ("Software", 0)]
  expect tidied(list, "the Free Software Foundation") == ["#0 0..8 the Free", "#2 9..17 Software"]
}

test "a short pattern may tie with itself all through a longer one's wait" {
  set_time_limit(120s)
  var finder = ListFinder([
    Entry { pattern: approx.byte_pattern("Free Software Foundation"), max_errors: 4 },
    Entry { pattern: approx.byte_pattern("000"), max_errors: 1 },
  ])

  stream = "001".repeat(500_000)
  hits = stream.bytes.chunks(3_000).list().flat_map(chunk => finder.push(chunk)) + finder.finish()
  expect hits.size == 500_000
  for index, ListHit { place, hit } in hits {
    expect (place, hit.start, hit.end, hit.errors) == (1, 3 * index, 3 * index + 2, 1)
    expect hit.edits == [:keep('0'), :keep('0'), :delete('0')]
  }
}

test "an ending gets no second try" {
  list = [("abcd", 1), ("cdefgh", 1)]
  expect tidied(list, "abcdefgh") == ["#0 0..4 abcd"]
  expect tidied(list, "axcdefgh") == ["#1 2..8 cdefgh"]
}

fn spans_of(case: ListCase, hits: [ListHit<u8>]) -> List<ListSpan> {
  hits.map(ListHit { place, hit } => {
    ListSpan { place, size: case.list[place].positions.size, span: span_of(hit) }
  })
}

// Searches the stream in chunks, and checks that this finds the same as one call on all of it.
fn search(case: ListCase, seed: u64, overlaps: Overlaps) -> List<ListHit<u8>> {
  entries = case.entries(seed)
  var finder = ListFinder(entries, overlaps), hits = List<ListHit<u8>>(), pushed = 0
  for chunk in case.chunks(seed) {
    given = finder.push(chunk)
    if overlaps is :keep_all { expect given.all(found => found.hit.end > pushed) }
    pushed += chunk.size
    hits.append(given)
  }

  rest = finder.finish()
  expect overlaps is :tidy or rest.is_empty()
  expect hits + rest == approx.find_list_in(entries, case.stream, overlaps)
  hits + rest
}

fn check_hits(case: ListCase, seed: u64) {
  (all, kept) = (search(case, seed, :keep_all), search(case, seed, :tidy))
  expect spans_of(case, all) == model.all_list_hits(case.list, case.stream)
  expect spans_of(case, kept) == model.tidy_list(spans_of(case, all))

  // Each is the hit that its pattern has alone, with the same edits.
  expect kept.all(found => all.has(found))
  for place, Entry { pattern, max_errors } in case.entries(seed) {
    alone = pattern.find_in(case.stream, max_errors, :keep_all)
    expect all.filter(found => found.place == place).map(found => found.hit) == alone
  }

  // Whatever the rule, no symbol is reported twice, and no hit is lost without one as good in its
  // place.
  for index in 1..kept.size { expect kept[index - 1].hit.end <= kept[index].hit.start }
  for ListHit { hit, .. } in all {
    expect kept.any(ListHit { hit: given, .. } => {
      given.start < hit.end and hit.start < given.end and given.errors <= hit.errors
    })
  }
}

test "every small search for a list agrees with the model" {
  set_time_limit(120s)
  for index, case in cases.small_lists(5) { check_hits(case, u64(index)) }
}

test "a search for a list agrees with the model, however it's chunked" (seed: u64, size: u8) {
  check_hits(cases.random_list(seed, Int(size) % 20 + 1, 150), seed)
}

test "so does one whose patterns are longer than a machine word" {
  for seed in u64(0)..8 { check_hits(cases.random_list(seed, 150, 400), seed) }
}

test "so does one whose stream is longer than the pieces that it's worked on in" {
  set_time_limit(120s)
  for seed in u64(0)..4 {
    var case = cases.random_list(seed, 24, 20_000)
    for edit listed in case.list { listed.max_errors = listed.positions.size / 6 }
    check_hits(case, seed)
  }
}
