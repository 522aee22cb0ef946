// One Finder or ListFinder can search many streams, if it's finished after each.

import approx { Entry, Finder, ListFinder, ListHit, Overlaps, Pattern }
import random
import ./cases { Case, ListCase }
import ./helpers { shown }

type Reader { finder: Finder<Char> }

test "a hit isn't given again after `finish`" {
  var reader = Reader { finder: Finder(approx.text_pattern("alarm"), 1) }
  expect reader.finder.push("an alxrm".char_list()).is_empty()
  expect shown(reader.finder.finish()) == "3..8 al[a>x]rm"
  expect reader.finder.finish().is_empty()
  expect reader.finder.push("no more today".char_list()).is_empty()
  expect reader.finder.finish().is_empty()
}

test "the next stream has the same sets and overlaps, and none of the old symbols" {
  overlaps = each(Overlaps.all)
  var pattern = approx.text_pattern("alarm")
  pattern.allow(0, ['A'])
  var finder = Finder(pattern, 1, overlaps)
  expect finder.push("..ala".char_list()).is_empty()
  expect finder.finish().is_empty()

  hits = finder.push("rm Alarm".char_list())
  match overlaps {
    :tidy | :tidy_and_widen => expect shown(hits) == "3..8 Alarm"
    :keep_all => expect shown(hits) == "3..7 Alar[-m], 3..8 Alarm"
  }

  expect finder.finish().is_empty()
}

test "finishing a copy leaves the original as it was" {
  var finder = Finder(approx.text_pattern("alarm"), 1)
  expect finder.push("an alar".char_list()).is_empty()
  var copied = copy finder
  expect shown(copied.finish()) == "3..7 alar[-m]"
  expect shown(finder.push(['m'])) == "3..8 alarm"
}

test "a seed at the end of a long stream makes no hit in the next" {
  dots = ".".repeat(100_000)
  var finder = Finder(approx.byte_pattern("harbour master"), 2)
  expect finder.push("{dots}harbour".bytes).is_empty()
  expect finder.finish().is_empty()

  hits = finder.push(" master{dots}harbor master".bytes) + finder.finish()
  expect hits.map(hit => (hit.start, hit.end, hit.errors)) == [(100_007, 100_020, 1)]
}

// Cuts the case's stream into documents, often in the middle of a hit. One Finder searches them
// all, and has to answer each call as one does that's new for that document.
fn check_documents(case: Case, seed: u64, overlaps: Overlaps) {
  for pattern in case.patterns() {
    var used = Finder(pattern, case.max_errors, overlaps)
    var rng = random.new(seed), rest = case.stream[..]
    while not rest.is_empty() {
      longest = [2 * case.positions.size, case.stream.size / 2][rng.below(2)]
      document = Case { ..case, stream: rest.first_items(rng.below(longest + 1)) }
      rest = rest[document.stream.size..]

      var fresh = Finder(pattern, case.max_errors, overlaps)
      for chunk in document.chunks(u64(rng.below(1_000))) {
        expect used.push(chunk) == fresh.push(chunk)
      }

      expect used.finish() == fresh.finish()
    }
  }
}

test "a finished finder answers every call as a new one would" (
  seed: u64,
  size: u8,
  overlaps: Overlaps,
) {
  pattern_size = if size > 240 { 130 } else { Int(size) % 20 + 1 }
  check_documents(cases.random_case(seed, pattern_size, 400), seed, overlaps)
}

test "so does one whose streams are long enough to look for seeds in" {
  (size, overlaps) = (each(4, 14, 70), each(Overlaps.all))
  for seed in u64(0)..4 {
    check_documents(cases.sparse_case(seed, size, 30_000), seed, overlaps)
  }
}

fn words(text: Str) -> List<Text> { text.words().map(word => "{word}") }

fn summed_up(hits: [ListHit<Text>]) -> List<Text> {
  hits.map(ListHit { place, hit } => "#{place} {hit.start}..{hit.end} with {hit.errors}")
}

test "one list of phrases searches several transcripts" {
  var call = Pattern.of(words("call the harbour master"))
  call.allow(0, ["ring"])
  var finder = ListFinder([
    Entry { pattern: call, max_errors: 1 },
    Entry { pattern: Pattern.of(words("ring the bell")), max_errors: 1 },
  ])

  expect summed_up(finder.push(words("please ring the harbour master"))) == ["#0 1..5 with 0"]
  expect finder.finish().is_empty()
  expect finder.push(words("call the harbour")).is_empty()
  expect summed_up(finder.finish()) == ["#0 0..3 with 1"]
  expect summed_up(finder.push(words("master ring a bell")) + finder.finish()) == ["#1 1..4 with 1"]
}

test "a finished search for a list answers every call as a new one would" (
  seed: u64,
  size: u8,
  overlaps: Overlaps,
) {
  case = cases.random_list(seed, Int(size) % 20 + 1, if size > 240 { 8_000 } else { 400 })
  entries = case.entries(seed)
  var used = ListFinder(entries, overlaps), rng = random.new(seed), rest = case.stream[..]
  while not rest.is_empty() {
    longest = [20, case.stream.size / 2][rng.below(2)]
    document = ListCase { ..case, stream: rest.first_items(rng.below(longest + 1)) }
    rest = rest[document.stream.size..]

    var fresh = ListFinder(entries, overlaps)
    for chunk in document.chunks(u64(rng.below(1_000))) {
      expect used.push(chunk) == fresh.push(chunk)
    }

    expect used.finish() == fresh.finish()
  }
}
