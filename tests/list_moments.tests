// Which `push` gives each tidied hit of a list.

import approx { Entry, Finder, ListFinder }
import ./cases { Case, ListCase, entries_of }
import ./helpers { shown_list }
import ./model

// Returns what each push gives, and then what `finish` does. A bar ends each chunk but the last.
fn answers(entries: [Entry<Char>], chunks: Str) -> List<Text> {
  var finder = ListFinder(entries)
  calls = chunks.split('|').map(chunk => finder.push(chunk.char_list())) + [finder.finish()]
  calls.map(hits => shown_list(hits).join(", "))
}

test "a flawless hit waits while it may be part of a longer one" {
  var finder = ListFinder(entries_of([("alarm", 1), ("alarm off", 1), ("motor", 1)]))
  expect finder.push("alarm".char_list()).is_empty()
  expect finder.push(" o".char_list()).is_empty()
  expect shown_list(finder.push(['n'])) == ["#0 0..5 alarm"]
  expect shown_list(finder.push(" motor".char_list())) == ["#2 9..14 motor"]
  expect finder.push(" alarm".char_list()).is_empty()

  var copied = copy finder
  expect shown_list(copied.finish()) == ["#0 15..20 alarm"]
  expect shown_list(finder.push(" off".char_list())) == ["#1 15..24 alarm off"]
}

test "without the longer pattern, it comes at once" {
  expect answers(entries_of([("alarm", 1), ("motor", 1)]), "alarm") == ["#0 0..5 alarm", ""]
}

test "it doesn't wait for a copy that's misread, or that starts after it does" {
  expect answers(entries_of([("bc", 0), ("abcd", 1)]), "xbc|d") == ["#0 1..3 bc", "", ""]
  expect answers(entries_of([("ab", 0), ("bcde", 1)]), "ab|cde") == ["#0 0..2 ab", "", ""]
}

test "several hits may wait inside one copy, and go on waiting inside the next" {
  entries = entries_of([("b", 0), ("ababc", 0)])
  expect answers(entries, "abab|a|x") == ["", "#0 1..2 b", "#0 3..4 b", ""]
  expect answers(entries, "abab|a|bc") == ["", "#0 1..2 b", "#1 2..7 ababc", ""]
}

test "hits that wait inside a long copy come with `finish`, which forgets that copy" {
  run = "ab".repeat(40)
  var finder = ListFinder(entries_of([("ab", 0), ("{run}!", 0)]))
  expect finder.push(run.char_list()).is_empty()

  var copied = copy finder
  expect shown_list(copied.finish()) == List.filled_by(40, at => "#0 {2 * at}..{2 * at + 2} ab")
  expect shown_list(finder.push(['!'])) == ["#1 0..81 {run}!"]

  expect copied.push(['a', 'b']).is_empty()
  expect shown_list(copied.push(['!'])) == ["#0 0..2 ab"]
}

test "a copy is exact if the longer pattern's sets accept it" {
  var entries = entries_of([("larm", 0), ("alarm off", 0)])
  entries[1].pattern.allow(0, ['A'])
  entries[1].pattern.allow_any(5)
  expect answers(entries, "Alarm|-|off") == ["", "", "#1 0..9 Alarm-off", ""]
}

test "a hit with errors waits for the longest pattern's length, or a flawless hit after it" {
  entries = entries_of([("cat", 1), ("motor", 0)])
  expect answers(entries, "cut....|.") == ["", "#0 0..3 c[a>u]t", ""]
  expect answers(entries, "cutca|t") == ["", "#0 0..3 c[a>u]t, #0 3..6 cat", ""]
}

fn check_moments(case: ListCase, seed: u64) {
  kept = model.tidy_list(model.all_list_hits(case.list, case.stream))
  moments = model.list_moments(case.list, case.stream)
  var finder = ListFinder(case.entries(seed)), pushed = 0, given = List<(Int, Int)>()
  for chunk in case.chunks(seed) {
    for found in finder.push(chunk) { given.push((found.place, found.hit.end)) }
    pushed += chunk.size
    due = kept[..moments.count(moment => moment <= pushed)]
    expect given == due.map(hit => (hit.place, hit.span.end))

    // Whatever the rule, no flawless hit is left waiting without a reason.
    for hit in kept[given.size..] {
      if hit.span.errors > 0 or hit.span.end > pushed { continue }
      expect model.is_in_unfinished_copy(hit, case.list, case.stream[..pushed])
    }
  }
}

test "every small search for a list gives its hits when the model does" {
  set_time_limit(120s)
  for index, case in cases.small_lists(5) { check_moments(case, u64(index)) }
}

test "so does a larger one, however it's chunked" (seed: u64, size: u8) {
  check_moments(cases.random_list(seed, Int(size) % 20 + 1, 150), seed)
}

test "so does one whose patterns are longer than a machine word" {
  set_time_limit(120s)
  seed = u64(each(0..30))
  check_moments(cases.random_list(seed, 200, 600), seed)
  check_moments(cases.list_with_run(seed), seed)
}

fn check_list_of_one(case: Case, seed: u64) {
  for pattern in case.patterns() {
    var alone = Finder(pattern, case.max_errors)
    var listed = ListFinder([Entry { pattern, max_errors: case.max_errors }])
    var wanted = List<approx.Hit<u8>>(), given = List<approx.Hit<u8>>()
    for chunk in case.chunks(seed) {
      wanted.append(alone.push(chunk))
      given.append(listed.push(chunk).map(found => found.hit))
      expect given.size >= wanted.size
    }

    expect given + listed.finish().map(found => found.hit) == wanted + alone.finish()
  }
}

test "a list of one gives its pattern's hits, and none later" (seed: u64, size: u8) {
  check_list_of_one(cases.random_case(seed, Int(size) % 20 + 1, 200), seed)
}

test "so does every small one" {
  for index, case in cases.small_cases(7) { check_list_of_one(case, u64(index)) }
}
