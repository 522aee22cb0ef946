// Which `push` gives each tidied hit.

import approx { Finder }
import ./cases { Case }
import ./helpers { shown }
import ./model

// Returns what each push gives, and then what `finish` does. A bar ends each chunk but the last.
fn answers(pattern: Str, max_errors: Size, chunks: Str) -> List<Text> {
  var finder = Finder(approx.text_pattern(pattern), max_errors)
  calls = chunks.split('|').map(chunk => finder.push(chunk.char_list())) + [finder.finish()]
  calls.map(hits => shown(hits))
}

test answers {
  "alarm", 0, "..alar|m|s"    => ["", "2..7 alarm", "", ""]
  "alarm", 1, "..alar|m|s"    => ["", "2..7 alarm", "", ""]
  // A flawless hit brings out those before it, unless it displaces them.
  "alarm", 1, "alxrmalarm"    => ["0..5 al[a>x]rm, 5..10 alarm", ""]
  "abcab", 1, "axcab|cab"     => ["", "3..8 abcab", ""]
  // Later hits that overlap it are dropped, even flawless ones.
  "aa", 0, "a|a|a|a|a"        => ["", "0..2 aa", "", "2..4 aa", "", ""]
  // The flawless 3..8 is dropped, so it can't displace the hit after it.
  "abcab", 1, "abcab|cab|cxb" => ["0..5 abcab", "", "", "6..11 abc[a>x]b"]
}

fn check_moments(case: Case, seed: u64) {
  all = model.all_hits(case.positions, case.max_errors, case.stream)
  longest_hit = case.positions.size + min(case.max_errors, case.positions.size)
  (kept, moments) = (model.tidy(all), model.moments(all, longest_hit, case.stream.size))
  for pattern in case.patterns() {
    var finder = Finder(pattern, case.max_errors), pushed = 0, given = List<Int>()
    for chunk in case.chunks(seed) {
      for hit in finder.push(chunk) { given.push(hit.end) }
      pushed += chunk.size
      expect given == kept[..moments.count(moment => moment <= pushed)].map(hit => hit.end)

      // Whatever the rule, no flawless hit is left waiting.
      expect kept[given.size..].all(hit => hit.errors > 0 or hit.end > pushed)
    }
  }
}

test "every small search gives its hits when the model does" {
  for index, case in cases.small_cases(7) { check_moments(case, u64(index)) }
}

test "so does a larger one, however it's chunked" (seed: u64, size: u8) {
  check_moments(cases.random_case(seed, Int(size) % 20 + 1, 200), seed)
}
