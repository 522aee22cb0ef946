// Times one Finder that's finished after each of many documents, and checks that a huge set in its
// pattern doesn't slow that down.

import approx { Finder, Pattern }

const set_size = 20_000

// Going through the set for each document is over 50 times slower, so this leaves room for noise.
const most_slowdown = 5

data WrongCount { found: Size, documents: Size }
data SlowedBySet { without_set: Duration, with_set: Duration }

// The document has one hit.
fn time_of<T: Key + Copy + Owned>(pattern: Pattern<T>, document: [T], documents: Size) -> Duration {
  var finder = Finder(pattern, max_errors: 1), found = 0
  started = Clock.monotonic()
  for _ in 0..documents { found += finder.push(document).size + finder.finish().size }
  if found != documents { fail WrongCount { found, documents } }
  Clock.monotonic() - started
}

fn compare<T: Key + Copy + Owned>(
  title: Str,
  plain: Pattern<T>,
  set: [T],
  document: [T],
  documents: Size,
) {
  var wide = copy plain
  wide.allow(3, set)

  var without_set = 1h, with_set = 1h
  for _ in 0..5 {
    without_set = min(without_set, time_of(plain, document, documents))
    with_set = min(with_set, time_of(wide, document, documents))
  }

  Console.print("{documents} {title}: {without_set.ms()} ms, and {with_set.ms()} with the set")
  if with_set > without_set * most_slowdown { fail SlowedBySet { without_set, with_set } }
}

fn main() {
  pattern = approx.text_pattern("alarm")
  set = List.filled_by(set_size, index => Char.of(0x4e00 + index) else panic("no such Char"))
  line = "there was an alxrm".char_list()
  compare("lines", pattern, set, line, 100_000)

  // These are long enough to look for seeds in.
  compare("pages", pattern, set, List.filled(3_000, Char('.')) + line, 20_000)

  // These are searched by openers.
  compare(
    "lines of numbers",
    Pattern.of(numbers(pattern.symbols)),
    numbers(set),
    numbers(line),
    100_000,
  )
}

fn numbers(chars: [Char]) -> List<Int> { chars.map(char => Int(char)) }
