// Times one Finder that's finished after each of many documents, and checks that a huge set in its
// pattern doesn't slow that down.

import approx { Finder, Pattern }

const set_size = 20_000

// Going through the set for each document is over 50 times slower, so this leaves room for noise.
const most_slowdown = 5

data WrongCount { found: Size, documents: Size }
data SlowedBySet { without_set: Duration, with_set: Duration }

// The document has one hit.
fn time_of(pattern: Pattern<Char>, document: [Char], documents: Size) -> Duration {
  var finder = Finder(pattern, max_errors: 1), found = 0
  started = Clock.monotonic()
  for _ in 0..documents { found += finder.push(document).size + finder.finish().size }
  if found != documents { fail WrongCount { found, documents } }
  Clock.monotonic() - started
}

fn compare(title: Str, plain: Pattern<Char>, document: [Char], documents: Size) {
  var wide = copy plain
  wide.allow(
    3,
    List.filled_by(set_size, index => Char.of(0x4e00 + index) else panic("no such Char")),
  )

  var without_set = 1h, with_set = 1h
  for _ in 0..5 {
    without_set = min(without_set, time_of(plain, document, documents))
    with_set = min(with_set, time_of(wide, document, documents))
  }

  Console.print("{documents} {title}: {without_set.ms()} ms, and {with_set.ms()} with the set")
  if with_set > without_set * most_slowdown { fail SlowedBySet { without_set, with_set } }
}

fn main() {
  line = "there was an alxrm".char_list()
  compare("lines", approx.text_pattern("alarm"), line, 100_000)
  compare("lines, by openers", Pattern.of("alarm".char_list()), line, 100_000)

  page = List.filled(3_000, Char('.')) + line
  compare("pages, by seeds", approx.text_pattern("alarm"), page, 20_000)
}
