// Times searches for lists of patterns against a separate search for each pattern, and checks that
// the list finds what was planted.

import approx { Entry, Finder, ListFinder, Pattern }
import random { Rng }

const page_size = 3_000

// A list of 100 should take about as long as its separate searches, so this leaves room for noise.
const most_slowdown = 2

data Missed { place: Size, end: Size }
data SlowerThanSeparate { together: Duration, separately: Duration }

// The pages are one stream. `copies` has the place and the end of each flawless copy in it.
data Load<T: Key + Copy + Owned> {
  entries: List<Entry<T>>,
  pages: List<List<T>>,
  copies: List<(Size, Size)>,
}

// Each page has copies of the phrases, with about `gap` symbols of noise between them. One copy in
// three is misread.
fn load_of<T: Key + Plain>(
  phrases: [List<T>],
  page_count: Size,
  gap: Size,
  noise: fn(edit Rng) -> T,
  pattern_of: fn([T]) -> Pattern<T> fails approx.EmptyPattern,
) -> Load<T> {
  var rng = random.new(1), stream = List<T>(), copies = List<(Size, Size)>()
  while stream.size < page_count * page_size {
    for _ in 0..rng.below(2 * gap) { stream.push(noise(edit rng)) }
    place = rng.below(phrases.size)
    stream.extend(phrases[place])
    if rng.below(3) == 0 {
      stream[stream.size - 1 - rng.below(phrases[place].size)] = noise(edit rng)
    } else {
      copies.push((place, stream.size))
    }
  }

  Load {
    entries: phrases.map(phrase => Entry {
      pattern: pattern_of(phrase),
      max_errors: phrase.size / 6,
    }),
    pages: stream.chunks(page_size).map(page => page.list()),
    copies,
  }
}

fn time_together<T: Key + Copy + Owned>(load: Load<T>) -> Duration {
  started = Clock.monotonic()
  var finder = ListFinder(load.entries), found = List<(Size, Size)>()
  for page in load.pages {
    for given in finder.push(page) { found.push((given.place, given.hit.end)) }
  }

  for given in finder.finish() { found.push((given.place, given.hit.end)) }
  time = Clock.monotonic() - started
  known = Set.of(found)
  for (place, end) in load.copies {
    if not known.has((place, end)) { fail Missed { place, end } }
  }

  time
}

fn time_separately<T: Key + Copy + Owned>(load: Load<T>) -> Duration {
  started = Clock.monotonic()
  for Entry { pattern, max_errors } in load.entries {
    var finder = Finder(pattern, max_errors)
    for page in load.pages { _ = finder.push(page) }
    _ = finder.finish()
  }

  Clock.monotonic() - started
}

fn compare<T: Key + Copy + Owned>(title: Str, load: Load<T>) {
  var together = 1h, separately = 1h
  for _ in 0..5 {
    together = min(together, time_together(load))
    separately = min(separately, time_separately(load))
  }

  Console.print("{load.entries.size} {title}: {together.ms()} ms, and {separately.ms()} separately")
  if load.entries.size <= 100 and together > separately * most_slowdown {
    fail SlowerThanSeparate { together, separately }
  }
}

const letters = "      eeeetttaaaooiinnsshhrrddllcumwfgypbvk"

fn any_letter(edit rng: Rng) -> Char { Char(letters[rng.below(letters.size)]) }
fn any_code(edit rng: Rng) -> Int { rng.below(1_000) }

fn glossary(phrase_count: Size, page_count: Size, gap: Size) -> Load<Char> {
  var rng = random.new(2)
  phrases = List.filled_by(phrase_count, _ => {
    List.filled_by(rng.between(8, 40), _ => any_letter(edit rng))
  })

  load_of(phrases, page_count, gap, any_letter, chars => {
    approx.text_pattern(chars.map(char => "{char}").join(""))
  })
}

fn main() {
  compare("phrases, a few to a page", glossary(100, 500, 1_000))
  compare("phrases, that fill half of each page", glossary(100, 500, 24))
  compare("phrases", glossary(5_000, 30, 100))

  var rng = random.new(3)
  codes = List.filled_by(3_000, _ => List.filled_by(12, _ => any_code(edit rng)))
  compare("rows of sensor codes", load_of(codes, 10, 100, any_code, numbers => Pattern.of(numbers)))
}
