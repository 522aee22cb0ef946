// Widens the hits of a long pattern, and many hits of a short one, alone and in a list. Each copy
// has its first and last symbols misread, and has to be found whole.

import approx { Entry, Finder, Hit, ListFinder, Pattern }
import random

data Trial { pattern_size: Size, misread: Size, gap: Size, copies: Size }
data NotWidened { index: Size, start: Size, end: Size }
data WrongCount { found: Size, planted: Size }

const trials = [
  Trial { pattern_size: 20, misread: 1, gap: 0, copies: 100_000 },
  Trial { pattern_size: 20, misread: 2, gap: 1_000, copies: 10_000 },
  Trial { pattern_size: 100_000, misread: 20, gap: 300_000, copies: 2 },
]

fn check<T>(trial: Trial, hits: [Hit<T>]) {
  if hits.size != trial.copies { fail WrongCount { found: hits.size, planted: trial.copies } }
  for index, Hit { start, end, .. } in hits {
    wanted = index * (trial.pattern_size + trial.gap)
    if start != wanted or end != wanted + trial.pattern_size {
      fail NotWidened { index, start, end }
    }
  }
}

fn run<T: Key + Copy + Owned>(
  title: Str,
  trial: Trial,
  symbol_of: fn(u8) -> T,
  pattern_of: fn([T]) -> Pattern<T> fails approx.EmptyPattern,
) {
  // No misread symbol is in the middle too, or a deletion might be shown there instead.
  var rng = random.new(1)
  middle = List.filled_by(trial.pattern_size - 2 * trial.misread, _ => u8('a' + rng.below(26)))
  wanted = concat(["<".repeat(trial.misread), middle, ">".repeat(trial.misread)])
  noise = "?".repeat(trial.misread)
  stream = concat([noise, middle, noise, ".".repeat(trial.gap)]).repeat(trial.copies).map(symbol_of)
  (pattern, max_errors) = (pattern_of(wanted.map(symbol_of)), 2 * trial.misread)

  started = Clock.monotonic()
  var finder = Finder(pattern, max_errors, :tidy_and_widen), hits = List<Hit<T>>()
  for chunk in stream.chunks(3_000) { hits.append(finder.push(chunk)) }
  check(trial, hits + finder.finish())

  var listed = ListFinder([Entry { pattern, max_errors }], :tidy_and_widen)
  check(trial, (listed.push(stream) + listed.finish()).map(found => found.hit))
  time = Clock.monotonic() - started
  Console.print("{trial.copies} copies of {trial.pattern_size} {title}, twice: {time.ms()} ms")
}

fn main() {
  for trial in trials {
    run("bytes", trial, byte => byte, bytes => approx.byte_pattern(bytes))
  }

  run("numbers", trials[0], byte => Int(byte), numbers => Pattern.of(numbers))
}
