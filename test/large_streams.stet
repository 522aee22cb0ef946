// Times searches of random streams that have damaged copies of the pattern planted in them, and
// checks that each copy is found.

import approx { Finder, Pattern }
import random

// The stream is one stretch of this many symbols, over and over.
const stretch_size = 1_000_000
const chunk_size = 65_536

data Trial { letters: Size, pattern_size: Size, max_errors: Size, copies: Size, stretches: Size }
data WrongCount { found: Size, planted: Size }

const trials = [
  Trial { letters: 26, pattern_size: 20, max_errors: 2, copies: 10, stretches: 200 },
  Trial { letters: 26, pattern_size: 20, max_errors: 2, copies: 10_000, stretches: 50 },
  Trial { letters: 4, pattern_size: 64, max_errors: 8, copies: 10, stretches: 200 },
  Trial { letters: 4, pattern_size: 1_000, max_errors: 10, copies: 10, stretches: 200 },
  Trial { letters: 4, pattern_size: 1_000, max_errors: 100, copies: 10, stretches: 20 },
  Trial { letters: 26, pattern_size: 100_000, max_errors: 1_000, copies: 1, stretches: 2 },
]

fn run<T: Key + Copy + Owned>(
  title: Str,
  trial: Trial,
  symbol_of: fn(u8) -> T,
  pattern_of: fn([T]) -> Pattern<T> fails approx.EmptyPattern,
) {
  var rng = random.new(1)
  wanted = List.filled_by(trial.pattern_size, _ => symbol_of(u8('a' + rng.below(trial.letters))))
  var stretch = List.filled_by(stretch_size, _ => symbol_of(u8('a' + rng.below(trial.letters))))
  for copy_index in 0..trial.copies {
    at = copy_index * (stretch_size / trial.copies)
    for offset, symbol in wanted { stretch[at + offset] = symbol }
    for _ in 0..trial.max_errors / 2 { stretch[at + rng.below(wanted.size)] = symbol_of('?') }
  }

  started = Clock.monotonic()
  var finder = Finder(pattern_of(wanted), trial.max_errors), found = 0
  for _ in 0..trial.stretches {
    for chunk in stretch.chunks(chunk_size) { found += finder.push(chunk).size }
  }

  found += finder.finish().size
  seconds = (Clock.monotonic() - started).float_seconds()
  planted = trial.copies * trial.stretches
  if found != planted { fail WrongCount { found, planted } }

  rate = F64(trial.stretches * stretch_size) / seconds / 1e6
  search = "{trial.letters} letters, pattern of {trial.pattern_size}, {trial.max_errors} errors"
  Console.print("{title}, {search}, {found} hits: {rate.to_fixed(0)} million symbols a second")
}

fn main() {
  for trial in trials {
    run("bytes", trial, byte => byte, bytes => approx.byte_pattern(bytes))
  }

  run("chars", trials[0], byte => Char(byte), chars => approx.text_pattern(text_of(chars)))
  shorter = Trial { ..trials[0], stretches: 50 }
  run("numbers", shorter, byte => Int(byte), numbers => Pattern.of(numbers))
}

fn text_of(chars: [Char]) -> Text { chars.map(char => "{char}").join("") }
