// Searches that only scan around seeds have to find all that the model does.

import approx { Finder, Pattern, Scanner }
import ./cases { Case }
import ./model { Position }

fn check_endings(case: Case, seed: u64) {
  expected = model.endings(case.positions, case.max_errors, case.stream)
  var scanner = Scanner(case.patterns()[0], case.max_errors)
  expect case.chunks(seed).flat_map(chunk => scanner.push(chunk)) == expected
}

test "hits with just one whole piece are found, however the stream is chunked" (
  seed: u64,
  size: u8,
) {
  check_endings(cases.sparse_case(seed, Int(size) % 48 + 2, 10_000), seed)
}

test "so are those of a long pattern, with as many pieces as there can be" {
  size = each(100, 192, 300, 640)
  for seed in u64(0)..6 { check_endings(cases.sparse_case(seed, size, 30_000), seed) }

  case = cases.sparse_case(1, size, 30_000)
  for max_errors in [63, 64] { check_endings(Case { ..case, max_errors }, 1) }
}

test "a stream may have too many seeds to be worth finding, and later few again" {
  crowded = cases.random_case(5, 6, 20_000)
  copies = cases.sparse_case(7, 6, 2_000).stream
  positions = crowded.positions.map(position => Position { symbol: position.symbol })
  symbols = positions.map(position => position.symbol)
  quiet = (copies + symbols + List.filled(3_000, u8(200))).repeat(60)
  stream = quiet[..5_000] + symbols.repeat(5_000) + quiet + crowded.stream
  check_endings(Case { positions, max_errors: 1, stream }, each(u64(0), 1, 2, 3))
}

test "characters that share their low byte aren't taken for each other" (seed: u64, size: u8) {
  // Each of the 256 bytes stands for a character, and there are only 16 low bytes among them.
  case = cases.sparse_case(seed, Int(size) % 40 + 2, 7_000)
  var pattern = approx.text_pattern(Text.from_chars(case.positions.map(at => char_of(at.symbol))))
  for at, position in case.positions {
    if position.is_wild { pattern.allow_any(at) }
    pattern.allow(at, position.others.map(char_of))
  }

  var finder = Finder(pattern, case.max_errors)
  hits = case.chunks(seed).flat_map(chunk => finder.push(chunk.map(char_of))) + finder.finish()
  expected = model.tidy(model.all_hits(case.positions, case.max_errors, case.stream))
  expect hits.map(hit => model.Span { start: hit.start, end: hit.end, errors: hit.errors })
    == expected
  for hit in hits {
    expect hit.stretch() == case.stream[hit.start..hit.end].map(char_of)
  }
}

fn char_of(byte: u8) -> Char {
  Char.of(u32(byte) / 16 * 256 + u32(byte) % 16 + 64) else panic("no such Char")
}
