// Searches that only scan around seeds have to find all that the model does.

import approx { Ending, Finder, Pattern, Scanner }
import ./cases { Case }
import ./helpers { check_scan, span_of }
import ./model { Position }

test "hits with just one whole piece are found, however the stream is chunked" (
  seed: u64,
  size: u8,
) {
  check_scan(cases.sparse_case(seed, Int(size) % 48 + 2, 10_000), seed)
}

test "so are those of a long pattern, with as many pieces as there can be" {
  size = each(100, 192, 300, 640)
  for seed in u64(0)..6 { check_scan(cases.sparse_case(seed, size, 30_000), seed) }

  case = cases.sparse_case(1, size, 30_000)
  for max_errors in [63, 64] { check_scan(Case { ..case, max_errors }, 1) }
}

test "a stream may have too many seeds to be worth finding, and later few again" {
  crowded = cases.random_case(5, 6, 20_000)
  copies = cases.sparse_case(7, 6, 2_000).stream
  positions = crowded.positions.map(position => Position { symbol: position.symbol })
  symbols = positions.map(position => position.symbol)
  quiet = (copies + symbols + List.filled(3_000, u8(200))).repeat(60)
  stream = quiet[..5_000] + symbols.repeat(5_000) + quiet + crowded.stream
  check_scan(Case { positions, max_errors: 1, stream }, each(u64(0), 1, 2, 3))
}

test "characters that share their low byte aren't taken for each other" (seed: u64, size: u8) {
  // Each of the 256 bytes stands for a character, and there are only 16 low bytes among them.
  case = cases.sparse_case(seed, Int(size) % 40 + 2, 7_000)
  plain = approx.text_pattern(Text.from_chars(case.positions.map(at => char_of(at.symbol))))
  var finder = Finder(case.with_sets(plain, char_of), case.max_errors)
  hits = case.chunks(seed).flat_map(chunk => finder.push(chunk.map(char_of))) + finder.finish()
  expected = model.tidy(model.all_hits(case.positions, case.max_errors, case.stream))
  expect hits.map(span_of) == expected
  for hit in hits {
    expect hit.stretch() == case.stream[hit.start..hit.end].map(char_of)
  }
}

fn char_of(byte: u8) -> Char {
  Char.of(u32(byte) / 16 * 256 + u32(byte) % 16 + 64) else panic("no such Char")
}

test "hits whose errors come in bursts are found" (seed: u64, errors: u8) {
  max_errors = Int(errors) % 16
  check_scan(cases.burst_case(seed, max_errors, 400 * (max_errors + 2) + 6_000), seed)
}

const warm_up = 8_000

fn counting(size: Size) -> List<u8> { List.filled_by(size, at => u8(at + 1)) }
fn zeros(size: Size) -> List<u8> { List.filled(size, u8(0)) }

// Pushes enough zeros for the scan to start looking for seeds, and then these chunks. Returns the
// number of endings, once it has compared them with the model's.
fn check_chunks(symbols: [u8], max_errors: Size, chunks: [List<u8>]) -> Size {
  var scanner = Scanner(approx.byte_pattern(symbols), max_errors)
  expect scanner.push(zeros(warm_up)).is_empty()
  endings = chunks.flat_map(chunk => scanner.push(chunk))
  positions = symbols.map(symbol => Position { symbol })
  expect endings.map(ending => Ending { ..ending, end: ending.end - warm_up })
    == model.endings(positions, max_errors, chunks.flat_map(chunk => copy chunk))
  endings.size
}

test "a hit is found with its whole allowance in one burst, wherever that lies" {
  (size, errors) = each((12, 1), (30, 4), (80, 9), (104, 12), (150, 12))
  symbols = counting(size)
  for at in 0..=size - errors {
    for rest in [zeros(errors) + symbols[at..], copy symbols[at + errors..]] {
      expect check_chunks(symbols, errors, [zeros(100) + symbols[..at] + rest + zeros(100)]) > 0
    }
  }
}

test "a hit is found if its only good section has all of its errors on one side of the seeds" {
  // Seven errors make two sections of 32 positions. One gets three errors, and the other four.
  (good, bad) = each((0, 32), (32, 0))
  for at in good + 1..good + 32 {
    var copied = counting(64)
    for piece in 0..4 { copied[bad + 8 * piece + 4] = 0 }
    copied.replace_range(at, at, zeros(3))
    expect check_chunks(counting(64), 7, [zeros(100) + copied + zeros(100)]) > 0
  }
}

test "the longest hit is found if the scan has to go back for it, wherever the stream is cut" {
  // Only the last of the five pieces is whole. Just before it ends there's a copy of the first,
  // which may restart the scan inside the hit.
  symbols = counting(20)[15..19] + counting(20)[4..]
  var stream = zeros(100) + symbols + zeros(30)
  for piece in reverse 0..4 { stream.insert(100 + 4 * piece + 2, 0) }
  for cut in 100..stream.size {
    expect check_chunks(symbols, 4, [copy stream[..cut], copy stream[cut..]]) == 1
  }
}
