import approx { Ending, Pattern, Scanner }
import ./cases
import ./helpers { check_scan }
import ./model

fn scan(pattern: Str, max_errors: Size, stream: Str) -> List<(Int, Int)> {
  var scanner = Scanner(Pattern.of(pattern.bytes), max_errors)
  scanner.push(stream.bytes).map(ending => (ending.end, ending.errors))
}

test scan {
  "match", 1, "remachine" => [(6, 1)]
  "abc", 0, "abcabc"      => [(3, 0), (6, 0)]
  "abc", 1, "xabcx"       => [(3, 1), (4, 0), (5, 1)]
  "aa", 0, "aaaa"         => [(2, 0), (3, 0), (4, 0)]
  "abcd", 1, "bcd"        => [(3, 1)]
  "abc", 1, ""            => []
  "ab", 2, "xay"          => [(1, 2), (2, 1), (3, 1)]
  "ab", 1 << 56, "xay"    => [(1, 2), (2, 1), (3, 1)]
}

test "the model's endings are the best of all the stretches that end there" (seed: u64) {
  case = cases.random_case(seed, 6, 20)
  var best = List<Ending>()
  for end in 1..=case.stream.size {
    each_start =
      List.filled_by(end, start => model.distance(case.positions, case.stream[start..end]))
    errors = try each_start.min()
    if errors <= case.max_errors { best.push(Ending { end, errors }) }
  }

  expect model.endings(case.positions, case.max_errors, case.stream) == best
}

test "every small scan agrees with the model" {
  for index, case in cases.small_cases(7) { check_scan(case, u64(index)) }
}

test "a scan agrees with the model, however it's chunked" (seed: u64, size: u8) {
  check_scan(cases.random_case(seed, Int(size) + 1, 600), seed)
}

test "so does one whose pattern ends at the edge of a machine word" {
  size = each(63, 64, 65, 127, 128, 129, 192, 193)
  for seed in u64(0)..20 { check_scan(cases.random_case(seed, size, 600), seed) }
}

test "so does one whose chunks are large enough to be sieved" (seed: u64, size: u8) {
  check_scan(cases.random_case(seed, Int(size) % 150 + 1, 4_000), seed)
}

// Such a hit reaches back as far as any can, so it's the first to be lost if a warm-up is too
// short.
test "a hit that's all insertions is found wherever it lies in a sieved chunk" {
  size = each(14, 15, 16, 64, 80)
  symbols = List.filled_by(size, at => u8(at + 1))
  stretched = symbols[..7] + [0, 0] + symbols[7..]
  fresh = Scanner(approx.byte_pattern(symbols), 2)
  for start in 0..1_300 {
    var scanner = copy fresh, stream = List.filled(1_400, u8(0))
    stream[start..start + stretched.size].copy_from(stretched)
    endings = scanner.push(stream[..700]) + scanner.push(stream[700..])
    expect endings == [Ending { end: start + stretched.size, errors: 2 }]
  }
}

test "a hit may lie across two of the pieces that a large chunk is cut into" {
  expect scan("needle", 0, ".".repeat(16_381) + "needle") == [(16_387, 0)]
}

type Signal = idle | pulse(Int)

test "symbols can be cases of the caller's own" {
  var scanner = Scanner(Pattern<Signal>.of([:pulse(1), :idle, :pulse(2)]), 1)
  expect scanner.push([:idle, :pulse(1), :pulse(9)]).is_empty()
  expect scanner.push([:pulse(2)]) == [Ending { end: 4, errors: 1 }]
}
