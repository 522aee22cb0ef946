import ./masks { Masks }

// Only proofs read this.
fn unread() -> ProofOnly<Search> {
  proof_only(Search { masks: Masks(1), stream: [], allowance: 0 })
}

// The pattern's codes count up from 1. With 12 of them and one error, its pieces are 1 to 6 and 7
// to 12.
fn plan(edit planner: Planner, start: Size, chunk: [u8]) -> List<(Int, Int)> {
  if planner.lacks_seeds(start + chunk.size) {
    span = planner.span()
    planner.make_seeds(
      List.filled_by(span, at => [u64(2) << at, 0, 0, 0]),
      unread(),
      proof_only(start),
    )
  }

  planner.plan(start, :bytes(chunk), unread())
  planner.ranges.map(range => (range.from, range.to))
}

const pattern: List<u8> = [1, 2, 3, 4, 5, 6, 7, 8, 9, 10, 11, 12]

fn quiet(size: Size) -> List<u8> { List.filled(size, u8(0)) }

test "only the stretch around a seed is scanned, even if it lies across two chunks" {
  var planner = Planner(12, 1, unread())
  expect plan(edit planner, 0, quiet(2_000)) == []
  expect plan(edit planner, 2_000, quiet(100) + pattern[..3]) == []
  expect plan(edit planner, 2_103, pattern[3..]) == [(2_099, 2_113)]
  expect plan(edit planner, 2_112, quiet(100)) == [(2_112, 2_113)]
}

test "seeds are given a rest once there are too many of them" {
  var planner = Planner(12, 1, unread())
  expect plan(edit planner, 0, pattern.repeat(1_000)) == [(0, 12_001)]
  _ = plan(edit planner, 12_000, pattern.repeat(1_000))
  expect plan(edit planner, 24_000, quiet(1_000)) == [(23_987, 25_013)]
  expect plan(edit planner, 25_000, quiet(rest_size)) == [(25_000, 25_013)]
}

test "a seed whose partner has more than one error is passed over" {
  var planner = Planner(12, 1, unread())
  expect plan(edit planner, 0, quiet(2_000) + pattern[..10] + quiet(100)) == []
  expect plan(edit planner, 2_110, pattern[2..] + quiet(100)) == []
  expect plan(edit planner, 2_220, pattern[..11] + quiet(100)) == [(2_219, 2_233)]
}

test "a long pattern's seed is passed over unless its section nearly matches" {
  // With seven errors there are eight pieces of seven codes, in two sections.
  long = List.filled_by(56, at => u8(at + 1))
  var planner = Planner(56, 7, unread())
  expect plan(edit planner, 0, quiet(5_000) + long[..24] + quiet(100)) == []
  expect plan(edit planner, 5_124, quiet(100) + long[..25] + quiet(100)) == [(5_217, 5_287)]
}
