// The memory that a search takes goes by the hits that it gives, and not by those that it drops.

import approx { Hit }
import random { Rng }
import sim

fn letters(count: Size, edit rng: Rng) -> List<u8> {
  List.filled_by(count, _ => u8('a' + rng.below(26)))
}

// This counts all that's allocated, even if it's freed at once.
test "two flawless copies of a pattern of 100,000 take under 100 MB" {
  set_time_limit(120s)
  var rng = random.new(1), hits = List<Hit<u8>>()
  symbols = letters(100_000, edit rng)
  pattern = approx.byte_pattern(symbols)
  bytes = sim.bytes_allocated(() => hits = pattern.find_in(symbols + symbols, symbols.size / 6))
  expect hits.map(hit => (hit.start, hit.end, hit.errors))
    == [(0, 100_000, 0), (100_000, 200_000, 0)]
  expect bytes < 100_000_000
}
