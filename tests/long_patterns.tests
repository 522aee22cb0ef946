// The memory that a search takes goes by the hits that it gives, and not by those that it drops.

import approx { Entry, Finder, Hit, ListFinder, ListHit, Overlaps }
import random { Rng }
import sim

fn letters(count: Size, edit rng: Rng) -> List<u8> {
  List.filled_by(count, _ => u8('a' + rng.below(26)))
}

// This counts all that's allocated, even if it's freed at once.
test "two flawless copies of a pattern of 100,000 take under 100 MB" {
  set_time_limit(120s)
  var rng = random.new(1), hits = List<Hit<u8>>()
  symbols = letters(100_000, edit rng)
  pattern = approx.byte_pattern(symbols)
  bytes = sim.bytes_allocated(() => hits = pattern.find_in(symbols + symbols, symbols.size / 6))
  expect hits.map(hit => (hit.start, hit.end, hit.errors))
    == [(0, 100_000, 0), (100_000, 200_000, 0)]
  expect bytes < 100_000_000

  var listed = List<ListHit<u8>>()
  entries: List<Entry<u8>> = [Entry { pattern, max_errors: symbols.size / 6 }]
  expect sim.bytes_allocated(() => listed = approx.find_list_in(entries, symbols + symbols))
    < 100_000_000
  expect listed.map(found => found.hit) == hits
}

// Makes three copies of the symbols, which may touch or be apart, and may have a few misread.
fn copies_of(symbols: [u8], edit rng: Rng) -> List<u8> {
  var stream = List<u8>()
  for _ in 0..3 {
    stream.extend(symbols)
    for _ in 0..[0, 0, 20][rng.below(3)] { stream[stream.size - 1 - rng.below(symbols.size)] = '?' }
    stream.append(letters(rng.below([1, 100, symbols.size / 2][rng.below(3)]), edit rng))
  }

  stream
}

// What README.md says that these hits take to work out, with room for scanning the stream.
fn most_bytes(stream: [u8], hits: [Hit<u8>]) -> Int {
  100 * stream.size + hits.sum(hit => hit.edits.size * (40 + hit.errors / 2))
}

test "a search allocates no more than its stream and its own hits call for" {
  set_time_limit(120s)
  var rng = random.new(u64(each(0..16))), hits = List<Hit<u8>>()
  symbols = letters(rng.between(10_000, 20_000), edit rng)
  stream = copies_of(symbols, edit rng)
  max_errors = symbols.size / [3, 6, 20, 100][rng.below(4)]
  overlaps = [Overlaps.tidy, :tidy_and_widen][rng.below(2)]
  chunks = stream.chunks([3_000, stream.size][rng.below(2)]).list()

  pattern = approx.byte_pattern(symbols)
  var finder = Finder(pattern, max_errors, overlaps)
  bytes = sim.bytes_allocated(() => {
    hits = chunks.flat_map(chunk => finder.push(chunk)) + finder.finish()
  })

  expect hits.size == 3
  expect bytes <= most_bytes(stream, hits)

  // A list holds more about each ending. If it repeats the pattern, all of its hits tie.
  entries = List.filled(rng.between(1, 2), Entry { pattern, max_errors })
  var list_finder = ListFinder(entries, overlaps), listed = List<ListHit<u8>>()
  list_bytes = sim.bytes_allocated(() => {
    listed = chunks.flat_map(chunk => list_finder.push(chunk)) + list_finder.finish()
  })

  expect listed.map(found => found.hit) == hits
  expect list_bytes <= 3 * entries.size * most_bytes(stream, hits)
}
