// Times searches for long patterns. Each may take a few times as long as scanning its stream and
// then working out just the hits that it gives.

import approx { Entry, Finder, ListHit, Overlaps, Scanner }
import random { Rng }

// The searches take up to about twice as long, so this leaves room for noise.
const most_slowdown = 4
const tries = 3

data Load<T: Key + Copy + Owned> {
  title: Text,
  entries: List<Entry<T>>,
  stream: List<T>,
  chunk_size: Size = 3_000,
}

data TooSlow { title: Text, time: Duration, needed: Duration }
data WrongHits { title: Text }

fn search<T: Key + Copy + Owned>(
  load: Load<T>,
  chunk_size: Size,
  overlaps: Overlaps,
) -> (List<ListHit<T>>, Duration) {
  started = Clock.monotonic()
  chunks = load.stream.chunks(chunk_size).list()
  var finder = Finder(load.entries[0].pattern, load.entries[0].max_errors, overlaps)
  hits = chunks.flat_map(chunk => finder.push(chunk)) + finder.finish()
  (hits.map(hit => ListHit { place: 0, hit }), Clock.monotonic() - started)
}

// Scans for each pattern, and then finds each hit again in its own stretch.
fn time_needed<T: Key + Copy + Owned>(load: Load<T>, hits: [ListHit<T>]) -> Duration {
  started = Clock.monotonic()
  for Entry { pattern, max_errors } in load.entries {
    var scanner = Scanner(pattern, max_errors)
    for chunk in load.stream.chunks(load.chunk_size) { _ = scanner.push(chunk) }
  }

  for ListHit { place, hit } in hits {
    _ = load.entries[place].pattern.find_in(hit.stretch(), hit.errors)
  }

  Clock.monotonic() - started
}

// Times the search in memory, in chunks and with widening, and returns its tidied hits.
fn check<T: Key + Copy + Owned>(load: Load<T>) -> List<ListHit<T>> {
  var tried = 0
  loop {
    (hits, in_memory) = search(load, load.stream.size, :tidy)
    (chunked, in_chunks) = search(load, load.chunk_size, :tidy)
    (wide, widening) = search(load, load.chunk_size, :tidy_and_widen)
    if chunked != hits or wide.size != hits.size { fail WrongHits { title: load.title } }

    (time, needed) = (max(in_memory, max(in_chunks, widening)), time_needed(load, hits))
    Console.print("{load.title}: {hits.size} hits in {time.ms()} ms, against {needed.ms()} ms")
    if time <= needed * most_slowdown { return hits }
    tried += 1
    if tried == tries { fail TooSlow { title: load.title, time, needed } }
  }
}

const alphabet = "abcdefghijklmnopqrstuvwxyz"

fn draw(count: Size, edit rng: Rng, from: Str = alphabet) -> List<u8> {
  List.filled_by(count, _ => from[rng.below(from.size)])
}

fn entry_of(symbols: [u8], max_errors: Size? = none) -> Entry<u8> {
  Entry { pattern: approx.byte_pattern(symbols), max_errors: max_errors else symbols.size / 6 }
}

fn digest(hits: [ListHit<u8>]) -> u32 {
  var sum: u32 = 0
  for ListHit { hit, .. } in hits {
    for byte in "{hit.start}..{hit.end} {hit.show()}".bytes { sum = sum *% 31 +% u32(byte) }
  }

  sum
}

fn closest_stretches() {
  var rng = random.new(1)
  entry = entry_of(draw(10_000, edit rng, "acgt"), 5_000)
  load = Load {
    title: "closest stretches",
    entries: [entry],
    stream: draw(400_000, edit rng, "acgt"),
  }

  hits = check(load)

  // These are the hits and edits that aligning every hit in question gave.
  if (hits.size, digest(hits)) != (38, 258_017_596) { fail WrongHits { title: load.title } }
}

// With nearly all of its positions allowed to be errors, a pattern ends almost anywhere. The stream
// may be of other symbols than most of the pattern's, which makes its hits short.
fn drawn_allowances(seed: u64) {
  var rng = random.new(seed)
  letters = alphabet[..[2, 4, 26][rng.below(3)]]
  var symbols = draw(rng.between(3_000, 6_000), edit rng, letters)
  for _ in 0..symbols.size / 20 { symbols[rng.below(symbols.size)] = '.' }
  stream = draw(10 * symbols.size, edit rng, [letters, letters, "."][seed % 3])
  max_errors = [symbols.size, symbols.size * 97 / 100][seed % 2]
  _ = check(Load { title: "allowance {seed}", entries: [entry_of(symbols, max_errors)], stream })
}

fn main() {
  for seed in u64(0)..6 { drawn_allowances(seed) }
  closest_stretches()
}
