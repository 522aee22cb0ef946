// Times searches for long patterns. Each may take a few times as long as scanning its stream and
// then working out just the hits that it gives. A list of one may take a few times as long as its
// pattern does alone.

import approx { Entry, Finder, ListFinder, ListHit, Overlaps, Pattern, Scanner }
import random { Rng }

// The searches take up to about twice as long, so this leaves room for noise.
const most_slowdown = 4
const tries = 5

data Load<T: Key + Copy + Owned> {
  title: Text,
  entries: List<Entry<T>>,
  stream: List<T>,
  chunk_size: Size = 3_000,
}

data TooSlow { title: Text, time: Duration, needed: Duration }
data WrongHits { title: Text }

type Searcher = alone | listed

fn search<T: Key + Copy + Owned>(
  load: Load<T>,
  searcher: Searcher,
  chunk_size: Size,
  overlaps: Overlaps,
) -> (List<ListHit<T>>, Duration) {
  started = Clock.monotonic()
  chunks = load.stream.chunks(chunk_size).list()
  hits = match searcher {
    :alone => {
      var finder = Finder(load.entries[0].pattern, load.entries[0].max_errors, overlaps)
      found = chunks.flat_map(chunk => finder.push(chunk)) + finder.finish()
      found.map(hit => ListHit { place: 0, hit })
    }
    :listed => {
      var finder = ListFinder(load.entries, overlaps)
      chunks.flat_map(chunk => finder.push(chunk)) + finder.finish()
    }
  }

  (hits, Clock.monotonic() - started)
}

// Searches in memory, in chunks and with widening. Returns the tidied hits and the longest time.
fn search_each_way<T: Key + Copy + Owned>(
  load: Load<T>,
  searcher: Searcher,
) -> (List<ListHit<T>>, Duration) {
  (hits, in_memory) = search(load, searcher, load.stream.size, :tidy)
  (chunked, in_chunks) = search(load, searcher, load.chunk_size, :tidy)
  (wide, widening) = search(load, searcher, load.chunk_size, :tidy_and_widen)
  if chunked != hits or wide.size != hits.size { fail WrongHits { title: load.title } }
  (hits, max(in_memory, max(in_chunks, widening)))
}

// Scans for each pattern, and then finds each hit again in its own stretch.
fn time_needed<T: Key + Copy + Owned>(load: Load<T>, hits: [ListHit<T>]) -> Duration {
  started = Clock.monotonic()
  for Entry { pattern, max_errors } in load.entries {
    var scanner = Scanner(pattern, max_errors)
    for chunk in load.stream.chunks(load.chunk_size) { _ = scanner.push(chunk) }
  }

  for ListHit { place, hit } in hits {
    _ = load.entries[place].pattern.find_in(hit.stretch(), hit.errors)
  }

  Clock.monotonic() - started
}

// Times a search, and returns its tidied hits.
fn check<T: Key + Copy + Owned>(load: Load<T>, searcher: Searcher) -> List<ListHit<T>> {
  var tried = 0
  loop {
    (hits, time) = search_each_way(load, searcher)
    needed = if searcher is :listed and load.entries.size == 1 {
      (alone, time_alone) = search(load, :alone, load.chunk_size, :tidy_and_widen)
      if alone.size != hits.size { fail WrongHits { title: load.title } }
      time_alone
    } else {
      time_needed(load, hits)
    }

    Console.print("{load.title}, {searcher}: {hits.size} hits in {time.ms()} ms, for {needed.ms()}")
    if time <= needed * most_slowdown { return hits }
    tried += 1
    if tried == tries { fail TooSlow { title: load.title, time, needed } }
  }
}

// Times a list, which has to give hits with these places, starts, ends and errors.
fn check_list<T: Key + Copy + Owned>(
  load: Load<T>,
  wanted: [(Int, Int, Int, Int)],
) -> List<ListHit<T>> {
  hits = check(load, :listed)
  found: List<(Int, Int, Int, Int)> =
    hits.map(ListHit { place, hit } => (place, hit.start, hit.end, hit.errors))
  if found != wanted { fail WrongHits { title: load.title } }

  hits
}

const alphabet = "abcdefghijklmnopqrstuvwxyz"

fn draw(count: Size, edit rng: Rng, from: Str = alphabet) -> List<u8> {
  List.filled_by(count, _ => from[rng.below(from.size)])
}

fn entry_of(symbols: [u8], max_errors: Size? = none) -> Entry<u8> {
  Entry { pattern: approx.byte_pattern(symbols), max_errors: max_errors else symbols.size / 6 }
}

fn digest(hits: [ListHit<u8>]) -> u32 {
  var sum: u32 = 0
  for ListHit { hit, .. } in hits {
    for byte in "{hit.start}..{hit.end} {hit.show()}".bytes { sum = sum *% 31 +% u32(byte) }
  }

  sum
}

fn closest_stretches() {
  var rng = random.new(1)
  entry = entry_of(draw(10_000, edit rng, "acgt"), 5_000)
  load = Load {
    title: "closest stretches",
    entries: [entry],
    stream: draw(400_000, edit rng, "acgt"),
  }

  hits = check(load, :alone)

  // These are the hits and edits that aligning every hit in question gave.
  if (hits.size, digest(hits)) != (38, 258_017_596) { fail WrongHits { title: load.title } }
}

// With nearly all of its positions allowed to be errors, a pattern ends almost anywhere. The stream
// may be of other symbols than most of the pattern's, which makes its hits short.
fn drawn_allowances(seed: u64) {
  var rng = random.new(seed)
  letters = alphabet[..[2, 4, 26][rng.below(3)]]
  var symbols = draw(rng.between(3_000, 6_000), edit rng, letters)
  for _ in 0..symbols.size / 20 { symbols[rng.below(symbols.size)] = '.' }
  stream = draw(10 * symbols.size, edit rng, [letters, letters, "."][seed % 3])
  max_errors = [symbols.size, symbols.size * 97 / 100][seed % 2]
  load = Load { title: "allowance {seed}", entries: [entry_of(symbols, max_errors)], stream }
  _ = check(load, :alone)
  _ = check(load, :listed)
}

fn five_in_a_row() {
  var rng = random.new(1)
  patterns = [11_000, 18_000, 26_000, 17_000, 35_000].map(size => draw(size, edit rng))
  var load = Load {
    title: "five in a row",
    entries: patterns.map(symbols => entry_of(symbols)),
    stream: patterns.join([]),
  }

  starts = [0, 11_000, 29_000, 55_000, 72_000, 107_000]
  _ = check_list(load, List.filled_by(5, place => (place, starts[place], starts[place + 1], 0)))

  load.title = "five misread"
  for at in 50..load.stream.size by 100 { load.stream[at] = '?' }
  errors = [110, 180, 260, 170, 350]
  wanted = List.filled_by(5, place => (place, starts[place], starts[place + 1], errors[place]))
  for ListHit { hit, .. } in check_list(load, wanted) {
    substitutions = hit.edits.count(step => step is :substitute(_, _))
    if substitutions != hit.errors { fail WrongHits { title: load.title } }
  }
}

fn after_a_heading() {
  var rng = random.new(1)
  symbols = draw(35_000, edit rng)
  load = Load {
    title: "after a heading",
    entries: [entry_of("Exhibit A"), entry_of(symbols)],
    stream: concat([".".repeat(12_000), "Exhibit A\n", symbols]),
  }

  _ = check_list(load, [(0, 12_000, 12_009, 0), (1, 12_010, 47_010, 0)])
}

fn two_copies() {
  var rng = random.new(1)
  symbols = draw(100_000, edit rng)
  load = Load { title: "two copies", entries: [entry_of(symbols)], stream: symbols + symbols }
  _ = check_list(load, [(0, 0, 100_000, 0), (0, 100_000, 200_000, 0)])
}

// Copies of a few long patterns, which may be misread, and may touch each other or a short phrase.
fn drawn_copies(seed: u64) {
  var rng = random.new(seed), stream = List<u8>()
  patterns = List.filled_by(1 + Int(seed % 3), _ => draw(rng.between(4_000, 8_000), edit rng))
  phrase = draw(12, edit rng)
  for _ in 0..8 {
    var copied = copy patterns[rng.below(patterns.size)]
    for _ in 0..[0, 5, 100][rng.below(3)] { copied[rng.below(copied.size)] = '?' }
    gap = draw(rng.below([1, 20, 2_000][rng.below(3)]), edit rng)
    stream.extend(concat([gap, phrase[..[0, 11, 12][rng.below(3)]], copied]))
  }

  var entries = patterns.map(symbols => entry_of(symbols, symbols.size / [3, 6, 30][rng.below(3)]))
  if seed % 2 == 1 { entries.push(entry_of(phrase)) }
  _ = check(Load { title: "copies {seed}", entries, stream }, :listed)
}

fn cut_short() {
  var rng = random.new(1)
  (symbols, stops) = (draw(35_000, edit rng), ".".repeat(12_000))
  stream = concat([stops, symbols[..30_000], stops])
  load = Load { title: "cut short", entries: [entry_of(symbols)], stream }
  hit = check_list(load, [(0, 12_000, 42_000, 5_000)])[0].hit
  if hit.edits.count(step => step is :delete(_)) != 5_000 { fail WrongHits { title: load.title } }
}

fn all_tied() {
  zeros = List.filled(1_350, u8(0))
  entry = entry_of(zeros + List.filled(300, u8(7)) + zeros, 300)
  load = Load { title: "all tied", entries: [entry], stream: List.filled(1_000_000, u8(0)) }
  _ = check_list(load, List.filled_by(370, index => (0, 2_700 * index, 2_700 * (index + 1), 300)))
}

// One pattern's hits tie if a copy lacks its end, or if the stream repeats. Those of several tie if
// the patterns only differ in a few symbols, or not at all.
fn drawn_ties(seed: u64) {
  var rng = random.new(seed), stream = List<u8>()
  size = rng.between(3_000, 6_000)
  period = if seed % 2 == 0 { size } else { rng.between(1, 10) }
  symbols = draw(period, edit rng).repeat(size / period)
  for _ in 0..8 {
    stream.extend(symbols[..symbols.size - [0, rng.below(size / 8)][rng.below(2)]])
    stream.grow_by([0, rng.below(size / 2)][rng.below(2)], '.')
  }

  entries = List.filled_by(1 + Int(seed % 3), _ => {
    var own = copy symbols
    for _ in 0..[0, 2][rng.below(2)] { own[rng.below(own.size)] = '!' }
    entry_of(own)
  })

  _ = check(Load { title: "ties {seed}", entries, stream }, :listed)
}

fn after_a_rest() {
  event = List.filled(30_000, 0) + [1, 2, 3, 4, 5]
  entry = Entry { pattern: Pattern<Int>.of(event), max_errors: 0 }
  load = Load { title: "after a rest", entries: [entry], stream: event.repeat(20) }
  _ = check_list(load, List.filled_by(20, index => (0, 30_005 * index, 30_005 * (index + 1), 0)))

  // Each hit comes with its last symbol.
  var finder = ListFinder(load.entries), pushed = 0, given = 0
  for chunk in load.stream.chunks(load.chunk_size) {
    given += finder.push(chunk).size
    pushed += chunk.size
    if given != pushed / event.size { fail WrongHits { title: load.title } }
  }
}

// The pattern begins with a few symbols over and over, so many copies of it are under way at once.
// Beside it is a phrase that breaks those off, or the first half of its run, which waits in them.
fn drawn_runs(seed: u64) {
  var rng = random.new(seed), stream = List<u8>()
  period = draw(rng.between(1, 4), edit rng)
  run = period.repeat(rng.between(6_000, 12_000) / period.size)
  for _ in 0..8 {
    stream.extend(concat([run, run[..rng.below(run.size)], ["12345", "stop"][rng.below(2)]]))
  }

  other = if seed % 2 == 0 { entry_of("stop", 0) } else { entry_of(run[..run.size / 2], 0) }
  entries: List<Entry<u8>> = [entry_of(concat([run, "12345"]), rng.below(3)), other]
  chunk_size = [3_000, 100, 1][seed % 3]
  _ = check(Load { title: "runs {seed}", entries, stream, chunk_size }, :listed)
}

fn main() {
  for seed in u64(0)..6 { drawn_runs(seed) }
  after_a_rest()
  for seed in u64(0)..6 { drawn_ties(seed) }
  cut_short()
  all_tied()
  for seed in u64(0)..6 { drawn_copies(seed) }
  after_a_heading()
  five_in_a_row()
  two_copies()
  for seed in u64(0)..6 { drawn_allowances(seed) }
  closest_stretches()
}
