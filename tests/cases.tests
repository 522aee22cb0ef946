// Searches for the tests to try.

import approx { Entry, Pattern }
import random
import ./model { Listed, Position }

pub data Case { positions: List<Position>, max_errors: Size, stream: List<u8> }

// Returns the pattern as one of bytes and as a general one, which are searched for in different
// ways.
pub fn Case.patterns(self) -> List<Pattern<u8>> {
  symbols = @positions.map(position => position.symbol)
  [approx.byte_pattern(symbols), Pattern.of(symbols)].map(plain => @with_sets(plain, byte => byte))
}

// Gives a pattern this case's sets, with a symbol that stands for each of their bytes.
pub fn Case.with_sets<T: Key + Copy + Owned>(
  self,
  take pattern: Pattern<T>,
  symbol_of: fn(u8) -> T,
) -> Pattern<T> {
  for at, position in @positions {
    if position.is_wild { pattern.allow_any(at) }
    pattern.allow(at, position.others.map(symbol_of))
  }

  pattern
}

pub fn Case.chunks(self, seed: u64) -> List<[u8]> { chunks_of(@stream, seed) }

// Cuts the stream into chunks of mixed sizes, some of them empty.
fn chunks_of(stream: [u8], seed: u64) -> List<[u8]> {
  var rng = random.new(seed), chunks = List<[u8]>(), at = 0
  longest = [1, 3, 70, stream.size + 1][rng.below(4)]
  while at < stream.size {
    chunk = stream[at..].first_items(rng.below(longest + 1))
    chunks.push(chunk)
    at += chunk.size
  }

  chunks
}

// Makes a stream of noise and damaged copies of the pattern, some of which are cut short. The
// alphabet is often tiny, so that hits crowd each other and tie.
pub fn random_case(seed: u64, pattern_size: Size, stream_size: Size) -> Case {
  var rng = random.new(seed)
  letters = [2, 4, 26][rng.below(3)]
  positions = List.filled_by(pattern_size, _ => {
    symbol = u8(rng.below(letters))
    match rng.below(16) {
      0 => Position { symbol, is_wild: true }
      1 => Position { symbol, others: [u8(rng.below(letters)), u8(rng.below(letters))] }
      else => Position { symbol }
    }
  })

  max_errors = rng.below([3, pattern_size / 3 + 1, pattern_size + 2][rng.below(3)])
  var stream = List<u8>()
  while stream.size < stream_size {
    if rng.below(2) == 0 {
      for _ in 0..rng.below(stream_size / 4 + 1) { stream.push(u8(rng.below(letters + 1))) }
    }

    var copied = positions.map(position => position.others.first() else position.symbol)
    if rng.below(4) == 0 { copied.truncate(rng.below(pattern_size)) }
    for _ in 0..rng.below(max_errors + 3) { damage(edit copied, u8(rng.below(letters)), edit rng) }
    stream.extend(copied)
  }

  stream.truncate(stream_size)
  Case { positions, max_errors, stream }
}

fn damage(edit symbols: List<u8>, noise: u8, edit rng: random.Rng) {
  if symbols.is_empty() { return }
  at = rng.below(symbols.size)
  match rng.below(3) {
    0 => symbols[at] = noise
    1 => symbols.insert(at, noise)
    else => symbols.remove(at)
  }
}

// Every row of `size` symbols that are 0 or 1.
pub fn binary_rows(size: Size) -> List<List<u8>> {
  List.filled_by(1 << size, bits => List.filled_by(size, at => u8((bits >> at) & 1)))
}

// Every search for up to four binary symbols in a stream of `stream_size`, with every allowance.
pub fn small_cases(stream_size: Size) -> List<Case> {
  var cases = List<Case>()
  for pattern_size in 1..=4 {
    for symbols in binary_rows(pattern_size) {
      positions = symbols.map(symbol => Position { symbol })
      for stream in binary_rows(stream_size) {
        for max_errors in 0..=pattern_size { cases.push(Case { positions, max_errors, stream }) }
      }
    }
  }

  cases
}

// Makes a search that seeds suit: the stream is long enough for them, and the allowance is small.
// Each copy's errors are spread evenly, to leave as few of its pieces whole as they can.
pub fn sparse_case(seed: u64, pattern_size: Size, stream_size: Size) -> Case {
  var rng = random.new(seed), stream = List<u8>()
  letters = [4, 16, 256][rng.below(3)]
  positions = List.filled_by(pattern_size, _ => {
    symbol = u8(rng.below(letters))
    match rng.below(24) {
      0 => Position { symbol, is_wild: true }
      1 | 2 => Position { symbol, others: [u8(rng.below(letters))] }
      else => Position { symbol }
    }
  })

  max_errors = rng.below(pattern_size / [3, 5, 10][rng.below(3)] + 1)
  while stream.size < stream_size {
    for _ in 0..rng.below(4 * pattern_size) { stream.push(u8(rng.below(letters))) }
    var copied = positions.map(position => position.others.first() else position.symbol)
    spared = rng.below(max_errors + 1)
    for part in reverse 0..=max_errors {
      from = part * pattern_size / (max_errors + 1)
      to = (part + 1) * pattern_size / (max_errors + 1)
      var section = copy copied[from..to]
      if part != spared { damage(edit section, u8(rng.below(letters)), edit rng) }
      copied.replace_range(from, to, section)
    }

    stream.extend(copied)
  }

  Case { positions, max_errors, stream }
}

// Makes a search whose hits drift as far from their seeds as they can. Each copy spends the whole
// allowance on insertions, or all of it on deletions, in one or two bursts.
pub fn burst_case(seed: u64, max_errors: Size, stream_size: Size) -> Case {
  var rng = random.new(seed), stream = List<u8>()
  letters = [4, 16, 256][rng.below(3)]
  pattern_size = (max_errors + 1) * (2 + rng.below(8)) + rng.below(max_errors + 1)
  symbols = List.filled_by(pattern_size, _ => u8(rng.below(letters)))
  while stream.size < stream_size {
    for _ in 0..rng.below(2 * pattern_size) { stream.push(u8(rng.below(letters))) }
    var copied = copy symbols
    first_burst = [max_errors, rng.below(max_errors + 1)][rng.below(2)]
    is_stretched = rng.below(3) > 0
    for burst in [first_burst, max_errors - first_burst] {
      at = rng.below(copied.size - burst + 1)
      if is_stretched {
        copied.replace_range(at, at, List.filled_by(burst, _ => u8(rng.below(letters))))
      } else {
        copied.remove_range(at, at + burst)
      }
    }

    stream.extend(copied)
  }

  Case { positions: symbols.map(symbol => Position { symbol }), max_errors, stream }
}

// Takes each pattern's text and allowance.
pub fn entries_of(list: [(Str, Int)]) -> List<Entry<Char>> {
  list.map(((text, max_errors)) => Entry { pattern: approx.text_pattern(text), max_errors })
}

pub data ListCase { list: List<Listed>, stream: List<u8> }

// The search for just the pattern at one place.
pub fn ListCase.alone(self, place: Size) -> Case {
  Case { positions: @list[place].positions, max_errors: @list[place].max_errors, stream: @stream }
}

// The seed decides which patterns are of bytes, and which are general ones.
pub fn ListCase.entries(self, seed: u64) -> List<Entry<u8>> {
  var rng = random.new(seed)
  List.filled_by(@list.size, place => {
    Entry { pattern: @alone(place).patterns()[rng.below(2)], max_errors: @list[place].max_errors }
  })
}

pub fn ListCase.chunks(self, seed: u64) -> List<[u8]> { chunks_of(@stream, seed) }

// Makes a list of parts of one phrase, so that they often repeat, overlap or contain each other.
// The stream is noise and copies of them, some of which are damaged or cut short.
pub fn random_list(seed: u64, phrase_size: Size, stream_size: Size) -> ListCase {
  var rng = random.new(seed), stream = List<u8>()
  phrase = random_case(seed, phrase_size, 0).positions
  list = List.filled_by(1 + rng.below(6), _ => {
    from = [0, rng.below(phrase_size)][rng.below(2)]
    var positions = copy phrase[from..=from + rng.below(phrase_size - from)]
    if rng.below(4) == 0 {
      positions[rng.below(positions.size)].symbol = u8(rng.below(4))
    }

    limit = [1, 3, positions.size / 3 + 1, positions.size + 2][rng.below(4)]
    Listed { positions, max_errors: rng.below(limit) }
  })

  while stream.size < stream_size {
    for _ in 0..rng.below([1, 4, 2 * phrase_size][rng.below(3)]) { stream.push(u8(rng.below(27))) }
    positions = list[rng.below(list.size)].positions
    var copied = positions.map(position => position.others.first() else position.symbol)
    if rng.below(4) == 0 { copied.truncate(rng.below(copied.size)) }
    for _ in 0..rng.below(3) { damage(edit copied, u8(rng.below(4)), edit rng) }
    stream.extend(copied)
  }

  stream.truncate(stream_size)
  ListCase { list, stream }
}

// Makes a list whose first pattern is a run and then a few other symbols, and fills whole machine
// words or nearly so. The others are parts of it. The stream is runs that may go on to its end.
pub fn list_with_run(seed: u64) -> ListCase {
  var rng = random.new(seed), stream = List<u8>()
  size = 64 * rng.between(1, 3) + rng.between(-1, 1)
  period = List.filled_by(rng.between(1, 3), _ => u8(rng.below(2)))
  symbols = period.repeat(size)[..size - 3] + [7, 8, 9]
  list = [symbols[..], symbols[..rng.between(1, size)], symbols[rng.below(size)..]].map(piece => {
    Listed { positions: piece.map(symbol => Position { symbol }), max_errors: rng.below(2) }
  })

  for _ in 0..3 {
    stream.extend(period.repeat(rng.below(size / period.size)))
    stream.extend(symbols[..[size, size - 1, rng.below(size)][rng.below(3)]])
  }

  ListCase { list, stream }
}

// Every list of two patterns of up to three binary symbols, with up to one error each, in every
// stream of `stream_size`.
pub fn small_lists(stream_size: Size) -> List<ListCase> {
  var patterns = List<Listed>(), lists = List<ListCase>()
  for symbols in binary_rows(1) + binary_rows(2) + binary_rows(3) {
    positions = symbols.map(symbol => Position { symbol })
    for max_errors in 0..=1 { patterns.push(Listed { positions, max_errors }) }
  }

  for stream in binary_rows(stream_size) {
    for first in patterns {
      for second in patterns { lists.push(ListCase { list: [first, second], stream }) }
    }
  }

  lists
}
