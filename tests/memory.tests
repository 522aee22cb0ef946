// A longer stream mustn't need more memory, in any part of a Scanner, a Finder or a ListFinder.

import approx { Entry, Finder, ListFinder, Overlaps, Pattern, Scanner }
import sim
import ./cases { Case, ListCase }
import ./model { Listed, Position }

// A copy allocates all that the value holds, whichever field that's in.
fn bytes_held<T: Copy + Owned>(value: T) -> Int {
  var kept: T? = none
  bytes = sim.bytes_allocated(() => kept = copy value)
  expect kept is not none
  bytes
}

type Stream = quiet | scattered | one_clump | ever_better | cut_short

// The stream is this case's, over and over.
fn case_of(stream: Stream) -> Case {
  pattern = if stream is :one_clump { "ababababababababababab" } else { "abcdefghijklmnopqrstab" }
  text = match stream {
    :quiet => "."
    :scattered => ".".repeat(300) + "abcdefgxijklmnopqrstab"
    :one_clump => "ab"
    // Each copy overlaps a better one, so the tidier has to hold all of them back.
    :ever_better => "abxxxfghijklmnopqrstabxxefghijklmnopqrstabxdefghijklmnopqrst{pattern}"
    // Each hit ends with deletions, and has to wait for the next before it's widened.
    :cut_short => "abcdefghijklmnopqrs."
  }

  positions = pattern.bytes.map(symbol => Position { symbol })
  Case { positions, max_errors: 3, stream: text.repeat(3_000 / text.size).into_bytes() }
}

// This is long enough for seeds that were given a rest to be tried again.
const stream_size = 300_000

// Keeping a byte for every 30 symbols would be over this.
const most_bytes = 10_000

test "a scanner's memory doesn't grow with the stream" {
  case = case_of(each(Stream.all))
  chunk_size = each(7, 1_000)
  var scanner = Scanner(case.patterns()[each(0, 1)], case.max_errors)
  for _ in 0..stream_size / case.stream.size {
    for chunk in case.stream.chunks(chunk_size) { _ = scanner.push(chunk) }
    expect bytes_held(scanner) <= most_bytes
  }
}

test "nor does a finder's" {
  set_time_limit(120s)
  case = case_of(each(Stream.all))
  (chunk_size, overlaps) =
    each((7, Overlaps.tidy), (1_000, :tidy), (100, :keep_all), (7, :tidy_and_widen))
  var finder = Finder(case.patterns()[each(0, 1)], case.max_errors, overlaps)
  for _ in 0..stream_size / case.stream.size {
    for chunk in case.stream.chunks(chunk_size) { _ = finder.push(chunk) }
    expect bytes_held(finder) <= most_bytes
  }
}

// A scan by seeds keeps a byte for each symbol of the last piece, and 16 for each row of 64.
test "nor does either grow with the chunks, once they're larger than a piece" {
  case = case_of(each(Stream.quiet, :scattered))
  pattern = case.patterns()[each(0, 1)]
  chunk = case.stream.repeat(stream_size / case.stream.size)
  var scanner = Scanner(pattern, case.max_errors), finder = Finder(pattern, case.max_errors)
  _ = scanner.push(chunk)
  _ = finder.push(chunk)
  expect max(bytes_held(scanner), bytes_held(finder)) <= most_bytes + 16_384 + 4_096
}

// The first two patterns lie inside the stream's own. The last goes on past it, so in one clump
// there's always an unfinished copy for flawless hits to wait in.
fn list_of(stream: Stream) -> ListCase {
  Case { positions, max_errors, stream: symbols } = case_of(stream)
  list: List<Listed> = [
    Listed { positions: positions[..2], max_errors: 0 },
    Listed { positions: positions[8..16], max_errors: 1 },
    Listed { positions, max_errors },
    Listed { positions: positions + [Position { symbol: '!' }], max_errors },
  ]

  ListCase { list, stream: symbols }
}

test "nor does a list's memory grow with the stream" {
  set_time_limit(120s)
  case = list_of(each(Stream.all))
  (chunk_size, overlaps) =
    each((7, Overlaps.tidy), (1_000, :tidy), (100, :keep_all), (7, :tidy_and_widen))
  var finder = ListFinder(case.entries(0), overlaps)
  for _ in 0..stream_size / case.stream.size {
    for chunk in case.stream.chunks(chunk_size) { _ = finder.push(chunk) }
    expect bytes_held(finder) <= case.list.size * most_bytes / 2
  }
}

// Its window has the last piece too.
test "nor with the chunks" {
  case = list_of(each(Stream.quiet, :scattered))
  var finder = ListFinder(case.entries(0))
  _ = finder.push(case.stream.repeat(stream_size / case.stream.size))
  expect bytes_held(finder) <= case.list.size * most_bytes + 2 * 4_096
}

// Returns the bytes that a second document takes, with `finish`.
fn bytes_for_document(pattern: Pattern<Char>, document: [Char]) -> Int {
  var finder = ListFinder(List.filled(3, Entry { pattern, max_errors: 1 }))
  _ = finder.push(document) + finder.finish()
  sim.bytes_allocated(() => expect finder.push(document).size + finder.finish().size == 1)
}

test "finishing a search for a list doesn't copy its patterns" {
  document = ".".repeat(each(0, 3_000)).char_list() + "an alxrm".char_list()
  var pattern = approx.text_pattern("alarm")
  without_set = bytes_for_document(pattern, document)
  pattern.allow(3, List.filled_by(20_000, at => Char.of(0x4e00 + at) else panic("no such Char")))
  expect bytes_for_document(pattern, document) <= without_set + 1_000
}
