// The ways of showing and checking hits that several files of tests share.

import approx { Entry, Finder, Hit, ListFinder, ListHit, Overlaps, Scanner }
import ./cases { Case }
import ./model { Span }

pub fn span_of<T>(hit: Hit<T>) -> Span {
  Span { start: hit.start, end: hit.end, errors: hit.errors }
}

fn show(hit: Hit<Char>) -> Text { "{hit.start}..{hit.end} {hit.show()}" }

pub fn shown(hits: [Hit<Char>]) -> Text { hits.map(show).join(", ") }

pub fn shown_list(hits: [ListHit<Char>]) -> List<Text> {
  hits.map(ListHit { place, hit } => "#{place} {show(hit)}")
}

// Returns a list's hits, which are the same all in memory, in one push and a symbol at a time. The
// pattern in a list of one has to give them alone too, in each of those ways.
pub fn find_each_way(entries: [Entry<Char>], text: Str, overlaps: Overlaps) -> List<ListHit<Char>> {
  symbols = text.char_list()
  hits = approx.find_list_in(entries, symbols, overlaps)
  for chunk_size in [symbols.size, 1] {
    chunks = symbols.chunks(chunk_size).list()
    var listed = ListFinder(entries, overlaps)
    expect chunks.flat_map(chunk => listed.push(chunk)) + listed.finish() == hits

    [Entry { pattern, max_errors }] = entries else continue
    var alone = Finder(pattern, max_errors, overlaps)
    pushed = chunks.flat_map(chunk => alone.push(chunk)) + alone.finish()
    expect pushed == hits.map(found => found.hit)
    expect pushed == pattern.find_in(symbols, max_errors, overlaps)
  }

  hits
}

// Scans the stream in chunks, and compares the endings with the model's.
pub fn check_scan(case: Case, seed: u64) {
  expected = model.endings(case.positions, case.max_errors, case.stream)
  for pattern in case.patterns() {
    var scanner = Scanner(pattern, case.max_errors)
    expect case.chunks(seed).flat_map(chunk => scanner.push(chunk)) == expected
  }
}

// Applies a hit's edits to the pattern, one by one.
pub fn check_edits(case: Case, hit: Hit<u8>) {
  var rest = case.positions[..], made = List<u8>(), errors = 0
  for step in hit.edits {
    match step {
      :keep(found) => {
        expect rest[0].accepts(found)
        made.push(found)
      }
      :substitute(wanted, found) => {
        expect wanted == rest[0].symbol and not rest[0].accepts(found)
        made.push(found)
      }
      :insert(found) => made.push(found)
      :delete(wanted) => expect wanted == rest[0].symbol
    }

    if step is not :insert(_) { rest = rest[1..] }
    if step is not :keep(_) { errors += 1 }
  }

  expect rest.is_empty()
  expect made == case.stream[hit.start..hit.end] and hit.stretch() == made
  expect errors == hit.errors
}
