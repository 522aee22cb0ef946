import approx { Finder, Hit, Pattern }
import ./cases { Case }
import ./model { Span }

// Applies a hit's edits to the pattern, one by one.
fn check_edits(case: Case, hit: Hit<u8>) {
  var rest = case.positions[..], made = List<u8>(), errors = 0
  for step in hit.edits {
    match step {
      :keep(found) => {
        expect rest[0].accepts(found)
        made.push(found)
      }
      :substitute(wanted, found) => {
        expect wanted == rest[0].symbol and not rest[0].accepts(found)
        made.push(found)
      }
      :insert(found) => made.push(found)
      :delete(wanted) => expect wanted == rest[0].symbol
    }

    if step is not :insert(_) { rest = rest[1..] }
    if step is not :keep(_) { errors += 1 }
  }

  expect rest.is_empty()
  expect made == case.stream[hit.start..hit.end] and hit.stretch() == made
  expect errors == hit.errors
}

fn span_of(hit: Hit<u8>) -> Span { Span { start: hit.start, end: hit.end, errors: hit.errors } }

fn check_hits(case: Case, seed: u64) {
  var finder = Finder(case.pattern(), case.max_errors)
  hits = case.chunks(seed).flat_map(chunk => finder.push(chunk))
  expect hits.map(span_of) == model.all_hits(case.positions, case.max_errors, case.stream)
  for hit in hits { check_edits(case, hit) }

  var whole = Finder(case.pattern(), case.max_errors)
  expect hits == whole.push(case.stream)
}

test "a hit's edits name the symbols on both sides" {
  var pattern = Pattern.of("abcdefgh".char_list())
  pattern.allow(0, ['A'])
  var finder = Finder(pattern, 3)
  expect finder.push("..Axc".char_list()).is_empty()
  hit = try finder.push("_defh".char_list()).last()
  expect (hit.start, hit.end, hit.errors) == (2, 10, 3)
  expect hit.edits[..4] == [:keep('A'), :substitute('b', 'x'), :keep('c'), :insert('_')]
  expect hit.edits[4..] == [:keep('d'), :keep('e'), :keep('f'), :delete('g'), :keep('h')]
}

test "every small search agrees with the model" {
  for index, case in cases.small_cases(6) { check_hits(case, u64(index)) }
}

test "a search agrees with the model, however it's chunked" (seed: u64, size: u8) {
  check_hits(cases.random_case(seed, Int(size) % 20 + 1, 200), seed)
}

test "so does one for a pattern that's longer than a machine word" {
  size = each(64, 65, 130)
  for seed in u64(0)..8 { check_hits(cases.random_case(seed, size, 300), seed) }
}
