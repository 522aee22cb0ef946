// A program that uses the package, on a scanned page, a transcript and a sensor's readings.

import approx { Entry, Finder, ListFinder, ListHit, Pattern, Scanner }

// The page arrives in pieces, and a phrase may lie across two of them.
const page = [
  "The harbour master met us. Later the harb0ur rnas",
  "ter left, and the Harbor master's clerk locked up.",
]

fn search_page() {
  var pattern = approx.text_pattern("harbour master")
  pattern.allow(0, ['H'])
  pattern.allow(4, ['0'])  // The scanner often reads an o as a zero.

  var finder = Finder(pattern, max_errors: 2)
  for piece in page {
    for hit in finder.push(piece.char_list()) { print_hit(hit) }
  }

  for hit in finder.finish() { print_hit(hit) }
}

fn print_hit(hit: approx.Hit<Char>) {
  Console.print("{hit.start}..{hit.end}, {hit.errors.with_noun("error", "errors")}: {hit.show()}")
}

// A highlight should cover a misread first or last letter too.
fn highlight() {
  var finder = Finder(approx.text_pattern("warranty"), max_errors: 2, overlaps: :tidy_and_widen)
  for hit in finder.push("no Warrantv given".char_list()) + finder.finish() { print_hit(hit) }
}

const glossary: List<Text> = ["Free Software", "Free Software Foundation", "Software"]

// Each place is given to just one term, though all three are found in the first.
fn search_glossary() {
  entries = glossary.map(term => {
    Entry { pattern: approx.text_pattern(term), max_errors: term.char_count() / 6 }
  })

  var finder = ListFinder(entries)
  for chunk in ["The Free Software Foun", "dation, Free Sofware."] {
    for found in finder.push(chunk.char_list()) { print_term(found) }
  }

  for found in finder.finish() { print_term(found) }
}

fn print_term(found: ListHit<Char>) {
  ListHit { place, hit } = found
  Console.print("{glossary[place]} at {hit.start}..{hit.end}: {hit.show()}")
}

// Here each word is one symbol.
fn search_transcript() {
  heard: List<Text> = ["so", "please", "mind", "er", "the", "cap", "between", "the", "train"]
  pattern = Pattern<Text>.of(["please", "mind", "the", "gap", "between"])
  for hit in pattern.find_in(heard, max_errors: 2) { Console.print(hit.show(" ")) }
}

type Reading = low | high | spike

// The raw scan is enough if you only need to know where a match ends.
fn watch_sensor() {
  var scanner = Scanner(Pattern<Reading>.of([:low, :spike, :spike, :high]), max_errors: 1)
  for reading in [Reading.high, :low, :spike, :low, :spike, :high, :low] {
    for ending in scanner.push([reading]) { Console.print("alarm after reading {ending.end}") }
  }
}

// The third code is a counter, so it may be anything.
fn search_codes() {
  var pattern = Pattern<Int>.of([7, 7, 0, 404, 9])
  pattern.allow_any(2)
  for hit in pattern.find_in([1, 7, 7, 31, 9, 1], max_errors: 1) { Console.print(hit.show(" ")) }
}

fn main() {
  search_page()
  highlight()
  search_glossary()
  search_transcript()
  watch_sensor()
  search_codes()
}
