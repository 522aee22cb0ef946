#!/bin/sh
# Releases programs and libraries that import the package, with a claim that rests on the package's.
# Such a release proves the generic code again at its types, so it can fail even though the
# package's own proofs pass. Run this from the project's top.
set -eu

package=$PWD
folder=$(mktemp -d)
trap 'rm -rf "$folder"' EXIT
mkdir "$folder/program" "$folder/library"

cd "$folder/program"
stet new . tool empty
stet add "$package" search/approx
rm -f src/main.tests

# Takes the declaration of Symbol, two values of it, and the call that makes a pattern of `symbols`.
release_with() {
  echo "Releasing with: $1"
  cat > src/main.stet <<END
import search/approx { Entry, Hit, ListHit, Pattern, Scanner }

$1

fn hits_in(pattern: Pattern<Symbol>, text: [Symbol]) -> List<Hit<Symbol>> {
  claim every hit in result { hit.end <= text.size and hit.errors <= 2 }

  pattern.find_in(text, 2)
}

fn list_hits_in(entries: [Entry<Symbol>], text: [Symbol]) -> List<ListHit<Symbol>> {
  claim every found in result { found.place < entries.size and found.hit.end <= text.size }

  approx.find_list_in(entries, text)
}

fn wide_hits_in(pattern: Pattern<Symbol>, text: [Symbol]) -> List<Hit<Symbol>> {
  claim every hit in result { hit.end <= text.size and hit.errors <= 1 }

  pattern.find_in(text, 1, :tidy_and_widen)
}

fn main() {
  symbols: List<Symbol> = [$2, $2]
  pattern = ${3:-Pattern.of(symbols)}
  var scanner = Scanner(pattern, 0)
  Console.print("{scanner.push(symbols).size} {hits_in(pattern, symbols + symbols).size}")
  entry = Entry { pattern, max_errors: 1 }
  Console.print("{list_hits_in([entry, entry], symbols + symbols).size}")
  for hit in wide_hits_in(pattern, symbols[..3] + symbols[..1]) { Console.print("{hit.end}") }
}
END
  stet release
  test "$(out/main)" = "1 2
2
4"
}

# There's one for each way of making a type that can be a Map's key.
release_with 'type Symbol = Char' "'a', 'b'" 'approx.text_pattern("abab")'
release_with 'type Symbol = u8' '1, 2' 'approx.byte_pattern(symbols)'
release_with 'type Symbol = Text where it.size > 0' '"a", "b"'
release_with 'type Symbol = distinct i128' '1, 2'
release_with 'type Symbol = (Bool, Int?)' '(true, none), (false, 1)'
release_with 'type Symbol = List<[u8; 2]>' '[], [[1, 2]]'
release_with 'type Symbol = Frozen<Box<Int>>' 'Frozen.of(Box.of(1)), Frozen.of(Box.of(2))'
release_with 'data Symbol { text: Text, tag: Int }' \
  'Symbol { text: "a", tag: 1 }, Symbol { text: "a", tag: 2 }'
release_with 'type Symbol = idle | pulse(Int)' ':idle, :pulse(1)'
release_with 'type Symbol = leaf | node(List<Symbol>)' ':leaf, :node([:leaf])'

# A proof about a stored function has to hold for every one of its type in the program, so the
# importer's own mustn't be taken for a pattern's.
release_with 'type Symbol = Char

type Reader { value_of: fn(Char) -> u8? }

fn digit(char: Char) -> u8? { u8(Int(char) - 48) }

fn digit_pattern(text: Str) -> Pattern<Char> {
  reader = Reader { value_of: digit }
  for char in text.chars { _ = reader.value_of(char) }
  approx.text_pattern(text)
}' "'1', '2'" 'digit_pattern("1212")'

cd "$folder/library"
stet new . package empty --name library
stet add "$package" search/approx

# Takes the parameter and the body of a library's only function. Nothing in it makes a pattern.
release_library() {
  echo "Releasing a library with: $2"
  cat > library.stet <<END
pub module

import search/approx

pub fn search($1, text: [Char]) -> List<approx.Hit<Char>> {
  claim every hit in result { hit.start <= hit.end }

  $2
}
END
  stet release
}

release_library 'pattern: approx.Pattern<Char>' 'pattern.find_in(text, 2)'
release_library 'pattern: approx.Pattern<Char>' 'var finder = approx.Finder(pattern, 2)
  finder.push(text)'
release_library 'pattern: approx.Pattern<Char>' 'var scanner = approx.Scanner(pattern, 2)
  if scanner.push(text).is_empty() { [] } else { pattern.find_in(text, 2) }'
release_library 'edit finder: approx.Finder<Char>' 'finder.push(text)'
release_library 'take finder: approx.Finder<Char>' 'finder.push(text) + finder.finish()'
release_library 'entries: [approx.Entry<Char>]' \
  'approx.find_list_in(entries, text).map(found => found.hit)'
release_library 'edit finder: approx.ListFinder<Char>' \
  '(finder.push(text) + finder.finish()).map(found => found.hit)'
