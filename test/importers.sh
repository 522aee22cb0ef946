#!/bin/sh
# Releases programs and a package that import this one, and make no claims of their own. Run this
# from the project's top.
set -eu

package=$PWD
folder=$(mktemp -d)
trap 'rm -rf "$folder"' EXIT
mkdir "$folder/program" "$folder/wrapper"

cd "$folder/program"
stet new . tool empty
stet add "$package" search/approx
rm -f src/main.tests

# Such a program has nothing to prove, whichever calls it makes. If it had, that proof would be tried
# at each importer's own types, and could fail where nobody has seen it.
cat > src/main.stet <<'END'
import search/approx { Entry, Finder, ListFinder, Pattern, Scanner }

fn use_every_call<T: Key + Copy + Owned + Shown>(take pattern: Pattern<T>) {
  symbols = copy pattern.symbols
  pattern.allow(0, symbols)
  pattern.allow_any(1)
  var scanner = Scanner(pattern, 1), finder = Finder(pattern, 1)
  Console.print("{pattern.accepts(0, symbols[1])} {scanner.push(symbols).size}")
  for hit in finder.push(symbols) + finder.finish() + pattern.find_in(symbols, 1) {
    Console.print("{hit.stretch().size} {hit.show()} {hit.show_by(_ => "?")}")
  }

  entries: List<Entry<T>> = [Entry { pattern, max_errors: 1 }]
  var listed = ListFinder(entries)
  for found in listed.push(symbols) + listed.finish() + approx.find_list_in(entries, symbols) {
    Console.print("{found.place} {found.hit.show()}")
  }

  Console.print("{pattern.find_in(symbols[1..], 1, :tidy_and_widen).size}")
  Console.print("{approx.find_list_in(entries, symbols[1..], :tidy_and_widen).size}")
}

fn main() {
  use_every_call(approx.byte_pattern("abc"))
  use_every_call(approx.text_pattern("abc"))
  use_every_call(Pattern<Text>.of(["a", "b", "c"]))
}
END

stet release > release.log 2>&1 || { cat release.log; exit 1; }
if grep '^Proved' release.log; then
  echo "a program with no claims had to prove the package's"
  exit 1
fi

cat > src/main.stet <<'END'
import search/approx { Pattern }

// Comparing two of these recurses, and comparing two of the next does nothing.
type Tree = leaf | node(List<Tree>)
type Tick = tick

// This has nothing to do with the search, and may panic.
type Reader { value_of: fn(Char) -> u8? }

fn digit(char: Char) -> u8? { u8(Int(char) - Int('0')) }

fn main() {
  trees: List<Tree> = [:leaf, :node([:leaf])]
  Console.print("{Pattern.of(trees).find_in(trees + trees, 0).size}")

  ticks: List<Tick> = [:tick, :tick]
  Console.print("{Pattern.of(ticks).find_in(ticks + ticks + ticks, 0).size}")

  reader = Reader { value_of: digit }
  for hit in approx.text_pattern("1234").find_in("0124".char_list(), 1) {
    Console.print("{hit.show()} {hit.stretch().count(char => reader.value_of(char) is not none)}")
  }
}
END

stet release
test "$(out/main)" = "2
3
12[-3]4 3"

# This one is only given patterns, and never makes one.
cd "$folder/wrapper"
stet new . package empty --name wrapper
stet add "$package" search/approx
cat > wrapper.stet <<'END'
pub module

import search/approx { Pattern }

pub fn occurs_in(pattern: Pattern<Char>, text: Str) -> Bool {
  not pattern.find_in(text.char_list(), 1).is_empty()
}

pub fn any_occurs_in(entries: [approx.Entry<Char>], text: Str) -> Bool {
  not approx.find_list_in(entries, text.char_list()).is_empty()
}
END

stet release
