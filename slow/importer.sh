#!/bin/sh
# Releases a program that imports the package, with symbols of its own and a claim that rests on the
# package's. Such a release proves the generic code again at its types, so it can fail even though
# the package's own proofs pass. Run this from the project's top.
set -eu

package=$PWD
folder=$(mktemp -d)
trap 'rm -rf "$folder"' EXIT
cd "$folder"

stet new . tool empty
stet add "$package" search/approx
rm -f src/main.tests
cat > src/main.stet <<'END'
import search/approx { Hit, Pattern, Scanner }

data Word { text: Text, tag: Int }

fn hits_in(pattern: Pattern<Char>, text: [Char]) -> List<Hit<Char>> {
  claim every hit in result { hit.end <= text.size and hit.errors <= 2 }

  pattern.find_in(text, 2)
}

fn main() {
  pattern = approx.text_pattern("harbour master")
  for hit in hits_in(pattern, "the harbor master".char_list()) { Console.print(hit.show()) }

  words: List<Word> = [Word { text: "a", tag: 1 }, Word { text: "a", tag: 2 }]
  var scanner = Scanner(Pattern.of(words), 0)
  Console.print("{scanner.push(words).size} {Pattern.of(words).find_in(words, 1).size}")
}
END

stet release
test "$(out/main)" = "harbo[-u]r master
1 1"

# The same claim, about symbols that hold symbols.
cat > src/main.stet <<'END'
import search/approx { Hit, Pattern }

type Symbol = leaf | node(List<Symbol>)

fn hits_in(pattern: Pattern<Symbol>, text: [Symbol]) -> List<Hit<Symbol>> {
  claim every hit in result { hit.end <= text.size and hit.errors <= 2 }

  pattern.find_in(text, 2)
}

fn main() {
  symbols: List<Symbol> = [:leaf, :node([:leaf]), :leaf]
  Console.print("{hits_in(Pattern.of(symbols), symbols + symbols).size}")
}
END

stet release
test "$(out/main)" = 2
