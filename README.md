# approx
This package finds a phrase in text that may be misread, such as a scanned page or a transcript. You give it
a pattern and the number of errors to allow, and it tells you where the pattern occurs and what differs. An
error is one symbol that's substituted, inserted or deleted. The symbols can be characters, bytes, words or
cases of your own. The pattern can be of any length, and the stream can come in chunks.

## A first search
Add the package to a Stet program with `stet add PATH_TO_THIS_FOLDER search/approx`, and then run this:

```stet
import search/approx { Finder }

fn main() {
  var pattern = approx.text_pattern("harbour master")
  pattern.allow(0, ['H'])  // The first position accepts either case.

  var finder = Finder(pattern, max_errors: 2)
  for chunk in ["The Harbor mas", "ter met the harbour rnaster."] {
    for hit in finder.push(chunk.char_list()) { report(hit) }
  }

  for hit in finder.finish() { report(hit) }  // Hits that were held back come out here.
}

fn report(hit: approx.Hit<Char>) { Console.print("{hit.start}..{hit.end} {hit.show()}") }
```
```text
4..17 Harbo[-u]r master
26..41 harbour [m>r][+n]aster
```
Positions count symbols from the start of the stream, so here they count characters and not bytes.
`start..end` leaves out `end`, as a slice does. demo/main.stet also searches words and a sensor's readings.

## The calls
| Call | What it does |
|-|-|
| `text_pattern(text)`, `byte_pattern(bytes)`, `Pattern.of(symbols)` | These make a pattern of Chars, of bytes, or of any type that can be a Map's key. They fail with `EmptyPattern` if there are no symbols. |
| `pattern.allow(position, symbols)`, `pattern.allow_any(position)` | These let a position accept a set of symbols, or all of them, without an error. `pattern.accepts(position, symbol)` says whether it does. The position has to be in the pattern. |
| `pattern.find_in(sequence, max_errors)` | This returns the hits in a sequence that's all in memory. |
| `Finder(pattern, max_errors)` | This finds the same hits in a stream. `push(chunk)` returns those that are settled, and `finish()` returns the rest. |
| `find_list_in(entries, sequence)`, `ListFinder(entries)` | These do the same for a list of `Entry { pattern, max_errors }`, and return each hit as a `ListHit { place, hit }`. |
| `Scanner(pattern, max_errors)` | This is the raw scan. `push(chunk)` returns an `Ending { end, errors }` for every position in the chunk where the pattern can end. |
| `hit.start`, `hit.end`, `hit.errors`, `hit.stretch()` | These say where a hit lies, how many errors it has, and which symbols were found. |
| `hit.edits` | This has each step from the pattern to those symbols: `:keep(found)`, `:substitute(wanted, found)`, `:insert(found)` or `:delete(wanted)`. |
| `hit.show(separator)`, `hit.show_by(name, separator)` | These mark the edits for a person to read. The separator is optional. |

To search many documents, keep one Finder or ListFinder and call `finish` after each. It then answers every
call as a new one would, so positions count from 0 again and no hit lies across two documents. That doesn't
copy the patterns, as each call of `find_in` or `find_list_in` does, which matters if they have large sets.
You can copy either finder at any point, and finishing one copy leaves the other as it was.

## Which hits you get
Each position where the pattern can end has one hit, which is the shortest stretch that gets there with the
fewest errors. So even a clean copy of the pattern has a clump of hits, and those are *tidied*. The one with
the fewest errors is chosen, or on a tie the one that ends first. Those that overlap it are dropped, with no
second try, and so on with the rest. To get every hit at once, pass `overlaps: :keep_all` to a finder or to
either call that searches in memory.

A flawless hit comes from the very `push` that brings its last symbol, after any kept hits before it. Any
other is held back until the stream is about a pattern's length past it, or longer if better hits keep
turning up.

Tidying has two limits, which are shown here with one error allowed.
- **A misread first or last symbol is left out of the hit, and shown as deleted.** "hello" is found in "jello"
  as 1..5, `[-h]ello`, and in "hellx" as 0..4, `hell[-o]`. Widening takes it in.
- **Of two occurrences that run together, only one may be kept.** "stats" is found in "statstats" just at
  0..5, though "tats" would fit beside it. `:keep_all` shows both 0..5 and 4..9, among their neighbors.

## Widening hits
To highlight a whole word though its first or last letter was misread, pass `overlaps: :tidy_and_widen`. With
two errors allowed, "warranty" is then found in "no Warrantv given" as 3..11, `[w>W]arrant[y>v]`, and not as
4..10, `[-w]arrant[-y]`. Hits are chosen as before, and widened afterward.

Each deletion at either end of a hit's edits takes in one more symbol on that side, and becomes a substitution
by it. The other edits, the number of errors and the place in a list stay the same. The deletions nearest the
rest of the hit go first, and one that gets no symbol stays, so just "Arranty" gives `[-w][a>A]rranty`. No hit
takes a symbol that another has, and if two want the same one, the earlier gets it. So with one error,
"hellxello" gives `hell[o>x]` and `[-h]ello`.

A hit that ends with a deletion waits for the next hit, or until the stream is past it by up to three times
the longest pattern's length, or longer if other hits keep turning up. No other hit is delayed.

Widening has three limits.
- **A symbol that's really missing looks like a misread one,** so the hit takes in the symbol beside it.
  "hello" is found in "say hell now" as 4..9, `hell[o> ]`, with the space.
- **An end isn't widened if a symbol that's read can also be matched further out in the pattern.** The error
  is then shown inside the hit. That happens at either end, and through a set too. "elephant" is found in "an
  ELephant here" as 5..11, `e[-l][-e]phant`, and "until" in "valid untll May" as 6..10, `unt[-i]l`. If the
  first four positions of "1234-X" accept any digit, it's found in "no Z234-X ok" as 4..9, `234[-4]-X`.
- **A first or last letter that's misread as two is only half taken in.** "modify" is found in "to rnodify
  it" as 4..10, `[m>n]odify`, and "alarm" in "an alarrn rang" as 3..8, `alar[m>r]`.

## Searching for a list of patterns
A list says which entry of a glossary each place in the stream holds. Each pattern has its own sets and
allowance. They may differ in length and may repeat, and an empty list finds nothing.

```stet
import search/approx { Entry, ListHit }

fn main() {
  glossary: List<Text> = ["Free Software", "Free Software Foundation", "Software"]
  entries = glossary.map(term => Entry { pattern: approx.text_pattern(term), max_errors: 1 })
  text = "The Free Software Foundation, Free Sofware."
  for ListHit { place, hit } in approx.find_list_in(entries, text.char_list()) {
    Console.print("{glossary[place]} at {hit.start}..{hit.end}: {hit.show()}")
  }
}
```
```text
Free Software Foundation at 4..28: Free Software Foundation
Free Software at 30..42: Free Sof[-t]ware
```
`place` counts from 0, and `hit` is just what that pattern has alone for that ending. All the patterns' hits
are tidied together, and come in the order of the stream. The best one has the fewest errors, then starts
first, then has the longer pattern, then ends first, and then is earlier in the list. With `:keep_all`, each
`push` returns every pattern's hits that end in its chunk, by end and then by place.

A hit with errors is held back as it is alone, but by the longest pattern's length. A flawless one only waits
while it lies inside an exact but unfinished copy of a longer pattern. So if "alarm off" is in the list too,
"alarm" waits through " o", and comes with an "n" or with `finish`.

The order of choosing has three limits.
- **A clean short phrase beats a misread longer one that contains it.** With "License" and "Public License",
  "Pub1ic License" gives just "License". So search separately for phrases that shouldn't compete.
- **If two patterns tie on all else, list order decides, with no sign of the tie.** With "cot" and then "cat",
  and one error allowed, "cut" gives just `c[o>u]t`. `:keep_all` shows both.
- **A phrase that loses to an earlier one may be reported as just a part of it.** With "the Free", "Free
  Software Foundation" and "Software", "the Free Software Foundation" gives "the Free" and "Software".

## Speed and memory
The scan uses Myers' bit vectors, and skips the parts of the stream where no hit can be. `text_pattern` and
`byte_pattern` skip the most. They do best with up to one error in five positions, and scan everything if you
allow 64 errors or more, or while pieces of the pattern are very common. `Pattern.of` only skips with up to
five errors. These figures are from one core with AVX-512. With only AVX2, pages and packets take about twice
as long.

| Search | Errors allowed | Million symbols a second |
|-|-:|-:|
| A phrase of 8 to 300 characters, in pages of prose | 1 in 6 | 1,300 to 2,800 |
| A list of 100 phrases, or of 5,000, in pages | 1 in 6 | 30 to 100, or 0.6 |
| Eight words, as Texts or as Ints | 2 | 50, or 150 |
| 100 bytes, in packets of 256 | 10 | 3,700 |
| 1,000 bytes of four kinds | 10, or 100 | 1,300, or 40 |
| 100,000 bytes of four kinds | 1,000 | 2 |

A list scans for each of its patterns in turn. A search for long patterns takes up to about twice as long as
scanning for them and working out the hits that you're given. Widening adds about a tenth to the time for
pages, a third for packets, and four fifths for words as Texts.

Memory doesn't grow with the stream. A Finder for a phrase holds 5 to 25 KB, and a ListFinder about 10 KB for
each phrase. A pattern takes two bits for each position and distinct symbol. Each ending that's held back takes
about 16 bytes, or 32 in a list. Working out a hit that you're given briefly takes about 40 bytes for each
position, plus half a byte there for each of its errors.

These searches are slow or large.
- **A list with a very long pattern is slow if a short one is found every few symbols.** GPL 3 and "000" with
  one error take 6 s over "001" repeated 30,000 times, and separate searches take 0.04 s.
- **A copy of a very long pattern takes time by the square of its length,** even in the raw scan. One of
  237,000 symbols takes 3 s.
- **A long hit with many errors takes much memory.** A copy of 100,000 symbols with a tenth of them misread
  takes 480 MB, and the closest stretches to GPL 3 in other licenses take 280 MB.
- **Many hits of a long pattern add up,** since each has an edit for every position. With `:keep_all` and one
  error in six, one copy of 10,000 symbols gives 1,667 hits in 2 s. With an error allowed for each position,
  GPL 3 has a hit for each of 1,000 symbols that it doesn't contain, and they take 590 MB.

## What's proved, and what's only tested
The proofs cover the code that runs, with all of its shortcuts, for any patterns, allowances, stream and chunks.
They hold for one pattern and for a list. "Fewest errors" means the textbook edit distance.
- **A position accepts just its own symbol and those that you allowed.**
- **The raw scan misses nothing and makes nothing up.** Each `push` returns exactly the endings in its chunk
  that are within the allowance, in order, each with the fewest errors that it takes.
- **A hit is true of the stream, even once it's widened.** Its edits turn its pattern into exactly its stretch,
  which `stretch()` returns. They have as many errors as it says, within the allowance. Before any widening, no
  stretch with that end takes fewer errors, and no shorter one takes as few.
- **Tidied hits are in order and never overlap, and the best win.** By the time that `finish` returns, every
  other hit overlaps a better one that was chosen. With `:keep_all`, each `push` gives all its hits, in order.
- **A flawless copy of a pattern is only dropped for a flawless hit that overlaps it.** In a list, that hit
  starts earlier or covers all of the copy.
- **A flawless hit that's kept comes at once,** with every kept hit before it, unless it lies inside a list's
  unfinished copy.
- **Widening adds no hit, drops none, and keeps them in order and apart.** Each keeps its place and its errors,
  and covers at least its old stretch. A flawless one isn't changed, and at most one other waits at a time.
- **Neither chunks nor earlier streams change which hits are chosen,** or their order, starts and errors. A
  list of one chooses the same as its pattern does alone.
- **A search only keeps recent symbols.** If L is the pattern's length plus the allowance, a Scanner keeps at
  most 2 × L between pushes. A Finder keeps 2 × (allowance + 3) × L, or 2 × (allowance + 5) × L if it widens.
  A list's limit is a loose one, which grows as the square of its longest pattern's length.
- **Making a pattern and searching always end, and don't panic,** unless a pattern names 2^32 symbols, a stream
  passes 15 × 2^52, a hit of a pattern longer than 2^26 is too large to work out, or you name a position that
  the pattern lacks. Memory can still run out, and so can the stack if your symbols are very deep trees.

The rest is only tested, mostly against a slow and plain search in tests/model.tests.
- The proofs don't say which edits a hit shows when several ways take as few errors, how far it's widened,
  or that widening leaves its other edits alone. Nor do they say that a hit's edits and width don't depend on
  chunks or earlier streams, or that a list shows the same edits as its patterns do alone.
- They don't say how soon a hit with errors comes, or that a list of one gives it no later than a Finder.
- They don't cover how `show` marks the edits.
- They say nothing of speed, or of memory other than the recent symbols, such as tables and scratch lists.
  test/timings.sh fails if a list of 100 takes twice as long as its separate searches, or a search for long
  patterns four times as long as it needs. Other tests weigh the finders, and check that large sets don't slow
  `finish` down.

## Releasing a program that uses it
**A program with `must not panic` can't be released with this package,** since a search may panic at the
limits above. `stet add` counts 5 calls of `panic`, about 120 guards and 7 loops, because it doesn't run the
proofs. Three of those panics are the limits. The proofs rule out the other two, and show that the loops end
and that the guards hold, though those are still checked at run time.

The proofs use Ints as symbols. Those on the Scanner and both finders also use bytes and Chars, and those on a
Finder use Texts too. Your release only proves them again, at your own types, if a claim of yours relies on
them. That can add a minute to your first release, and is known to fail for a type that has only one value.
