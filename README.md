# approx
Finds where a pattern occurs, with a few errors, in a long stream of any symbols: characters, bytes,
words or cases of your own. An error is one symbol that's substituted, inserted or deleted. It scans
with Myers' bit vectors, for patterns of any length, and gives you the best hit from each clump of
overlapping ones, with its start and its edits. It can also search for a list of patterns at once, and
widen a hit over its misread first and last symbols.

Add it to a Stet program with `stet add PATH_TO_THIS_FOLDER search/approx`.

```stet
import search/approx { Finder }

fn main() {
  var pattern = approx.text_pattern("harbour master")
  pattern.allow(0, ['H'])  // The first position accepts either case.

  var finder = Finder(pattern, max_errors: 2)
  for chunk in ["The Harbor mas", "ter met the harbour rnaster."] {
    for hit in finder.push(chunk.char_list()) { report(hit) }
  }

  for hit in finder.finish() { report(hit) }  // Hits that were held back come out here.
}

fn report(hit: approx.Hit<Char>) { Console.print("{hit.start}..{hit.end} {hit.show()}") }
```
```text
4..17 Harbo[-u]r master
26..41 harbour [m>r][+n]aster
```
demo/main.stet also searches a transcript word by word, and a sensor's readings one at a time.

## The calls
Positions count symbols from the start of the stream, so with `text_pattern` they count characters
and not bytes. `start..end` leaves out `end`, as a slice does.

| Call | What it does |
|-|-|
| `text_pattern(text)`, `byte_pattern(bytes)` | Makes a pattern of Chars, or of bytes. |
| `Pattern.of(symbols)` | Makes one of any type that can be a Map's key. All three fail with `EmptyPattern` if there are no symbols. |
| `pattern.allow(position, symbols)`, `pattern.allow_any(position)` | Lets a position accept more symbols, or all of them, without an error. The position has to be in the pattern. |
| `pattern.accepts(position, symbol)` | Says whether it does. |
| `pattern.find_in(sequence, max_errors)` | Returns the hits in a sequence that's all in memory. |
| `Finder(pattern, max_errors)` | Finds the same hits in a stream. `push(chunk)` returns those that are settled. `finish()` returns the rest, and starts a new stream. |
| `ListFinder(entries)`, `find_list_in(entries, sequence)` | The same two for a list of `Entry { pattern, max_errors }`. They return each hit as a `ListHit { place, hit }`. |
| `Scanner(pattern, max_errors)` | The raw scan. `push(chunk)` returns an `Ending { end, errors }` for every position in the chunk where the pattern can end. |
| `hit.start`, `hit.end`, `hit.errors` | The shortest stretch that reaches this end with the fewest errors, unless you asked to widen it. |
| `hit.edits` | Each step from the pattern to that stretch: `:keep(found)`, `:substitute(wanted, found)`, `:insert(found)` or `:delete(wanted)`. |
| `hit.stretch()` | Returns the symbols that were found. |
| `hit.show(separator)`, `hit.show_by(name, separator)` | Marks the edits for a person to read. The separator is optional. |

Hits are tidied: the one with the fewest errors is chosen, or on a tie the one that ends first, those
that overlap it are dropped, and so on with the rest. A flawless hit is returned by the very `push` that
brings its last symbol, after any kept hits before it that were still held back. Otherwise a Finder holds a
hit back until the stream is about a pattern's length past it, or longer if better hits keep turning up. To
get a hit for every ending at once, pass `overlaps: :keep_all` to `Finder` or `find_in`.

Each ending has just one hit, which takes the shortest stretch, and gets no second try if it's tidied away.
Two limits follow, shown here with one error allowed:
- **A misread first or last symbol is left out of a tidied hit, and shown as deleted.** "hello" is found in
  "jello" as 1..5, `[-h]ello`, and in "hellx" as 0..4, `hell[-o]`. Widening, below, takes it in.
- **Of two occurrences that run together, tidying may keep only one.** "stats" is found in "statstats" just
  at 0..5, though "tats" would fit beside it. `:keep_all` shows both 0..5 and 4..9, among their neighbors.

## Widening hits
To highlight a whole word though its first or last letter was misread, pass `overlaps: :tidy_and_widen` to
`Finder`, `find_in`, `ListFinder` or `find_list_in`.

```stet
var finder = Finder(approx.text_pattern("warranty"), max_errors: 2, overlaps: :tidy_and_widen)
for hit in finder.push("no Warrantv given".char_list()) + finder.finish() { report(hit) }
```
```text
3..11 [w>W]arrant[y>v]
```
Without widening, that's 4..10, `[-w]arrant[-y]`. Hits are chosen just as tidying chooses them, so what this
page says of endings, shortest stretches and the order of choosing describes them before they're widened.
- Each deletion at the start of a hit's edits takes in one more symbol before the stretch, and becomes a
  substitution by it. Each at the end does so with a symbol after it. The start and end move to match, and
  the other edits, the number of errors and the place in a list stay the same.
- The deletions nearest the rest of the hit go first, and one that gets no symbol stays a deletion. A stream
  that's just "Arranty" gives `[-w][a>A]rranty`.
- Hits still never overlap. None takes a symbol that another has, and if two want the same one, the earlier
  gets it. With "hello" and one error, "hellhello" gives `hell[-o]` and `hello`, and "hellxello" gives
  `hell[o>x]` and `[-h]ello`.

A hit that ends with a deletion waits for the next hit, or until the stream is past it by up to three times
the longest pattern's length, or longer if other hits keep turning up. Any other comes just when it would
without widening, so a flawless hit is never delayed.

There are two limits, shown here with one error allowed:
- **A symbol that's really missing looks like a misread one, so the hit takes in the symbol beside it.**
  "hello" is found in "say hell now" as 4..9, `hell[o> ]`, with the space.
- **A misread first symbol that the pattern doubles may be shown inside the hit, which then isn't widened.**
  "0042" is found in "id 8042 ok" as 4..7, `0[-0]42`, without the 8.

## Searching many documents
Keep one Finder, and finish it after each document. That doesn't copy the pattern, as each call of `find_in`
does, which matters if the pattern has large sets.

```stet
var finder = Finder(approx.text_pattern("alarm"), max_errors: 1)
for document in ["an alxrm", "no more today", "alarm over"] {
  for hit in finder.push(document.char_list()) + finder.finish() { report(hit) }
}
```
```text
3..8 al[a>x]rm
0..5 alarm
```
After `finish`, a Finder answers every call as a new one would, with the same pattern, sets, allowance and
`overlaps`. Positions count from 0 again, and no hit lies across two documents. A Finder can be copied at
any point, and finishing one copy leaves the other as it was.

## Searching for a list of patterns
A ListFinder says which entry of a glossary or a table each place holds. Each pattern has its own sets and
allowance. They may differ in length and may repeat, and an empty list finds nothing.

```stet
import search/approx { Entry, ListFinder, ListHit }

const glossary: List<Text> = ["Free Software", "Free Software Foundation", "Software"]

fn main() {
  entries = glossary.map(term => {
    Entry { pattern: approx.text_pattern(term), max_errors: term.char_count() / 6 }
  })

  var finder = ListFinder(entries)
  for chunk in ["The Free Software Foun", "dation, Free Sofware."] {
    for found in finder.push(chunk.char_list()) { report(found) }
  }

  for found in finder.finish() { report(found) }
}

fn report(found: ListHit<Char>) {
  ListHit { place, hit } = found
  Console.print("{glossary[place]} at {hit.start}..{hit.end}: {hit.show()}")
}
```
```text
Free Software Foundation at 4..28: Free Software Foundation
Free Software at 30..42: Free Sof[-t]ware
```
`place` counts from 0, and `hit` is just what that pattern alone has for that ending. Like a Finder, a
ListFinder can be copied at any point, and `finish` starts a new stream without copying the patterns.

All the patterns' hits are tidied together. The best is chosen, those of any pattern that overlap it are
dropped, and so on with the rest. The best is the one that:
1. has the fewest errors;
2. then starts first;
3. then has the longer pattern;
4. then ends first;
5. then is earlier in the list.

Tidied hits come in the order of the stream. A flawless one comes with its last symbol, after the kept hits
before it, unless it lies inside an exact but unfinished copy of a longer pattern. So if "alarm off" is in
the list too, "alarm" waits through " o", and comes with an "n" or with `finish`. A hit with errors is held
until the stream is about the longest pattern's length past it, or longer if better hits keep turning up.
With `overlaps: :keep_all`, each `push` returns every pattern's hit for every ending in its chunk, by end
and then by place.

Two limits follow from that order:
- **A clean short phrase beats a misread longer one that contains it.** With "License" and "Public License"
  in one list, "Pub1ic License" gives just "License", at 7..14. So phrases that shouldn't compete belong in
  separate searches.
- **When two patterns tie on all else, list order decides, with no sign of the tie.** With "cot" and then
  "cat", and one error allowed for each, "cut" gives just `c[o>u]t`. `:keep_all` shows both.

## Speed and memory
Myers' scan decides every ending, but it's spared the parts of the stream where no hit can be:
- With `text_pattern` and `byte_pattern`, vector instructions look for exact pieces of the pattern, and
  only the stretches around those are scanned. That's best with up to one error in five positions, and
  needs fewer than 64 errors. While the pieces are too common to help, the whole stream is scanned.
- With `Pattern.of` and up to five errors, symbols are skipped until one could be the first of a hit.

These were measured on one core of a Xeon with AVX-512. With only AVX2, pages and codes take about
twice as long. The first table is from bench/main.stet, and finds tidied hits with their edits.

| Stream | Pushed | Pattern | Errors allowed | Million symbols a second |
|-|-|-:|-:|-:|
| Scanned prose | A page of 3,000 at a time | 8 to 40 | 1 in 6 | 1,300 to 2,800 |
| Scanned prose | The same | 300 | 45 | 1,500 |
| Words as Texts | A sentence at a time | 8 | 2 | 50 |
| Words as Ints | The same | 8 | 2 | 150 |
| Bytes, of 16 kinds | 256 at a time | 100 | 10 | 3,700, or 4,500 as a raw scan |

The second is from test/large_streams.stet, which pushes random symbols 65,536 at a time.

| Symbols | Pattern | Errors allowed | Million symbols a second |
|-|-:|-:|-:|
| Bytes | 20 | 2 | 10,000 |
| Chars | 20 | 2 | 4,500 |
| Bytes, with a hit in every 100 | 20 | 2 | 180 |
| Ints, by `Pattern.of` | 20 | 2 | 170 |
| Bytes, of four kinds | 1,000 | 10 | 1,300 |
| Bytes, of four kinds | 1,000 | 100 | 40 |
| Bytes, with a hit in every million | 100,000 | 1,000 | 2 |

A list scans for each of its patterns in turn. These are from bench/lists.stet, with pages of 3,000
characters, phrases of 8 to 40, and one error in six allowed.

| Phrases | Copies on a page | Time for a page | The same as separate searches |
|-:|-:|-:|-:|
| 100 | 3 | 0.03 ms | 0.05 ms |
| 100 | 60 | 0.11 ms | 0.09 ms |
| 5,000 | 25 | 5 ms | 2 ms |

A search for long patterns takes about as long as scanning for them and working out the hits that you're
given, or up to about twice that. A list of one takes about as long as its pattern does alone.

| Search | Stream | Errors allowed | Time | The raw scan |
|-|-|-:|-:|-:|
| A list of five licenses | Those five in a row, 108,000 characters | 1 in 6 | 0.3 s | 0.3 s |
| A list of 30,000 zeros and then 1 to 5 | 100 copies | 0 | 3 s | 3 s |
| GPL 3 | 950,000 characters of licenses, with 33 hits | One for each position | 11 s | 2 s |

Widening adds about a tenth to the time for pages, a third for codes, and four fifths for words
as Texts, since it has to keep a copy of the last few.

Memory doesn't grow with the stream. A Finder for a phrase holds about 5 KB, or up to 25 KB if it's given
large chunks of bytes or Chars. A ListFinder holds about 10 KB for each phrase. A pattern takes two bits
for each position and distinct symbol, and `find_in` and `find_list_in` copy it on each call. Recovering a
hit that has errors briefly takes about 40 bytes for each position, plus half a byte there for each of its
errors. That's only for the hits that you're given. Each ending that's held back takes about 16 bytes, or 32
in a list.

These searches are still slow or large:
- **A list with a very long pattern, and a short one that's found every few symbols.** Choosing a hit goes
  through all those that are held back. GPL 3 and "000" with one error take 9 s over "001" repeated 30,000
  times, where separate searches take 0.04 s. So search for those two separately.
- **A copy of a very long pattern** takes time by the square of its length, even in the raw scan. One of
  237,000 symbols takes 3 s.
- **A long hit with many errors** takes the memory above. A copy of 100,000 symbols with a tenth of them
  misread takes 480 MB, and the closest stretches to GPL 3 take 280 MB.
- **Many hits of a long pattern,** since each is worked out and has an edit for every position. With
  `:keep_all` and one error in six, one copy of 10,000 symbols gives 1,667 hits in 2 s. With an error allowed
  for each position, GPL 3 has a hit for each of 1,000 symbols that it doesn't contain, and they take 590 MB.

## What's proved, and what's only tested
The proofs cover the code that runs, with its bit vectors, vector lanes and shortcuts. They say nothing of how
long a search takes. If you widen hits, the first two groups below describe them before they're widened, and
the third says what you then get.

These are proved for any pattern, allowance, stream and chunks, and for each stream of a Finder:
- **A position accepts just what you said:** its own symbol, those that you allowed there, or after
  `allow_any` all of them.
- **The raw scan misses nothing and makes nothing up.** Each `push` returns exactly the endings in its
  chunk that are within the allowance, in order, each with the fewest errors that it takes.
- **A hit is true of the stream.** Its edits turn the pattern into exactly its stretch, and `errors` is
  the number of errors in them. No stretch with that end takes fewer, and no shorter one takes as few.
  `stretch()` returns its symbols.
- **Tidied hits are in order and never overlap, and the fewest errors win.** By the time that `finish`
  returns, every other hit overlaps one that you were given, which has fewer errors, or as many and an
  earlier end. With `:keep_all` you get one hit for each ending.
- **A flawless hit comes out at once.** When a `push` returns, you have every flawless hit that tidying
  keeps in the stream so far, and every kept hit before it.
- **`finish` forgets the stream.** The next one gives the hits that a new Finder would, with the same
  starts, ends and errors, so no hit is given twice.
- **Chunks change nothing** about the endings, or about which hits you get and their starts and errors.
- **A search only looks back at recent symbols.** Let L be the pattern's length plus the allowance. Between
  pushes, a Scanner keeps at most 2 × L symbols to look back at. A Finder keeps at most
  2 × (allowance + 3) × L, or 2 × (allowance + 5) × L if it widens.
- **Making a pattern and searching always end, and don't panic,** unless a pattern names 2^32 symbols, a
  stream passes 15 × 2^52, or a hit of a pattern longer than 2^26 is too large to work out. Those three
  are checked at run time, and are proved not to stop you any sooner. A position that you give `allow`,
  `allow_any` or `accepts` is checked too. Memory can still run out, and so can the stack, if your
  symbols are very deep trees.

These are proved for any list too, and for each stream of a ListFinder:
- **A hit is its own pattern's.** It has the start, end and errors that the pattern at its place has alone.
  Its edits turn that pattern into exactly its stretch, within that pattern's allowance.
- **Tidied hits are in order and never overlap, whatever their patterns.** By the time that `finish`
  returns, every other hit overlaps a better one that you were given, by the five rules above. With
  `:keep_all`, you have every hit so far when a `push` returns, each once, by end and then by place.
- **A flawless hit only waits inside an unfinished copy.** When a `push` returns, each flawless hit that
  isn't inside one has been given, or dropped for a hit that has. Once you're given a hit, you have every kept
  hit before it.
- **A flawless copy of a pattern never loses to a part of itself.** It's only dropped for a flawless hit that
  starts earlier and overlaps it, or that covers all of it. But once it's dropped, a part of it may be kept.
  With "the Free", "Free Software Foundation" and "Software" in a list, "the Free Software Foundation" gives
  "the Free" and "Software".
- **Neither chunks nor earlier streams change** which hits you get, or their order, starts and errors.
- **A list of one is tidied to the same starts, ends and errors** as its pattern is alone.
- **A search only looks back at recent symbols.** The limit on how many depends on the longest pattern's
  length, and not on the stream's. It's a loose one, which grows as that length's square.
- **Searching always ends, and doesn't panic,** short of the same limits.

These are proved of widened hits, for one pattern or a list, in a stream or in memory:
- **Widening adds no hit, drops none, and keeps their order.** By the time that `finish` returns, you have one
  for each hit that tidying keeps. It has the same place and errors, and covers at least the same stretch.
- **A widened hit's edits turn its pattern into exactly its stretch,** with as many errors as it says.
- **Widened hits never overlap.**
- **A flawless hit isn't changed, and doesn't wait to be widened.** The rules above on when it comes still
  hold. Widening holds back at most one hit at a time, and only one that has errors.

"Fewest errors" means the textbook rule for edit distance, in search.stet. laws.stet proves that no
list of edits does better than that rule, and that tidying only drops a flawless copy of the pattern for
another that overlaps it.

All of that is proved with Ints as symbols. The claims on a Scanner, a Finder and a ListFinder are also proved
with bytes and Chars, and those on a Finder with Texts. Your own release only proves them again, at your types,
if a claim of yours relies on them. That can add a minute to your first release, and is known to fail for a
type that has only one value.

`stet add` counts 6 calls of `panic`, about 130 guards and 7 loops, because it doesn't run the proofs.
Three of those panics are the limits above. The claims rule out the other three, and show that the loops
end and that the guards hold. Those guards are still checked at run time.

Only tested:
- Which edits a hit shows when there are several ways to edit it with as few errors, and that neither chunks
  nor earlier streams change that.
- How far a hit is widened, that its other edits stay the same, and that neither chunks nor earlier streams
  change that. Leaving every hit as it was would meet the claims too.
- When a widened hit that has errors comes, and that it's no later for a list of one.
- That `show` marks the edits as described above.
- That a Finder gives a tidied hit that has errors as early as is described above, in a first stream or a
  later one. The proof only says that it's given by the next flawless hit or by `finish`, and limits how
  far back the Finder looks.
- The same for a ListFinder's hits that have errors, that its hits show the same edits as their patterns do
  alone, and that a list of one gives no hit later than a Finder does.
- That large sets don't slow `finish` down. test/many_documents.stet times a Finder with one of 20,000
  symbols, and tests/memory.tests weighs what a ListFinder allocates with one.
- That a list of 100 takes about as long as its separate searches, and that one of 5,000 works.
  test/timings.sh runs both, and fails if the first takes twice as long.
- How long a search for long patterns takes, and how much it allocates. test/timings.sh fails if one
  takes four times as long as its scan and its own hits, or a list of one four times as long as its pattern
  alone. tests/long_patterns.tests weighs them.
- That the rest of a Scanner, a Finder or a ListFinder, such as its tables and scratch lists, doesn't grow
  with the stream. With `text_pattern` or `byte_pattern`, that includes a copy of the low bytes of about the
  last 16,384 symbols, or 4,096 in a list. tests/memory.tests weighs the whole of each over 300,000 symbols.
- That the shortcuts skip anything. Scanning every symbol would meet the claims too.

The tests also compare whole searches with a slow and plain one (tests/model.tests), on every tiny binary
case, and on generated ones with sets, long patterns, bursts of errors and random chunks.
