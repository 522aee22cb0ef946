# approx
Finds where a pattern occurs, with a few errors, in a long stream of any symbols: characters, bytes,
words or cases of your own. An error is one symbol that's substituted, inserted or deleted. It scans
with Myers' bit vectors, for patterns of any length, and gives you the best hit from each clump of
overlapping ones, with its start and its edits.

Add it to a Stet program with `stet add PATH_TO_THIS_FOLDER search/approx`.

```stet
import search/approx { Finder }

fn main() {
  var pattern = approx.text_pattern("harbour master")
  pattern.allow(0, ['H'])  // The first position accepts either case.

  var finder = Finder(pattern, max_errors: 2)
  for chunk in ["The Harbor mas", "ter met the harbour rnaster."] {
    for hit in finder.push(chunk.char_list()) { report(hit) }
  }

  for hit in finder.finish() { report(hit) }  // Hits that were held back come out here.
}

fn report(hit: approx.Hit<Char>) { Console.print("{hit.start}..{hit.end} {hit.show()}") }
```
```text
4..17 Harbo[-u]r master
26..41 harbour [m>r][+n]aster
```
demo/main.stet also searches a transcript word by word, and a sensor's readings one at a time.

## The calls
Positions count symbols from the start of the stream, so with `text_pattern` they count characters
and not bytes. `start..end` leaves out `end`, as a slice does.

| Call | What it does |
|-|-|
| `text_pattern(text)`, `byte_pattern(bytes)` | Makes a pattern of Chars, or of bytes. |
| `Pattern.of(symbols)` | Makes one of any type that can be a Map's key. All three fail with `EmptyPattern` if there are no symbols. |
| `pattern.allow(position, symbols)`, `pattern.allow_any(position)` | Lets a position accept more symbols, or all of them, without an error. The position has to be in the pattern. |
| `pattern.accepts(position, symbol)` | Says whether it does. |
| `pattern.find_in(sequence, max_errors)` | Returns the hits in a sequence that's all in memory. |
| `Finder(pattern, max_errors)` | Finds the same hits in a stream. `push(chunk)` returns those that are settled. `finish()` returns the rest, and starts a new stream. |
| `Scanner(pattern, max_errors)` | The raw scan. `push(chunk)` returns an `Ending { end, errors }` for every position in the chunk where the pattern can end. |
| `hit.start`, `hit.end`, `hit.errors` | The shortest stretch that reaches this end with the fewest errors. |
| `hit.edits` | Each step from the pattern to that stretch: `:keep(found)`, `:substitute(wanted, found)`, `:insert(found)` or `:delete(wanted)`. |
| `hit.stretch()` | Returns the symbols that were found. |
| `hit.show(separator)`, `hit.show_by(name, separator)` | Marks the edits for a person to read. The separator is optional. |

Hits are tidied: the one with the fewest errors is chosen, or on a tie the one that ends first, those
that overlap it are dropped, and so on with the rest. A flawless hit is returned by the very `push` that
brings its last symbol, after any kept hits before it that were still held back. Otherwise a Finder holds a
hit back until the stream is about a pattern's length past it, or longer if better hits keep turning up. To
get a hit for every ending at once, pass `overlaps: :keep_all` to `Finder` or `find_in`.

Each ending has just one hit, which takes the shortest stretch, and gets no second try if it's tidied away.
Two limits follow, shown here with one error allowed:
- **A misread first or last symbol is left out of a tidied hit, and shown as deleted.** "hello" is found in
  "jello" as 1..5, `[-h]ello`, and in "hellx" as 0..4, `hell[-o]`.
- **Of two occurrences that run together, tidying may keep only one.** "stats" is found in "statstats" just
  at 0..5, though "tats" would fit beside it. `:keep_all` shows both 0..5 and 4..9, among their neighbors.

## Searching many documents
Keep one Finder, and finish it after each document. That doesn't copy the pattern, as each call of `find_in`
does, which matters if the pattern has large sets.

```stet
var finder = Finder(approx.text_pattern("alarm"), max_errors: 1)
for document in ["an alxrm", "no more today", "alarm over"] {
  for hit in finder.push(document.char_list()) + finder.finish() { report(hit) }
}
```
```text
3..8 al[a>x]rm
0..5 alarm
```
After `finish`, a Finder answers every call as a new one would, with the same pattern, sets, allowance and
`overlaps`. Positions count from 0 again, and no hit lies across two documents. A Finder can be copied at
any point, and finishing one copy leaves the other as it was.

## Speed and memory
Myers' scan decides every ending, but it's spared the parts of the stream where no hit can be:
- With `text_pattern` and `byte_pattern`, vector instructions look for exact pieces of the pattern, and
  only the stretches around those are scanned. That's best with up to one error in five positions, and
  needs fewer than 64 errors. While the pieces are too common to help, the whole stream is scanned.
- With `Pattern.of` and up to five errors, symbols are skipped until one could be the first of a hit.

These were measured on one core of a Xeon with AVX-512. With only AVX2, pages and codes take about
twice as long. The first table is from bench/main.stet, and finds tidied hits with their edits.

| Stream | Pushed | Pattern | Errors allowed | Million symbols a second |
|-|-|-:|-:|-:|
| Scanned prose | A page of 3,000 at a time | 8 to 40 | 1 in 6 | 1,300 to 2,800 |
| Scanned prose | The same | 300 | 45 | 1,500 |
| Words as Texts | A sentence at a time | 8 | 2 | 50 |
| Words as Ints | The same | 8 | 2 | 150 |
| Bytes, of 16 kinds | 256 at a time | 100 | 10 | 3,700, or 4,500 as a raw scan |

The second is from test/large_streams.stet, which pushes random symbols 65,536 at a time.

| Symbols | Pattern | Errors allowed | Million symbols a second |
|-|-:|-:|-:|
| Bytes | 20 | 2 | 10,000 |
| Chars | 20 | 2 | 4,500 |
| Bytes, with a hit in every 100 | 20 | 2 | 180 |
| Ints, by `Pattern.of` | 20 | 2 | 170 |
| Bytes, of four kinds | 1,000 | 10 | 1,300 |
| Bytes, of four kinds | 1,000 | 100 | 40 |
| Bytes, with a hit in every million | 100,000 | 1,000 | 2 |

Memory doesn't grow with the stream. A Finder for a phrase holds about 5 KB, or up to 25 KB if it's given
large chunks of bytes or Chars. A pattern takes two bits for each position and distinct symbol, and
`find_in` copies it on each call. Recovering a hit that has errors briefly takes about 40 bytes for each
position, plus half a byte there for each of its errors.

## What's proved, and what's only tested
These are proved for any pattern, allowance, stream and chunks, and for each stream of a Finder. They cover
the code that runs, with its bit vectors, vector lanes and shortcuts.
- **A position accepts just what you said:** its own symbol, those that you allowed there, or after
  `allow_any` all of them.
- **The raw scan misses nothing and makes nothing up.** Each `push` returns exactly the endings in its
  chunk that are within the allowance, in order, each with the fewest errors that it takes.
- **A hit is true of the stream.** Its edits turn the pattern into exactly its stretch, and `errors` is
  the number of errors in them. No stretch with that end takes fewer, and no shorter one takes as few.
  `stretch()` returns its symbols.
- **Tidied hits are in order and never overlap, and the fewest errors win.** By the time that `finish`
  returns, every other hit overlaps one that you were given, which has fewer errors, or as many and an
  earlier end. With `:keep_all` you get one hit for each ending.
- **A flawless hit comes out at once.** When a `push` returns, you have every flawless hit that tidying
  keeps in the stream so far, and every kept hit before it.
- **`finish` forgets the stream.** The next one gives the hits that a new Finder would, with the same
  starts, ends and errors, so no hit is given twice.
- **Chunks change nothing** about the endings, or about which hits you get and their starts and errors.
- **A search only looks back at recent symbols.** Call the pattern's length plus the allowance a hit's
  length. Between pushes, a Scanner keeps at most 2 such lengths for that, and a Finder 2 × (allowance + 3).
- **Making a pattern and searching always end, and don't panic,** unless a pattern names 2^32 symbols, a
  stream passes 15 × 2^52, or a hit of a pattern longer than 2^26 is too large to work out. Those three
  are checked at run time, and are proved not to stop you any sooner. A position that you give `allow`,
  `allow_any` or `accepts` is checked too. Memory can still run out, and so can the stack, if your
  symbols are very deep trees.

"Fewest errors" means the textbook rule for edit distance, in search.stet. laws.stet proves that no
list of edits does better than that rule, and that tidying only drops a flawless copy of the pattern for
another that overlaps it.

All of that is proved with Ints as symbols, and the claims on a Scanner and a Finder with bytes, Chars and
Texts too. Your own release only proves them again, at your types, if a claim of yours relies on them. That
can add a minute to the first one, and is known to fail for a type that has only one value.

`stet add` counts 5 calls of `panic`, about 100 guards and 4 loops, because it doesn't run the proofs.
Three of those panics are the limits above. The claims rule out the other two, and show that the loops
end and that the guards hold. Those guards are still checked at run time.

Only tested:
- Which edits a hit shows when several lists have as few errors, and that neither chunks nor earlier
  streams change that.
- That `show` marks the edits as described above.
- That a Finder gives a tidied hit that has errors as early as is described above, in a first stream or a
  later one. The proof only says that it's given by the next flawless hit or by `finish`, and limits how
  far back the Finder looks.
- That large sets don't slow `finish` down. test/many_documents.stet times it with one of 20,000 symbols.
- That the rest of a Scanner or a Finder, such as its tables and scratch lists, doesn't grow with the
  stream. With `text_pattern` or `byte_pattern`, that includes a copy of the low bytes of about the last
  16,384 symbols. tests/memory.tests weighs the whole of each over 300,000 symbols.
- That the shortcuts skip anything. Scanning every symbol would meet the claims too.

The tests also compare whole searches with a slow and plain one (tests/model.tests), on every tiny binary
case, and on generated ones with sets, long patterns, bursts of errors and random chunks.
