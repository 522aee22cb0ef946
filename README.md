# approx
Finds where a pattern occurs, with a few errors, in a long stream of any symbols: characters, bytes,
words or cases of your own. An error is one symbol that's substituted, inserted or deleted. It scans
with Myers' bit vectors, for patterns of any length, and gives you the best hit from each clump of
overlapping ones, with its start and its edits.

Add it to a Stet program with `stet add PATH_TO_THIS_FOLDER search/approx`.

```stet
import search/approx { Finder }

fn main() {
  var pattern = approx.text_pattern("harbour master")
  pattern.allow(0, ['H'])  // The first position accepts either case.

  var finder = Finder(pattern, max_errors: 2)
  for chunk in ["The Harbor mas", "ter met the harbour rnaster."] {
    for hit in finder.push(chunk.char_list()) { report(hit) }
  }

  for hit in finder.finish() { report(hit) }  // The last hits only come out here.
}

fn report(hit: approx.Hit<Char>) { Console.print("{hit.start}..{hit.end} {hit.show()}") }
```
```text
4..17 Harbo[-u]r master
26..41 harbour [m>r][+n]aster
```
demo/main.stet also searches a transcript word by word, and a sensor's readings one at a time.

## The calls
Positions count symbols from the start of the stream, so with `text_pattern` they count characters
and not bytes. `start..end` leaves out `end`, as a slice does.

| Call | What it does |
|-|-|
| `text_pattern(text)`, `byte_pattern(bytes)` | Makes a pattern of Chars, or of bytes. |
| `Pattern.of(symbols)` | Makes one of any type that can be a Map's key. All three fail with `EmptyPattern` if there are no symbols. |
| `pattern.allow(position, symbols)`, `pattern.allow_any(position)` | Lets a position accept more symbols, or all of them, without an error. The position has to be in the pattern. |
| `pattern.accepts(position, symbol)` | Says whether it does. |
| `pattern.find_in(sequence, max_errors)` | Returns the hits in a sequence that's all in memory. |
| `Finder(pattern, max_errors)` | Finds the same hits in a stream. `push(chunk)` returns those that are now certain, and `finish()` the rest. |
| `Scanner(pattern, max_errors)` | The raw scan. `push(chunk)` returns an `Ending { end, errors }` for every position in the chunk where the pattern can end. |
| `hit.start`, `hit.end`, `hit.errors` | The shortest stretch that reaches this end with the fewest errors. |
| `hit.edits` | Each step from the pattern to that stretch: `:keep(found)`, `:substitute(wanted, found)`, `:insert(found)` or `:delete(wanted)`. |
| `hit.stretch()` | Returns the symbols that were found. |
| `hit.show(separator)`, `hit.show_by(name, separator)` | Marks the edits for a person to read. The separator is optional. |

Hits are tidied: the one with the fewest errors is chosen, or on a tie the one that ends first, those
that overlap it are dropped, and so on with the rest. So a Finder holds a hit back until the stream is
about a pattern's length past it, or longer if better hits keep turning up. To get a hit for every
ending at once, pass `overlaps: :keep_all` to `Finder` or `find_in`.

## Speed and memory
Myers' scan decides every ending, but it's spared the parts of the stream where no hit can be:
- With `text_pattern` and `byte_pattern`, vector instructions look for exact pieces of the pattern, and
  only the stretches around those are scanned. That's best with up to one error in five positions, and
  needs fewer than 64 errors. While the pieces are too common to help, the whole stream is scanned.
- With `Pattern.of` and up to five errors, symbols are skipped until one could be the first of a hit.

These were measured on one core of a Xeon with AVX-512. With only AVX2, pages and codes take about
twice as long. The first table is from bench/main.stet, and finds tidied hits with their edits.

| Stream | Pushed | Pattern | Errors allowed | Million symbols a second |
|-|-|-:|-:|-:|
| Scanned prose | A page of 3,000 at a time | 8 to 40 | 1 in 6 | 1,300 to 2,800 |
| Scanned prose | The same | 300 | 45 | 1,500 |
| Words as Texts | A sentence at a time | 8 | 2 | 50 |
| Words as Ints | The same | 8 | 2 | 150 |
| Bytes, of 16 kinds | 256 at a time | 100 | 10 | 3,700, or 4,500 as a raw scan |

The second is from test/large_streams.stet, which pushes random symbols 65,536 at a time.

| Symbols | Pattern | Errors allowed | Million symbols a second |
|-|-:|-:|-:|
| Bytes | 20 | 2 | 10,000 |
| Chars | 20 | 2 | 4,500 |
| Bytes, with a hit in every 100 | 20 | 2 | 180 |
| Ints, by `Pattern.of` | 20 | 2 | 170 |
| Bytes, of four kinds | 1,000 | 10 | 1,300 |
| Bytes, of four kinds | 1,000 | 100 | 40 |
| Bytes, with a hit in every million | 100,000 | 1,000 | 2 |

Memory doesn't grow with the stream. A Finder for a phrase holds about 10 KB, and of each chunk it only
copies the last symbols, which a hit could still cover. A pattern takes two bits for each position and
distinct symbol, and recovering a hit that has errors briefly takes about 40 bytes for each position,
plus half a byte there for each of its errors.

## What's proved, and what's only tested
Proved, for calls that return, with Ints as symbols (and for a Finder, bytes and Chars too):
- Every hit from `push`, `finish` or `find_in` lies within the symbols that you gave, and its edits
  turn the pattern into exactly that stretch, however the stream was chunked. `stretch()` returns those
  symbols. This takes `accepts` at its word, which is only tested, and doesn't say that any hit is found.
- The word operations that move 64 positions on by one symbol agree with the textbook rule for edit
  distance. Joining those words, and skipping the parts that can't match, is only tested.

Only tested, against a slow and plain search (tests/model.tests), on every tiny binary case and on
generated ones with sets, long patterns and random chunks:
- The raw scan reports exactly the endings within the allowance, and chunking changes no result. That
  includes that no hit lies in a part of the stream that's skipped.
- A hit's `errors` is the fewest possible and the number in its edits, and its stretch is the shortest.
  Of several equal ways to edit it, the model and the package choose the same.
- Tidied hits follow the rule above and never overlap, and each dropped hit overlaps one that's no worse.

That a Finder lets go of old symbols is tested on a few streams. Indexes and sums that the compiler
couldn't prove safe are checked at run time.
