# Reviews

## 2027-01-07, after widening was added
One bug, which is in a list's speed. I found no wrong hit and no panic.

### Bug: a list takes minutes over a flawless copy of a long pattern
**Input.** `gpl` is the text of the GPL, version 3, which has 35,149 characters. Every allowance is a sixth
of its pattern's length, as in the README's glossary.

```stet
entry = Entry { pattern: approx.text_pattern(gpl), max_errors: gpl.size / 6 }
hits = approx.find_list_in([entry], gpl.char_list())
```

**Right answer.** One flawless hit at 0..35149, in well under a second. `find_in` gives it in 0.05 s, and so
does the same list if 12,000 full stops come first. Neither of the README's slow cases applies, since there's
no short pattern and nothing is misread.

**What it did.** It gave that hit after 218 s in a release build. A ListFinder with `byte_pattern` and chunks
of 3,000 took 131 s. Times are rough, since three runs shared four cores. The hits below were right too.

| List | Stream | The list | Separate searches |
|-|-|-:|-:|
| The GPL | The GPL | 218 s | 0.05 s |
| Its first 10,000 characters | The same | 2.4 s | 0.003 s |
| Apache 2.0, GPL 2, LGPL 2.1, MPL 2.0 and GPL 3 | Those five in a row, as in a file of notices (108 KB) | 341 s | 0.23 s |
| The GPL | 12,000 full stops, and then the GPL twice | 230 s | 0.15 s |
| The GPL | The same, with 12,000 more between the copies | 0.12 s | 0.11 s |
| "Exhibit A" and the GPL | 12,000 full stops, "Exhibit A" and a newline, and the GPL | 156 s | 0.05 s |

The last row mixes a long pattern with a short one, which the ticket accepts as a limit. But the README says
that's slow if the short one is found every few symbols, and here it's found once.

### For the owner to decide
Each of these follows the rules as they're written, or is a gap that the README names.
1. **Tied hits slow a list at smaller sizes than the README's 100,000.** Take the GPL as a list of one. After
   12,000 full stops, its first 30,000 characters and then the Apache license took 122 s, where `find_in` took
   0.09 s. A pattern of 3,000 zero bytes, but for 300 others in its middle, with 300 errors allowed, took 97 s
   on a million zeros, where a Finder took 0.6 s.
2. **Widening misses more first symbols than those that the pattern doubles.** The README's second limit also
   applies to a set, or a letter that comes again soon. That matters for codes, whose neighboring positions
   often accept the same digits.
   - "1234-X" with one error, and any digit allowed in its first four positions, is found in "no Z234-X ok" as
     4..9, `234[-4]-X`. The Z is left out, and the wrong position is blamed.
   - "eleven" with two errors is found in "at ELeven ok" as 5..9, `e[-l][-e]ven`.
3. **A first or last letter that's misread as two is only half taken in.** With two errors, "modify" is found
   in "to rnodify it" as 4..10, `[m>n]odify`, and "alarm" in "an alarrn rang" as 3..8, `alar[m>r]`.
4. **A flawless phrase can be reported as just a part of it.** With "the Free", "Free Software Foundation" and
   "Software" in a list, "the Free Software Foundation" gives "the Free" and "Software". The README called it
   proved that this never happens, and I've corrected that.
5. **A program can't be released if its symbols have only one value and its claims rely on ours.** I tried
   `type Tick = tick`, and four claims weren't proved. Few users would have such a type.

### What I tried
- About 11,000 generated cases from an importing program, against a model of my own, with and without AVX-512.
  They had bytes, Chars that share a low byte, Ints and Texts, sets, patterns of 1 to 200 symbols, allowances up
  to 2^56, and empty, nested and periodic lists. Streams had up to about 18,000 symbols, with damaged copies
  that touch and tie.
- Each case ran with all three `overlaps`, in chunks of 0 to 16,385 and in memory, with copies finished midway
  and several documents in a row. I compared endings, hits, edits, widening and when hits come. All agreed.
- The README's limits, and both open questions in NOTES.md. They behave as described.
- Times for patterns of 20 to 35,149 symbols, pushed singly and by the page, and for lists of up to 5,000 with
  repeats and near-repeats. A Finder never took over 2 s for two million symbols.
- I didn't run a JavaScript or Wasm build.

## 2027-01-07, a second look at the same code
Three more bugs, one in memory and two in speed. All need a pattern of thousands of symbols. I found no wrong
hit. Times are from optimized builds, and rough, since runs shared four cores. `licenses` is the 14 license
texts that Debian ships, joined in the order of their names, which makes 237,320 ASCII characters.

### Bug 1: two flawless copies of a long pattern take gigabytes, and stop a Wasm build
**Input.** The same document twice, with one error in six allowed.

```stet
hits = approx.byte_pattern(licenses).find_in(licenses + licenses, licenses.size / 6)
```

**Right answer.** Two flawless hits, in tens of megabytes. The README says that the memory for recovering a hit
goes by that hit's errors, and these have none. A program that's given one copy takes at most 16 MB in all.

**What it did.** Under `stet test --wasm` it gave no answer: "it stopped: Memory". One copy passed there.
Natively a Finder gave both hits, but took 5.2 GB. These are the peaks for patterns of random letters:

| Pattern | One copy | Two copies |
|-:|-:|-:|
| 100,000 | 16 MB | 0.9 GB |
| 200,000 | 16 MB | 3.7 GB, even with 50,000 full stops between them. With no errors allowed, 16 MB. |
| 300,000 | 16 MB | 8.4 GB |

### Bug 2: a list takes minutes over a pattern that begins with a long run, with no errors allowed
**Input.** A sensor that rests and then moves, 100 times over.

```stet
event = List.filled(30_000, 0) + [1, 2, 3, 4, 5]
var readings = List<Int>()
for _ in 0..100 { readings.extend(event) }
hits = approx.find_list_in([Entry { pattern: Pattern<Int>.of(event), max_errors: 0 }], readings)
```

**Right answer.** 100 flawless hits in about 3 s, which is what `find_in` takes. There's no short pattern, and no
two hits tie or overlap, so neither of the README's slow cases applies.

**What it did.** It gave 100 hits after 300 s. A ListFinder with chunks of 3,000 took 251 s, or 48 s with
`byte_pattern`. Unlike the last review's bug, this is seen with no errors allowed. The copies needn't touch:
20 of them took 49 s, and 57 s with 5,000 more zeros before each.

### Bug 3: one pattern takes minutes to find its closest matches, when any number of errors is allowed
**Input.** A caller who wants the closest stretch, however far off it is, allows an error for each position.

```stet
hits = approx.text_pattern(gpl).find_in(licenses.repeat(4).char_list(), gpl.size)
```

**Right answer.** 33 hits in about 8 s. The raw scan of that text takes 2.3 s, and working out the same 33 hits
with the same edits, each from its own stretch, takes 5.7 s. The README names no slow case for a Finder.

**What it did.** It gave them after 147 s. Allowing errors in eight tenths of the positions took 137 s, seven
tenths 36 s, and half 1.8 s. With 10,000 random letters of four kinds and 5,000 errors allowed, a Finder took
28 s for a million symbols, where the raw scan took 0.6 s.

### For the owner to decide
1. **Widening can leave out a last letter too.** That happens if the letter before it is misread as the same
   one, as when a scanner reads "i" as "l". It follows the rules, but the README's second limit only speaks of
   first symbols that the pattern doubles, and these patterns don't double the letter. With one error allowed:
   - "until" is found in "valid untll May" as 6..10, `unt[-i]l`, without the last l.
   - "liable" is found in "not llable for" as 5..10, `l[-i]able`, without the first.
2. **A large allowance slows a list even for a pattern of 1,000.** With 1,000 characters of the GPL and 1,000
   errors allowed, a list of one took 56 s over `licenses` three times, where a Finder took 1.2 s. That may be
   the README's limit on tied hits, which it shows with a pattern of 100,000.
3. **A program with `must not panic` can't be released if it uses the package.** With `must only panic
   explicitly` it can, but `text[hit.start..hit.end]` is then refused as unproved, even for a hit from
   `find_in`. A claim of the program's own didn't help, so that may be the prover's limit.

### What I tried
- The project's tests as JavaScript and as Wasm. All 97 that can run there pass in both.
- 400 generated streams of 300,000 to 900,000 symbols, against a plain table of my own, as bytes, Chars and
  Ints. They had lists of one to three patterns of 20 to 1,500 symbols, allowances on both sides of 32 and 64,
  bursts of the patterns' pieces, and chunks from one symbol to the whole stream. Every ending agreed, as did
  every tidied hit's place, start, end and errors, and a list's second stream. These didn't compare edits.
- Widened hits that lie across positions 2^31 and 2^32, alone and in a list. They're right.
- A pattern made as a `const` and shared by several tasks, and a release whose claims rely on ours for Chars,
  bytes and Bools at once. Both work.
- Every word, line and paragraph of `licenses` as a list, searched in that text or its first 100,000 characters,
  and the paragraphs in a misread copy. None took over 5 s.
