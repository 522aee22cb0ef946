# Reviews

## 2027-01-07, after widening was added
One bug, which is in a list's speed. I found no wrong hit and no panic.

### Bug: a list takes minutes over a flawless copy of a long pattern
**Input.** `gpl` is the text of the GPL, version 3, which has 35,149 characters. Every allowance is a sixth
of its pattern's length, as in the README's glossary.

```stet
entry = Entry { pattern: approx.text_pattern(gpl), max_errors: gpl.size / 6 }
hits = approx.find_list_in([entry], gpl.char_list())
```

**Right answer.** One flawless hit at 0..35149, in well under a second. `find_in` gives it in 0.05 s, and so
does the same list if 12,000 full stops come first. Neither of the README's slow cases applies, since there's
no short pattern and nothing is misread.

**What it did.** It gave that hit after 218 s in a release build. A ListFinder with `byte_pattern` and chunks
of 3,000 took 131 s. Times are rough, since three runs shared four cores. The hits below were right too.

| List | Stream | The list | Separate searches |
|-|-|-:|-:|
| The GPL | The GPL | 218 s | 0.05 s |
| Its first 10,000 characters | The same | 2.4 s | 0.003 s |
| Apache 2.0, GPL 2, LGPL 2.1, MPL 2.0 and GPL 3 | Those five in a row, as in a file of notices (108 KB) | 341 s | 0.23 s |
| The GPL | 12,000 full stops, and then the GPL twice | 230 s | 0.15 s |
| The GPL | The same, with 12,000 more between the copies | 0.12 s | 0.11 s |
| "Exhibit A" and the GPL | 12,000 full stops, "Exhibit A" and a newline, and the GPL | 156 s | 0.05 s |

The last row mixes a long pattern with a short one, which the ticket accepts as a limit. But the README says
that's slow if the short one is found every few symbols, and here it's found once.

### For the owner to decide
Each of these follows the rules as they're written, or is a gap that the README names.
1. **Tied hits slow a list at smaller sizes than the README's 100,000.** Take the GPL as a list of one. After
   12,000 full stops, its first 30,000 characters and then the Apache license took 122 s, where `find_in` took
   0.09 s. A pattern of 3,000 zero bytes, but for 300 others in its middle, with 300 errors allowed, took 97 s
   on a million zeros, where a Finder took 0.6 s.
2. **Widening misses more first symbols than those that the pattern doubles.** The README's second limit also
   applies to a set, or a letter that comes again soon. That matters for codes, whose neighboring positions
   often accept the same digits.
   - "1234-X" with one error, and any digit allowed in its first four positions, is found in "no Z234-X ok" as
     4..9, `234[-4]-X`. The Z is left out, and the wrong position is blamed.
   - "eleven" with two errors is found in "at ELeven ok" as 5..9, `e[-l][-e]ven`.
3. **A first or last letter that's misread as two is only half taken in.** With two errors, "modify" is found
   in "to rnodify it" as 4..10, `[m>n]odify`, and "alarm" in "an alarrn rang" as 3..8, `alar[m>r]`.
4. **A flawless phrase can be reported as just a part of it.** With "the Free", "Free Software Foundation" and
   "Software" in a list, "the Free Software Foundation" gives "the Free" and "Software". The README called it
   proved that this never happens, and I've corrected that.
5. **A program can't be released if its symbols have only one value and its claims rely on ours.** I tried
   `type Tick = tick`, and four claims weren't proved. Few users would have such a type.

### What I tried
- About 11,000 generated cases from an importing program, against a model of my own, with and without AVX-512.
  They had bytes, Chars that share a low byte, Ints and Texts, sets, patterns of 1 to 200 symbols, allowances up
  to 2^56, and empty, nested and periodic lists. Streams had up to about 18,000 symbols, with damaged copies
  that touch and tie.
- Each case ran with all three `overlaps`, in chunks of 0 to 16,385 and in memory, with copies finished midway
  and several documents in a row. I compared endings, hits, edits, widening and when hits come. All agreed.
- The README's limits, and both open questions in NOTES.md. They behave as described.
- Times for patterns of 20 to 35,149 symbols, pushed singly and by the page, and for lists of up to 5,000 with
  repeats and near-repeats. A Finder never took over 2 s for two million symbols.
- I didn't run a JavaScript or Wasm build.
