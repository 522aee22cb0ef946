// Searches that skip to a hit's first symbol have to find all that the model does.

import approx { Finder, Overlaps, Pattern }
import ./cases { Case }
import ./helpers { span_of }
import ./model

test "words are found as the model finds them, however they're chunked" (seed: u64, size: u8) {
  // Only a small allowance has few enough openers.
  sparse = cases.sparse_case(seed, [Int(size) % 12 + 2, 70][Int(size > 240)], 600)
  case = Case { ..sparse, max_errors: Int(seed % 6) }
  plain = Pattern.of(case.positions.map(position => word_of(position.symbol)))
  pattern = case.with_sets(plain, word_of)
  all = model.all_hits(case.positions, case.max_errors, case.stream)
  for overlaps in Overlaps.all {
    var finder = Finder(pattern, case.max_errors, overlaps)
    hits = case.chunks(seed).flat_map(chunk => finder.push(chunk.map(word_of))) + finder.finish()
    expect hits.map(span_of) == match overlaps {
      :tidy => model.tidy(all)
      :keep_all => all
      :tidy_and_widen => {
        kept = model.tidy(all).map(span => span.hit(case.positions, case.stream))
        model.widen(kept, case.stream).map(span_of)
      }
    }

    for hit in hits {
      expect hit.stretch() == case.stream[hit.start..hit.end].map(word_of)
    }
  }
}

fn word_of(symbol: u8) -> Text { "word {symbol}" }
