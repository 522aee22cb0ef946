// Finds where a pattern occurs, with a few errors, in a long stream of any symbols.
//
// An error is one symbol that's substituted, inserted or deleted. Positions count symbols from the
// start of the stream, and a stretch `start..end` leaves out `end`, as a slice does.

pub module

part pattern, scanner, sweep, openers, window, recent, hit, widener, finder, laws
part list_finder, list_recent, copies, list_laws
part proofs/openers, proofs/sweep, proofs/widener, proofs/finder, proofs/list_finder, proofs/copies

import ./alignment { Alignment, Target, hit_is_too_large, hit_length }
import ./bounds { earliest_start, latest_start }
import ./column { Column }
import ./gram { CodeSet, has_code }
import ./list_pending { SpanStarts, can_start, ending_of }
import ./list_search {
  Kept, Span, are_hits_after, endings_in, has_copy_before, has_unfinished_copy,
}
import ./list_tidy { ListTidier }
import ./marker { Coded }
import ./masks { Class, Masks, block_size, too_many_symbols }
import ./merge
import ./planner { Planner }
import ./search { Occurrence, Search, longest_stream }
import ./seeds
import ./tidy { Starts, Tidier }

// These are lemmas.
import ./planner { plan_is_done, plan_is_enough, range_is_enough, still_planned }
import ./search { cell_is_least, endings_are_all, endings_stay, fresh_starts, hit_is_best }
import ./search { hit_stays, join_endings, known_starts, no_hit_before, origin_loses_nothing }
import ./search { peel_front, scan_finds_later_hit, shorter_is_no_worse, starts_from_later }
import ./search { starts_from_zero }

// A position `end` where the pattern can end, and the fewest `errors` that it takes.
pub type Ending = search.Ending
