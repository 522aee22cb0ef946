// Works out where a hit starts, and which edits it takes, from the symbols before its end.
//
// This is Ukkonen's diagonal method, run backward from the end. For 0 errors, then 1 and so on, it
// records how much of the pattern's tail can be covered with each surplus of stream symbols. Its
// cost depends on the errors that the hit really has, and not on the allowance.

import ./masks { Class, Masks }

pub type Repair = substitute | insert | delete

// Marks a surplus that no path has.
const unreached = -2

pub type Alignment {
  // The length of the stretch.
  pub readonly length: Size,
  pub readonly errors: Size,
  // Has `2 * errors + 1` entries for each number of errors in turn. See `covered`.
  furthest: List<Int>,
}

// Finds the shortest stretch at the end of `before` that the pattern fits with this many errors,
// which have to be the fewest that any such stretch takes.
pub fn Alignment.new(masks: Masks, before: [Class], errors: Size) -> Alignment {
  require errors <= masks.size, before.size >= 1

  var furthest = List<Int>()
  for spent in 0..=errors {
    for surplus in -spent..=spent {
      substituted = covered(furthest, spent - 1, surplus) + 1
      inserted = covered(furthest, spent - 1, surplus - 1)
      deleted = covered(furthest, spent - 1, surplus + 1) + 1
      from = if spent == 0 { 0 } else { max(substituted, max(inserted, deleted)) }
      furthest.push(cover_matches(masks, before, from, surplus))
    }
  }

  for surplus in max(-errors, 1 - masks.size)..=errors {
    if covered(furthest, errors, surplus) == masks.size {
      return Alignment { length: masks.size + surplus, errors, furthest }
    }
  }

  panic("the scan reported an ending that no stretch has")
}

// The largest n for which the pattern's last n positions turn into the stream's last n + surplus
// symbols with at most `errors` errors. It's negative if there's no such n.
fn covered(furthest: [Int], errors: Int, surplus: Int) -> Int {
  if -errors <= surplus <= errors { furthest[errors * (errors + 1) + surplus] } else { unreached }
}

// Goes on from `from` covered positions for as long as they accept their symbols.
fn cover_matches(masks: Masks, before: [Class], from: Int, surplus: Int) -> Int {
  limit = min(masks.size, before.size - surplus)
  var count = min(from, limit)
  while count < limit
      and masks.accepts(masks.size - 1 - count, before[before.size - 1 - count - surplus]) {
    count += 1
  }

  count
}

// Chooses what to do about a mismatch, with this many positions of the pattern and symbols of the
// stretch to go, so that the rest can still be done with the errors that are left.
pub fn Alignment.repair(self, positions: Size, symbols: Size, errors: Int) -> Repair {
  surplus = symbols - positions
  if covered(@furthest, errors - 1, surplus) >= positions - 1 { return :substitute }
  if covered(@furthest, errors - 1, surplus + 1) >= positions - 1 { :delete } else { :insert }
}
