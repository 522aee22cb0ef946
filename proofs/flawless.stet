// Why a flawless hit can be chosen at once, and why the caller then has all the hits up to it.

part of tidy

// The last hit that's been given is flawless, and all that end no later are settled. The pending
// endings are all those after it, up to a position, whether they overlap it or not.
spec fn are_trailing(
  search: Search,
  position: Int,
  given: [Ending],
  pending: [Ending],
  flawless_end: Int,
) -> Bool {
  opaque

  flawless_end <= position
    and is_accounted(search, flawless_end, given, [], [])
    and (any ending in given { ending.end == flawless_end and ending.errors == 0 })
    and (every ending in given { ending.end <= flawless_end })
    and (every ending in pending { ending.end > flawless_end })
    and every end in flawless_end + 1..=position {
      if search.ends_at(end) {
        any ending in pending { ending.end == end }
      }
    }
}

// The flawless hit beats each later one that overlaps it.
proof fn trailing_are_dropped(
  search: Search,
  position: Int,
  given: [Ending],
  pending: [Ending],
  flawless_end: Int,
  count: Int,
) {
  require are_trailing(search, position, given, pending, flawless_end), are_endings(search, pending)
  require start_before(search, pending, count, flawless_end)

  claim is_accounted(search, position, given, pending[count..], [])
  claim every index, ending in pending {
    if ending.errors == 0 {
      (index < count) == (ending.end - search.masks.size < flawless_end)
    }
  } by {
    hit_is_best(search, ending.end)
  }
}

// Each hit that ends up to a position has been given, or has lost to one that has.
spec fn is_settled_up_to(search: Search, given: [Ending], position: Int) -> Bool {
  every end in 1..=position {
    if search.ends_at(end) { is_settled(search, given, end) }
  }
}

// Up to a flawless hit that's been given, the given hits are just those that tidying keeps. A later
// one can't change that, since it would have to overlap the flawless one.
proof fn given_are_kept(
  search: Search,
  given: [Ending],
  kept: [Ending],
  flawless: Ending,
  ending: Ending,
) {
  require is_tidy(search, kept), are_apart(search, given)
  require given.has(flawless), flawless.errors == 0, is_settled_up_to(search, given, flawless.end)
  require search.has_ending(ending), ending.end <= flawless.end
  decreases (ending.errors, ending.end)
  claim given.has(ending) == kept.has(ending)

  prove every winner in given {
    if beats(winner, ending) and winner.end <= flawless.end { kept.has(winner) }
  } by {
    given_are_kept(search, given, kept, flawless, winner)
  }

  prove every winner in kept {
    if beats(winner, ending) and winner.end <= flawless.end { given.has(winner) }
  } by {
    given_are_kept(search, given, kept, flawless, winner)
  }
}

// No hit before a given one is held back, and a flawless one only if it's sure to be dropped.
proof fn settled_so_far(tidier: Tidier, search: Search) {
  require tidier.is_at(search, search.stream.size)

  claim are_apart(search, tidier.given)
  claim every ending in tidier.given { is_settled_up_to(search, tidier.given, ending.end) }
  claim every end in 1..=search.stream.size {
    if search.errors_at(end) == 0 { is_settled(search, tidier.given, end) }
  }

  prove every ending in tidier.pending {
    search.start_of(ending.end) < ending.end
      and (ending.errors > 0 or search.start_of(ending.end) == ending.end - search.masks.size)
  } by {
    hit_is_best(search, ending.end)
  }
}

internal proof fn gives_promptly(tidier: Tidier, search: Search) {
  require tidier.is_at(search, search.stream.size)
  claim are_apart(search, tidier.given) and is_prompt(search, tidier.given)

  settled_so_far(tidier, search)
  prove every kept: List<Ending> {
    if is_tidy(search, kept) {
      every flawless in kept {
        every ending in kept {
          if flawless.errors == 0 and ending.end <= flawless.end { tidier.given.has(ending) }
        }
      }
    }
  } by {
    prove every flawless in kept {
      every ending in kept {
        if flawless.errors == 0 and ending.end <= flawless.end { tidier.given.has(ending) }
      }
    } by {
      kept_is_given(search, tidier.given, kept, flawless, ending)
    }
  }
}

proof fn kept_is_given(
  search: Search,
  given: [Ending],
  kept: [Ending],
  flawless: Ending,
  ending: Ending,
) {
  require is_tidy(search, kept), are_apart(search, given)
  require every earlier in given { is_settled_up_to(search, given, earlier.end) }
  require kept.has(flawless), flawless.errors == 0, is_settled(search, given, flawless.end)
  require kept.has(ending), ending.end <= flawless.end
  claim given.has(ending)

  // What settled the flawless hit is kept too, and overlaps it, so they're the same.
  prove every winner in given {
    if winner.errors == 0 { kept.has(winner) }
  } by {
    given_are_kept(search, given, kept, winner, winner)
  }

  prove given.has(flawless)

  // So the two lists agree up to there.
  given_are_kept(search, given, kept, flawless, ending)
}

// The given hits are apart, and settle each hit that ends before `next_end`.
internal spec fn is_tidy_before(search: Search, given: [Ending], next_end: Int) -> Bool {
  1 <= next_end <= search.stream.size + 1
    and are_apart(search, given)
    and is_settled_up_to(search, given, next_end - 1)
    and every ending in given { ending.end <= next_end }
}

// Tidying has decided each hit that ends before the oldest pending one.
internal proof fn is_settled_before_oldest(tidier: Tidier, search: Search) {
  spec next_end = tidier.oldest()?.end else search.stream.size + 1

  require tidier.is_at(search, search.stream.size)

  claim is_tidy_before(search, tidier.given, next_end)

  if tidier.oldest() is some(oldest) { hit_is_best(search, oldest.end) }
}
