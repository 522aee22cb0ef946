// Why choosing from the latest endings gives the same as tidying all of them.

part of tidy

// Each ending is one of the search's, and they're in order.
internal spec fn are_endings(search: Search, endings: [Ending]) -> Bool {
  are_in_order(endings) and every ending in endings { search.has_ending(ending) }
}

// Nothing that's left overlaps a hit that's been given. Each hit up to a position is left, or else
// it has been settled by one that's been given or soon will be.
spec fn is_accounted(
  search: Search,
  position: Int,
  given: [Ending],
  rest: [Ending],
  winners: [Ending],
) -> Bool {
  opaque

  are_apart(search, given)
    and (every earlier in given {
      every later in rest { earlier.end <= search.start_of(later.end) }
    })
    and every end in 1..=position {
      if search.ends_at(end) {
        (any ending in rest { ending.end == end })
          or is_settled(search, given, end)
          or is_settled(search, winners, end)
      }
    }
}

// The furthest that a pending ending can lie behind a leader with this many errors. Each leader
// ends less than a hit's length after the one that it displaced, and has fewer errors.
internal spec fn reach(search: Search, errors: Int) -> Int {
  opaque

  (min(search.allowance, search.masks.size) - errors + 1) * search.longest_hit()
}

internal proof fn reach_grows(search: Search, errors: Int, fewer: Int) {
  require 0 <= fewer <= errors <= min(search.allowance, search.masks.size)
  claim search.longest_hit() <= reach(search, errors) <= reach(search, fewer) <= reach(search, 0)
  claim if fewer < errors {
    reach(search, errors) + search.longest_hit() <= reach(search, fewer)
  }
}

// No hit that's held back starts further than this before the end of the stream.
internal spec fn furthest_back(search: Search) -> Int {
  opaque

  claim result == reach(search, 0) + 2 * search.longest_hit() and result >= search.longest_hit()

  (min(search.allowance, search.masks.size) + 3) * search.longest_hit()
}

// The tidier has taken the endings up to a position.
internal spec fn Tidier.has_taken(self, search: Search, position: Int) -> Bool {
  @pattern_size == search.masks.size
    and @longest_hit == search.longest_hit()
    and 0 <= position <= search.stream.size
    and are_endings(search, @pending)
    and (every ending in @pending { ending.end <= position })
    and (match @flawless_end {
      none => is_accounted(search, position, @given, @pending, [])
      some(end) => are_trailing(search, position, @given, @pending, end)
    })
    and match @leader {
      none => @pending.is_empty()
      some(leader) => @pending.has(leader) and every ending in @pending {
        not beats(ending, leader)
          and -@longest_hit < leader.end - ending.end <= reach(search, leader.errors)
      }
    }
}

// No hit that ends after the position could overlap one that's been given, unless it's sure to be
// dropped for that.
spec fn Tidier.is_final(self, position: Int) -> Bool {
  @flawless_end is not none or every ending in @given { ending.end + @longest_hit <= position + 1 }
}

spec fn Tidier.holds_no_unbeatable(self) -> Bool {
  every ending in @pending { not @is_unbeatable(ending) }
}

// It has also given all that it can by then.
internal spec fn Tidier.is_at(self, search: Search, position: Int) -> Bool {
  @has_taken(search, position)
    and @is_final(position)
    and @holds_no_unbeatable()
    and (@leader is not some(leader) or position + 1 < leader.end + @longest_hit)
}

// None of the hits that it holds back starts before this position.
internal spec fn Tidier.starts_from(self, search: Search, earliest: Int) -> Bool {
  all_start_from(search, @pending, earliest)
}

internal spec fn all_start_from(search: Search, endings: [Ending], earliest: Int) -> Bool {
  every ending in endings { earliest <= search.start_of(ending.end) }
}

internal spec fn can_start(starts: any Starts, endings: [Ending]) -> Bool {
  every ending in endings {
    starts.search().has_ending(ending) and starts.earliest() <= starts.search().start_of(ending.end)
  }
}

// What it has given since it was an earlier tidier has been added to a list.
internal spec fn Tidier.has_given(
  self,
  earlier: Tidier,
  before: [Ending],
  chosen: [Ending],
  starts: any Starts,
) -> Bool {
  before.is_prefix_of(chosen)
    and @given == earlier.given + chosen[before.size..]
    and can_start(starts, chosen)
    and @starts_from(starts.search(), starts.earliest())
}

internal proof fn still_tidied(tidier: Tidier, search: Search, longer: Search, earliest: Int) {
  spec position = search.stream.size

  require tidier.is_at(search, position),
    tidier.starts_from(search, earliest),
    longer.extends(search)

  claim tidier.is_at(longer, position) and tidier.starts_from(longer, earliest)

  prove every end in 1..=position {
    longer.errors_at(end) == search.errors_at(end) and longer.start_of(end) == search.start_of(end)
  } by {
    hit_stays(search, longer, end)
  }

  unfold is_accounted(search, position, tidier.given, tidier.pending, [])
  if tidier.flawless_end is some(end) { prove is_accounted(longer, end, tidier.given, [], []) }
}

// What the oldest pending ending says about the rest.
internal proof fn oldest_is_recent(tidier: Tidier, search: Search, position: Int) {
  require tidier.is_at(search, position)
  claim if tidier.oldest() is some(oldest) {
    tidier.starts_from(search, oldest.end - search.longest_hit())
      and position + search.longest_hit() - furthest_back(search) <= oldest.end <= position
  } else {
    tidier.starts_from(search, position)
  }

  prove every ending in tidier.pending {
    search.start_of(ending.end) >= ending.end - search.longest_hit()
  } by {
    hit_is_best(search, ending.end)
  }
}

// There are no endings between two positions.
internal spec fn is_gap(search: Search, from: Int, to: Int) -> Bool {
  from <= to <= search.stream.size and every end in from + 1..=to { not search.ends_at(end) }
}

internal proof fn passes_gap(tidier: Tidier, search: Search, from: Int, to: Int) {
  require tidier.has_taken(search, from), is_gap(search, from, to)
  claim tidier.has_taken(search, to)
  claim if tidier.is_at(search, from) and tidier.oldest() is none { tidier.is_at(search, to) }
}

// There's a gap before each ending in a range, and after the last.
internal proof fn gap_before(search: Search, from: Int, to: Int, index: Int) {
  spec endings = search.endings(0, from, to)
  spec last = if index == 0 { from } else { endings[index - 1].end }

  require 0 <= from <= to <= search.stream.size, 0 <= index <= endings.size

  claim from <= last
    and is_gap(search, last, if index == endings.size { to } else { endings[index].end - 1 })
  claim index == endings.size or (search.has_ending(endings[index]) and endings[index].end <= to)
}

proof fn one_more_pending(search: Search, given: [Ending], pending: [Ending], ending: Ending) {
  require is_accounted(search, ending.end - 1, given, pending, []), search.has_ending(ending)
  require every earlier in given { earlier.end + search.longest_hit() <= ending.end }
  claim is_accounted(search, ending.end, given, pending + [ending], [])

  hit_is_best(search, ending.end)
}

// Each winner lies to the left of those before it, and is the best of the rest that do.
spec fn are_winners(search: Search, winners: [Ending], rest: [Ending]) -> Bool {
  opaque

  every index, winner in winners {
    rest.has(winner)
      and (every outer in 0..index { winner.end <= search.start_of(winners[outer].end) })
      and every ending in rest {
        if index == 0 or ending.end <= search.start_of(winners[index - 1].end) {
          not beats(ending, winner)
        }
      }
  }
}

// Whether this is the best of the endings that are up to a position.
spec fn is_best_up_to(best: Ending?, endings: [Ending], position: Int) -> Bool {
  match best {
    none => every ending in endings { ending.end > position }
    some(first) => endings.has(first) and first.end <= position and every ending in endings {
      if ending.end <= position { not beats(ending, first) }
    }
  }
}

proof fn first_winner(
  search: Search,
  position: Int,
  given: [Ending],
  rest: [Ending],
  leader: Ending,
) {
  require is_accounted(search, position, given, rest, []), are_endings(search, rest)
  require rest.has(leader), every ending in rest { not beats(ending, leader) }
  claim are_winners(search, [leader], rest)
    and is_accounted(search, position, given, rest, [leader])
  claim every earlier in given { earlier.end <= leader.end }

  hit_is_best(search, leader.end)
}

proof fn last_winner(search: Search, winners: [Ending], rest: [Ending]) {
  spec winner = winners[winners.size - 1]

  require winners.size >= 1, are_winners(search, winners, rest), are_endings(search, rest)

  claim rest.has(winner) and search.has_ending(winner)
  claim search.start_of(winner.end) < winner.end <= winners[0].end
}

proof fn next_winner(
  search: Search,
  position: Int,
  given: [Ending],
  rest: [Ending],
  winners: [Ending],
  next: Ending,
) {
  spec winner = winners[winners.size - 1]

  require winners.size >= 1, are_winners(search, winners, rest), are_endings(search, rest)
  require is_accounted(search, position, given, rest, winners)
  require is_best_up_to(next, rest, search.start_of(winner.end))

  claim are_winners(search, winners + [next], rest)
  claim is_accounted(search, position, given, rest, winners + [next])

  last_winner(search, winners, rest)
}

// A hit that overlaps a winner is settled by that one, or by one further out.
proof fn winner_settles(
  search: Search,
  winners: [Ending],
  rest: [Ending],
  ending: Ending,
  index: Int,
) {
  require are_winners(search, winners, rest), are_endings(search, rest), rest.has(ending)
  require 0 <= index < winners.size, overlap(search, winners[index].end, ending.end)
  decreases index
  claim is_settled(search, winners, ending.end)

  if index > 0 and ending.end > search.start_of(winners[index - 1].end) {
    hit_is_best(search, winners[index - 1].end)
    winner_settles(search, winners, rest, ending, index - 1)
  }
}

// The first `count` of the endings start before a position, and the others don't.
internal spec fn start_before(
  search: Search,
  endings: [Ending],
  count: Int,
  position: Int,
) -> Bool {
  0 <= count <= endings.size and every index, ending in endings {
    (index < count) == (search.start_of(ending.end) < position)
  }
}

internal proof fn starts_are_sorted(search: Search, endings: [Ending]) {
  require are_endings(search, endings)
  claim every later in 0..endings.size {
    every index in 0..later {
      search.start_of(endings[index].end) <= search.start_of(endings[later].end)
    }
  } by {
    starts_are_in_order(search, endings[index].end, endings[later].end)
  }
}

// The last winner has nothing to its left, so it's given, and all that overlap it are dropped.
proof fn winner_is_given(
  search: Search,
  position: Int,
  given: [Ending],
  rest: [Ending],
  winners: [Ending],
  count: Int,
) {
  spec last = winners.size - 1
  spec winner = winners[last]

  require winners.size >= 1, are_winners(search, winners, rest), are_endings(search, rest)
  require is_accounted(search, position, given, rest, winners)
  require is_best_up_to(none, rest, search.start_of(winner.end))
  require start_before(search, rest, count, winner.end)

  claim count >= 1 and every ending in rest[count..] { ending.end > winner.end }
  claim are_winners(search, winners[..last], rest[count..])
  claim is_accounted(search, position, given + [winner], rest[count..], winners[..last])

  prove every ending in rest { search.start_of(ending.end) < ending.end } by {
    hit_is_best(search, ending.end)
  }

  // Each hit that's dropped overlaps the winner, so one of the winners beats it.
  prove every ending in rest[..count] { is_settled(search, winners, ending.end) } by {
    winner_settles(search, winners, rest, ending, last)
  }
}

// A hit that one tidy answer has is in any other. Otherwise a better one would overlap it there,
// and by induction that one would be in the first answer too.
proof fn is_in_both(search: Search, first: [Ending], second: [Ending], ending: Ending) {
  require is_tidy(search, first), is_tidy(search, second), first.has(ending)
  decreases (ending.errors, ending.end)
  claim second.has(ending)

  prove every winner in second {
    if overlap(search, winner.end, ending.end) { not beats(winner, ending) }
  } by {
    if beats(winner, ending) { is_in_both(search, second, first, winner) }
  }
}

proof fn apart_are_in_order(search: Search, chosen: [Ending]) {
  require are_apart(search, chosen)
  claim are_in_order(chosen)

  prove every ending in chosen { search.start_of(ending.end) < ending.end }
}

internal proof fn only_one_is_tidy(search: Search, first: [Ending], second: [Ending]) {
  require is_tidy(search, first), is_tidy(search, second)
  claim first == second

  prove every ending in first { second.has(ending) } by {
    is_in_both(search, first, second, ending)
  }

  // The same goes the other way, so they have the same hits, and both are in the stream's order.
  prove every ending in second { first.has(ending) } by {
    is_in_both(search, second, first, ending)
  }

  apart_are_in_order(search, first)
  apart_are_in_order(search, second)
}
