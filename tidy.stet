// Reduces clumps of overlapping hits to their best representatives.
//
// The rule is to choose the hit with the fewest errors, or on a tie the one that ends first, to
// drop those that overlap it, and to repeat that with the rest. This module gets the same answer as
// that would on the whole stream, while it only holds the latest endings.
//
// Finding a start is costly, so it only asks for a few for each hit that it chooses. It relies on a
// later ending never having an earlier start, which `search.starts_are_in_order` proves.

part proofs/tidy, proofs/flawless

import ./alignment { hit_is_too_large }
import ./bounds { earliest_start, latest_start }
import ./search { Ending, Search, are_in_order, hit_is_best, hit_stays, starts_are_in_order }

// The rule, as what's true of its answer: the hits don't overlap, and every other one overlaps one
// of them that beats it.
internal spec fn is_tidy(search: Search, chosen: [Ending]) -> Bool {
  are_apart(search, chosen) and every end in 1..=search.stream.size {
    if search.ends_at(end) { is_settled(search, chosen, end) }
  }
}

// These endings include each flawless hit that tidying keeps, and each kept hit before it.
internal spec fn is_prompt(search: Search, given: [Ending]) -> Bool {
  opaque

  every kept: List<Ending> {
    if is_tidy(search, kept) {
      every flawless in kept {
        every ending in kept {
          if flawless.errors == 0 and ending.end <= flawless.end { given.has(ending) }
        }
      }
    }
  }
}

// These are the search's hits, and each ends before the next starts.
internal spec fn are_apart(search: Search, chosen: [Ending]) -> Bool {
  every later, ending in chosen {
    search.has_ending(ending)
      and every index in 0..later { chosen[index].end <= search.start_of(ending.end) }
  }
}

// The hit with this end is one of those chosen, or overlaps one that beats it.
internal spec fn is_settled(search: Search, chosen: [Ending], end: Int) -> Bool {
  errors = search.errors_at(end)
  any winner in chosen {
    overlap(search, winner.end, end)
      and (winner.errors < errors or (winner.errors == errors and winner.end <= end))
  }
}

internal spec fn overlap(search: Search, end: Int, other_end: Int) -> Bool {
  search.start_of(end) < other_end and search.start_of(other_end) < end
}

spec fn beats(ending: Ending, other: Ending) -> Bool {
  ending.errors < other.errors or (ending.errors == other.errors and ending.end < other.end)
}

// Something that has the stream's latest symbols, and can work out where a hit among them starts.
internal trait Starts {
  spec search(self) -> Search

  // It can do so for the hits that start at this position or later.
  spec earliest(self) -> Int

  // An importer that relies on any claim about hits has to prove all of these at its own symbols.
  // Those may be trees, so this and its callers allow "deep values", though our own don't need it.
  start_of(self, ending: Ending) -> Size
    proved require @search().has_ending(ending) and @earliest() <= @search().start_of(ending.end)
    claim never panics except [hit_is_too_large, "deep values"]
    claim terminates
    claim result == @search().start_of(ending.end)

  // Counts the hits that start before a position. It takes about as long as scanning one of them.
  count_by_scan(self, endings: [Ending], position: Size) -> Size
    proved require are_in_order(endings) and every ending in endings {
      @search().has_ending(ending) and @earliest() <= @search().start_of(ending.end)
    }
    claim never panics except ["deep values"]
    claim terminates
    claim start_before(@search(), endings, result, position)
}

internal type Tidier {
  pattern_size: Size,
  // No hit is longer than this.
  longest_hit: Size,
  // The endings that are neither chosen nor dropped yet, in order.
  pending: List<Ending> = [],
  // The first of those that have the fewest errors.
  leader: Ending? = none,
  // Where the last chosen hit ends, if it's flawless and those that overlap it aren't dropped yet.
  // They wait among the pending ones, since one search of them all asks for the fewest starts.
  flawless_end: Size? = none,
  // All the endings that have been chosen.
  internal readonly given: ProofOnly<List<Ending>> = proof_only([]),
}

internal fn Tidier.new(pattern_size: Size, longest_hit: Size, search: ProofOnly<Search>) -> Tidier {
  proved require pattern_size == search.masks.size and longest_hit == search.longest_hit()
  claim result.is_at(search, 0) and result.given.size == 0 and result.oldest() is none

  Tidier { pattern_size, longest_hit }
}

// The first ending that may still be chosen, or have its start asked for.
internal fn Tidier.oldest(self) -> Ending? { @pending.first() }

// Takes all the new endings up to `position`, and returns those that are now sure to be chosen.
internal fn Tidier.push(
  edit self,
  endings: [Ending],
  position: Size,
  starts: any Starts,
  from: ProofOnly<Size>,
) -> List<Ending> {
  spec search = starts.search()
  proved require @is_at(search, from) and from <= position <= search.stream.size
  proved require endings == search.endings(0, from, position)
  proved require @starts_from(search, starts.earliest())
    and all_start_from(search, endings, starts.earliest())
  claim never panics except [hit_is_too_large, "deep values"]
  claim terminates
  claim @is_at(search, position) and @has_given(old self, [], result, starts)

  var chosen = List<Ending>()
  for done, ending in endings {
    spec last = if done == 0 { from } else { endings[done - 1].end }

    invariant @has_taken(starts.search(), last)
      and @is_final(last)
      and @holds_no_unbeatable()
      and @has_given(old self, [], chosen, starts)

    proof gap_before(starts.search(), from, position, done)
    proof passes_gap(
      self,
      starts.search(),
      if done == 0 { from } else { endings[done - 1].end },
      ending.end - 1,
    )
    @settle(ending.end - 1, starts, edit chosen)
    @add(ending, proof_only(starts.search()))
    if @is_unbeatable(ending) { @choose_at_once(ending, starts, edit chosen) }
  }

  proof gap_before(starts.search(), from, position, endings.size)
  proof passes_gap(self, starts.search(), endings.last()?.end else from, position)
  @settle(position, starts, edit chosen)
  chosen
}

inline fn Tidier.add(edit self, ending: Ending, search: ProofOnly<Search>) {
  proved require @is_at(search, ending.end - 1) and search.has_ending(ending)
  claim never panics
  claim @has_taken(search, ending.end) and @is_final(ending.end)
  claim @pending == old @pending + [ending] and @given == old @given
  claim @flawless_end == old @flawless_end

  proof if @flawless_end is none { one_more_pending(search, @given, @pending, ending) }
  proof reach_grows(search, max(@leader?.errors else 0, ending.errors), ending.errors)
  @pending.push(ending)
  @leader = if @leader is some(leader) and leader.errors <= ending.errors { leader } else { ending }
}

// A flawless hit can only lose to an earlier one that's flawless too.
fn Tidier.is_unbeatable(self, ending: Ending) -> Bool {
  ending.errors == 0 and (@flawless_end is not some(end) or end <= ending.end - @pattern_size)
}

// Chooses the latest ending, which is unbeatable. That settles the hits before it too, since a
// later one could only reach them by overlapping it.
fn Tidier.choose_at_once(edit self, ending: Ending, starts: any Starts, edit chosen: List<Ending>) {
  proved require @has_taken(starts.search(), ending.end) and @pending.has(ending)
  proved require every other in @pending { @is_unbeatable(other) == (other == ending) }
  proved require @starts_from(starts.search(), starts.earliest()) and can_start(starts, chosen)
  claim never panics except [hit_is_too_large, "deep values"]
  claim terminates
  claim @is_at(starts.search(), ending.end) and @has_given(old self, old chosen, chosen, starts)

  @drop_overlapping(starts, proof_only(ending.end))
  @choose_up_to(ending, starts, edit chosen, proof_only(ending.end))
  @flawless_end = ending.end
}

// Drops the pending endings whose hits overlap the one that was chosen at once.
inline fn Tidier.drop_overlapping(edit self, starts: any Starts, position: ProofOnly<Int>) {
  proved require @has_taken(starts.search(), position)
  proved require @starts_from(starts.search(), starts.earliest())
  claim never panics except [hit_is_too_large, "deep values"]
  claim terminates
  claim @has_taken(starts.search(), position) and @starts_from(starts.search(), starts.earliest())
  claim @flawless_end is none and @given == old @given
  claim every ending in @pending {
    (old @pending).has(ending) and (ending.errors > 0 or (old self).is_unbeatable(ending))
  }

  claim every ending in old @pending {
    if (old self).is_unbeatable(ending) { @pending.has(ending) }
  }

  end = @flawless_end else return
  count = count_starting_before(@pending, end, @pattern_size, starts)
  proof trailing_are_dropped(starts.search(), position, @given, @pending, end, count)
  @flawless_end = none
  @pending.remove_range(0, count)
  prove @pending == (old @pending)[count..]
  @leader = best_of(@pending)
  proof if @leader is some(next) { reach_grows(starts.search(), next.errors, next.errors) }
}

// Returns the rest of the chosen endings, once the stream has ended, and gets ready for a new one.
internal fn Tidier.finish(edit self, starts: any Starts) -> List<Ending> {
  spec search = starts.search()
  proved require @has_taken(search, search.stream.size) and @starts_from(search, starts.earliest())
  claim never panics except [hit_is_too_large, "deep values"]
  claim terminates
  claim is_tidy(search, old @given + result) and can_start(starts, result)
  claim identical(self, Tidier { pattern_size: old @pattern_size, longest_hit: old @longest_hit })

  spec end = starts.search().stream.size
  @drop_overlapping(starts, proof_only(end))
  var chosen = List<Ending>()
  while @leader is some(leader) {
    invariant @has_taken(starts.search(), end) and @has_given(old self, [], chosen, starts)
    decreases @pending.size

    @choose_up_to(leader, starts, edit chosen, proof_only(end))
  }

  @given = proof_only([])
  chosen
}

// The leader, once the scan is so far past it that no later hit can overlap it.
fn Tidier.due_leader(self, position: Int) -> Ending? {
  leader = try @leader
  if position >= leader.end + @longest_hit - 1 { leader } else { none }
}

// Chooses leaders for as long as nothing that ends after this position could beat them.
fn Tidier.settle(edit self, position: Int, starts: any Starts, edit chosen: List<Ending>) {
  proved require @has_taken(starts.search(), position) and @is_final(position)
  proved require @holds_no_unbeatable()
  proved require @starts_from(starts.search(), starts.earliest()) and can_start(starts, chosen)
  claim never panics except [hit_is_too_large, "deep values"]
  claim terminates
  claim @is_at(starts.search(), position) and @has_given(old self, old chosen, chosen, starts)

  if @due_leader(position) is none { return }

  // If this drops the leader, it has held up no other hit, since those that are left end after it.
  @drop_overlapping(starts, proof_only(position))
  while @due_leader(position) is some(leader) {
    invariant @is_final(position) and @holds_no_unbeatable()
    decreases @pending.size

    @choose_up_to(leader, starts, edit chosen, proof_only(position))
  }
}

// Chooses the leader, and before it the best of the hits that fit into the gap on its left.
fn Tidier.choose_up_to(
  edit self,
  leader: Ending,
  starts: any Starts,
  edit chosen: List<Ending>,
  position: ProofOnly<Int>,
) {
  proved require @has_taken(starts.search(), position) and @leader == leader
  proved require @flawless_end is none
  proved require @starts_from(starts.search(), starts.earliest()) and can_start(starts, chosen)
  claim never panics except [hit_is_too_large, "deep values"]
  claim terminates
  claim @has_taken(starts.search(), position) and @has_given(old self, old chosen, chosen, starts)
  claim @pending.size < old @pending.size and every ending in @given { ending.end <= leader.end }
  claim @given.has(leader)
  claim every ending in @pending { (old @pending).has(ending) and ending.end > leader.end }

  spec search = starts.search()
  spec known = chosen.size
  proof first_winner(search, position, @given, @pending, leader)

  // Each of these is sure to be chosen, and lies to the left of the one before it.
  var winners: List<Ending> = [leader], done: Size = 0
  while winners.last() is some(winner) {
    spec given = @given + chosen[known..]

    invariant done <= @pending.size
      and (old chosen).is_prefix_of(chosen)
      and can_start(starts, chosen)
    invariant is_accounted(search, position, given, @pending[done..], winners)
    invariant if winners.is_empty() {
      done >= 1 and every ending in @pending[done..] { ending.end > leader.end }
    } else {
      winners[0] == leader
    }

    decreases (@pending.size - done, winners.last()?.end else 0)

    rest = @pending[done..]
    spec so_far = @given + chosen[known..]
    proof last_winner(search, winners, rest)
    if @best_before(rest, winner, starts) is some(next) {
      proof next_winner(search, position, so_far, rest, winners, next)
      winners.push(next)
      continue
    }

    count = count_starting_before(rest, winner.end, @pattern_size, starts)
    proof winner_is_given(search, position, so_far, rest, winners, count)
    _ = winners.pop()
    chosen.push(winner)
    done += count
  }

  @given = proof_only(@given + chosen[known..])
  @pending.remove_range(0, done)
  prove @pending == (old @pending)[done..]
  @leader = best_of(@pending)
  proof if @leader is some(next) { reach_grows(search, next.errors, next.errors) }
}

// The first of the endings that have the fewest errors.
fn best_of(endings: [Ending]) -> Ending? {
  proved require are_in_order(endings)
  claim never panics
  claim is_best_up_to(result, endings, 1 << 56)

  endings.min_by(ending => ending.errors)
}

// The best of the endings that come before the winner's stretch starts. This search and the next
// are written out, since `partition_point` promises nothing about a test that could run out of
// memory.
fn Tidier.best_before(self, endings: [Ending], winner: Ending, starts: any Starts) -> Ending? {
  proved require @pattern_size == starts.search().masks.size
  proved require are_in_order(endings) and can_start(starts, [winner])
  claim never panics except [hit_is_too_large, "deep values"]
  claim terminates
  claim is_best_up_to(result, endings, starts.search().start_of(winner.end))

  proof hit_is_best(starts.search(), winner.end)
  var earliest = earliest_start(winner, @pattern_size), latest = latest_start(winner, @pattern_size)
  var low: Size = 0, high = endings.size
  while low < high {
    invariant earliest <= starts.search().start_of(winner.end) <= latest
    invariant low <= high <= endings.size and every index, ending in endings {
      if ending.end <= starts.search().start_of(winner.end) { index < high } else { index >= low }
    }

    middle = (low + high) / 2
    if earliest < endings[middle].end <= latest {
      earliest = starts.start_of(winner)
      latest = earliest
    }

    if latest < endings[middle].end { high = middle } else { low = middle + 1 }
  }

  best_of(endings[..low])
}

// A start's cost goes by its hit's errors. With more than one in this many positions, a scan is
// quicker than the starts that a binary search asks for.
const positions_per_error = 64

internal fn count_starting_before(
  endings: [Ending],
  position: Size,
  pattern_size: Size,
  starts: any Starts,
) -> Size {
  proved require pattern_size == starts.search().masks.size
  proved require are_in_order(endings) and can_start(starts, endings)
  claim never panics except [hit_is_too_large, "deep values"]
  claim terminates
  claim start_before(starts.search(), endings, result, position)

  proof starts_are_sorted(starts.search(), endings)
  var low: Size = 0, high = endings.size
  while low < high {
    invariant low <= high <= endings.size and every index, ending in endings {
      if starts.search().start_of(ending.end) < position { index < high } else { index >= low }
    }

    middle = (low + high) / 2
    ending = endings[middle]
    proof hit_is_best(starts.search(), ending.end)
    starts_before = if latest_start(ending, pattern_size) < position {
      true
    } else if earliest_start(ending, pattern_size) >= position {
      false
    } else if ending.errors > pattern_size / positions_per_error {
      return low + starts.count_by_scan(endings[low..high], position)
    } else {
      starts.start_of(ending) < position
    }

    if starts_before { low = middle + 1 } else { high = middle }
  }

  low
}
