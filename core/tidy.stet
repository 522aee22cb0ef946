// Reduces clumps of overlapping hits to their best representatives.
//
// The rule is to choose the hit with the fewest errors, or on a tie the one that ends first, to
// drop those that overlap it, and to repeat that with the rest. This module gets the same answer as
// that would on the whole stream, while it only holds the latest endings.
//
// Finding a start is costly, so it asks for as few as it can, through `start_of`. It relies on a
// later ending never having an earlier start. That holds for the shortest best stretches: if one
// lay inside another, their alignments would cross, and the outer one could take the inner one's
// start for free.

import ./search { Ending }

pub type Tidier {
  pattern_size: Size,
  // No hit is longer than this.
  longest_hit: Size,
  // The endings that are neither chosen nor dropped yet, in order.
  pending: List<Ending> = [],
  // The first of those that have the fewest errors.
  leader: Ending? = none,
}

pub fn Tidier.new(pattern_size: Size, longest_hit: Size) -> Tidier {
  Tidier { pattern_size, longest_hit }
}

// The first ending that may still be chosen, or have its start asked for.
pub fn Tidier.oldest(self) -> Ending? { @pending.first() }

// Takes all the new endings up to `position`, and returns those that are now sure to be chosen.
pub fn Tidier.push(
  edit self,
  endings: [Ending],
  position: Size,
  start_of: fn(Ending) -> Size,
) -> List<Ending> {
  var chosen = List<Ending>()
  for ending in endings {
    @settle(ending.end - 1, start_of, edit chosen)
    @pending.push(ending)
    @leader = if @leader is some(leader) and leader.errors <= ending.errors {
      leader
    } else {
      ending
    }
  }

  @settle(position, start_of, edit chosen)
  chosen
}

// Returns the rest of the chosen endings, once the stream has ended.
pub fn Tidier.finish(take self, start_of: fn(Ending) -> Size) -> List<Ending> {
  var chosen = List<Ending>()
  while @leader is some(leader) { @choose_up_to(leader, start_of, edit chosen) }
  chosen
}

// Nothing can beat the leader once the scan is so far past it that no later hit can overlap it.
fn Tidier.settle(
  edit self,
  position: Int,
  start_of: fn(Ending) -> Size,
  edit chosen: List<Ending>,
) {
  while @leader is some(leader) and position + 1 - leader.end >= @longest_hit {
    @choose_up_to(leader, start_of, edit chosen)
  }
}

// Chooses the leader, and before it the best of the hits that fit into the gap on its left.
fn Tidier.choose_up_to(
  edit self,
  leader: Ending,
  start_of: fn(Ending) -> Size,
  edit chosen: List<Ending>,
) {
  // Each of these is sure to be chosen, and lies to the left of the one before it.
  var winners: List<Ending> = [leader], rest = @pending[..]
  while winners.last() is some(winner) {
    if @best_before(rest, winner, start_of) is some(next) {
      winners.push(next)
      continue
    }

    _ = winners.pop()
    chosen.push(winner)
    rest = rest[rest.partition_point(ending => @starts_before(ending, winner.end, start_of))..]
  }

  @pending.remove_range(0, @pending.size - rest.size)
  @leader = @pending.min_by(ending => ending.errors)
}

// The best of the endings that come before the winner's stretch starts.
fn Tidier.best_before(
  self,
  endings: [Ending],
  winner: Ending,
  start_of: fn(Ending) -> Size,
) -> Ending? {
  count = endings.partition_point(ending => not @starts_before(winner, ending.end, start_of))
  endings[..count].min_by(ending => ending.errors)
}

// A hit's length is within its errors of the pattern's, which usually answers this without its
// start.
fn Tidier.starts_before(
  self,
  ending: Ending,
  position: Size,
  start_of: fn(Ending) -> Size,
) -> Bool {
  room = ending.end - position
  if room < @pattern_size - ending.errors { return true }
  if room >= @pattern_size + ending.errors { return false }
  start_of(ending) < position
}
