// Tidies the hits of a list of patterns.
//
// The rule is to choose the best hit, to drop those of any pattern that overlap it, and to repeat
// that with the rest. This module gets the same answer as that would on the whole stream, while it
// only holds the latest hits.
//
// Finding a start is costly, so it asks for as few as it can. Unlike a Tidier, it can't rely on the
// starts being in the order of the ends.

import ./list_search { Span }

// Something that has the stream's latest symbols, and can work out where a hit among them starts.
internal trait SpanStarts { start_of(self, span: Span) -> Size }

internal type ListTidier {
  // The most positions that any of the patterns has.
  internal readonly longest_pattern: Size,
  // The hits that are neither chosen nor dropped yet, by end.
  pending: List<Span> = [],
  // The best of those.
  leader: Span? = none,
  // Where the last chosen hit ends.
  chosen_to: Size = 0,
  // No flawless hit that's still to end starts before this position.
  internal readonly copies_from: Size = 0,
}

internal fn ListTidier.new(longest_pattern: Size) -> ListTidier { ListTidier { longest_pattern } }

// The first hit that may still be chosen, or have its start asked for.
internal fn ListTidier.oldest(self) -> Span? { @pending.first() }

// Takes all the new hits up to `position`, and returns those that are now sure to be chosen.
internal fn ListTidier.push(
  edit self,
  spans: [Span],
  position: Size,
  starts: any SpanStarts,
) -> List<Span> {
  var chosen = List<Span>()
  for span in spans {
    @settle(span.end, starts, edit chosen)
    @add(span, starts)
  }

  @settle(position + 1, starts, edit chosen)
  chosen
}

internal fn ListTidier.holds_flawless(self) -> Bool { @leader?.errors == 0 }

// Learns that no exact copy of a pattern is under way from before a position, and returns the hits
// that are now sure to be chosen.
internal fn ListTidier.rule_out_copies(
  edit self,
  copies_from: Size,
  position: Size,
  starts: any SpanStarts,
) -> List<Span> {
  @copies_from = copies_from
  var chosen = List<Span>()
  @settle(position + 1, starts, edit chosen)
  chosen
}

// Returns the rest of the chosen hits, once the stream has ended, and gets ready for a new one.
internal fn ListTidier.finish(edit self, starts: any SpanStarts) -> List<Span> {
  var chosen = List<Span>()
  while @leader is some(leader) { @choose_up_to(leader, starts, edit chosen) }
  (@chosen_to, @copies_from) = (0, 0)
  chosen
}

// Holds a hit, unless it overlaps the last one that was chosen.
fn ListTidier.add(edit self, span: Span, starts: any SpanStarts) {
  if starts_before(span, @chosen_to, starts) { return }
  @pending.push(span)
  @leader = better_of(@leader, span, starts)
}

// The leader, once no hit that ends at `next_end` or later could overlap it and beat it. Such a hit
// has no more errors, which limits its length. Only a flawless one that starts no later can beat a
// flawless leader.
fn ListTidier.due_leader(self, next_end: Int) -> Span? {
  leader = try @leader
  if leader.errors == 0 and leader.end - leader.size < @copies_from { return leader }
  if next_end - @longest_pattern - leader.errors >= leader.end { leader } else { none }
}

fn ListTidier.settle(edit self, next_end: Int, starts: any SpanStarts, edit chosen: List<Span>) {
  while @due_leader(next_end) is some(leader) { @choose_up_to(leader, starts, edit chosen) }
}

// Chooses the leader, and before it the best of the hits that fit into the gap on its left.
fn ListTidier.choose_up_to(
  edit self,
  leader: Span,
  starts: any SpanStarts,
  edit chosen: List<Span>,
) {
  // Each of these is sure to be chosen, and lies to the left of the one before it.
  var winners: List<Winner> = [win(leader, edit @pending, starts)]
  while winners.last() is some(winner) {
    if best_up_to(@pending, winner.start, starts) is some(next) {
      winners.push(win(next, edit @pending, starts))
    } else {
      chosen.push(winner.span)
      _ = winners.pop()
    }
  }

  @chosen_to = leader.end
  @leader = best_up_to(@pending, Size.largest(), starts)
}

// A hit that's sure to be chosen, and its start.
data Winner { span: Span, start: Size }

// Takes a hit out of the pending ones, and drops those that overlap it.
fn win(span: Span, edit pending: List<Span>, starts: any SpanStarts) -> Winner {
  start = starts.start_of(span)
  pending.retain(other => other.end <= start or not starts_before(other, span.end, starts))
  Winner { span, start }
}

// The best of the hits that end no later than a position.
fn best_up_to(spans: [Span], position: Size, starts: any SpanStarts) -> Span? {
  var best: Span? = none
  for span in spans {
    if span.end > position { break }
    best = better_of(best, span, starts)
  }

  best
}

fn better_of(best: Span?, span: Span, starts: any SpanStarts) -> Span {
  if best is some(other) and not is_better(span, other, starts) { other } else { span }
}

fn is_better(span: Span, other: Span, starts: any SpanStarts) -> Bool {
  if span.errors != other.errors { return span.errors < other.errors }
  if earliest_start(span) > latest_start(other) { return false }
  (start, other_start) = (starts.start_of(span), starts.start_of(other))
  (start, -span.size, span.end, span.place) < (other_start, -other.size, other.end, other.place)
}

fn starts_before(span: Span, position: Size, starts: any SpanStarts) -> Bool {
  if latest_start(span) < position { return true }
  earliest_start(span) < position and starts.start_of(span) < position
}

// A hit's length is within its errors of its pattern's, which usually saves asking for its start.
fn earliest_start(span: Span) -> Int { span.end - span.size - span.errors }
fn latest_start(span: Span) -> Int { span.end - span.size + span.errors }
