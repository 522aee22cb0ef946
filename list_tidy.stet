// Tidies the hits of a list of patterns.
//
// The rule is to choose the best hit, to drop those of any pattern that overlap it, and to repeat
// that with the rest. This module gets the same answer as that would on the whole stream, while it
// only holds the latest hits.
//
// Finding a start is costly, and a long pattern has thousands of hits around each copy. So it asks
// nothing about a hit as that comes, and only reviews them all once one may be due.

part proofs/list_tidy

import ./list_pending { SpanStarts, best_of, can_start, earliest_start, ending_by, latest_start }
import ./list_pending { may_follow, rank, starting_from, starts_before }
import ./list_search { Span, all_extend, are_apart, are_hits_after, are_in_order }
import ./list_search { has_copy_before, is_prompt, is_settled, is_sound, is_tidy_before }
import ./search { Search }

// These are lemmas.
import ./list_search { copies_stay_ruled_out, hits_are_sound, spans_stay }

internal type ListTidier {
  // The most positions that any of the patterns has.
  internal readonly longest_pattern: Size,
  // No hit is longer than this.
  longest_hit: Size,
  // The hits that are neither chosen nor dropped yet, by end.
  internal readonly pending: List<Span> = [],
  // The best of those at the last review, or a better flawless one that has come since.
  leader: Span? = none,
  // If another has come that may be better, neither is due until the next hit ends here or later.
  review_at: Int = no_review,
  // Where the last chosen hit ends.
  chosen_to: Size = 0,
  // Whether some pending hits may start before that. They can't be chosen.
  may_overlap: Bool = false,
  // No flawless hit that's still to end starts before this position.
  internal readonly copies_from: Size = 0,
  // All the hits that it has taken, and those of them that have been chosen.
  internal readonly seen: ProofOnly<List<Span>> = proof_only([]),
  internal readonly given: ProofOnly<List<Span>> = proof_only([]),
}

const no_review = Int.max_value()

internal fn ListTidier.new(longest_pattern: Size, longest_hit: Size) -> ListTidier {
  claim result.is_new() and result.longest_pattern == longest_pattern

  ListTidier { longest_pattern, longest_hit }
}

internal spec fn ListTidier.is_new(self) -> Bool {
  @is_at(0) and @seen.size == 0 and @given.size == 0 and @pending.size == 0 and @copies_from == 0
}

// The first hit that may still be chosen, or have its start asked for.
internal fn ListTidier.oldest(self) -> Span? { @pending.first() }

// Takes all the new hits up to `position`, and returns those that are now sure to be chosen.
internal fn ListTidier.push(
  edit self,
  spans: [Span],
  position: Size,
  starts: any SpanStarts,
  from: ProofOnly<Size>,
) -> List<Span> {
  proved require @is_at(from) and from <= position and are_in_order(spans)
  proved require every span in spans { @may_get(span, from + 1) and span.end <= position }
  proved require can_start(starts, @pending) and can_start(starts, spans)
  claim never panics except ["deep values"]
  claim terminates
  claim @is_at(position) and @seen == old @seen + spans and @given == old @given + result
  claim @longest_pattern == old @longest_pattern and @copies_from == old @copies_from
  claim can_start(starts, @pending) and can_start(starts, result)

  var chosen = List<Span>()
  for done, span in spans {
    invariant @awaits(if done == 0 { from + 1 } else { spans[done - 1].end })
    invariant @seen == old @seen + spans[..done] and @given == old @given + chosen
    invariant every held in @pending { held.end <= from or spans[..done].has(held) }

    @settle(span.end, starts, edit chosen)
    @add(span, starts)
  }

  @settle(position + 1, starts, edit chosen)
  @drop_overlapping(position, starts)
  chosen
}

// A Widener waits for the oldest pending hit. Once no later one can overlap the last that was
// chosen, it mustn't wait for those that do.
fn ListTidier.drop_overlapping(edit self, position: Size, starts: any SpanStarts) {
  proved require @is_at(position) and can_start(starts, @pending)
  claim never panics except ["deep values"]
  claim terminates
  claim @is_at(position) and @knows_the_same(old self) and @given == old @given
  claim every span in @pending { (old @pending).has(span) }

  if not @may_overlap or position + 1 < @chosen_to + @longest_hit { return }
  if @oldest()?.end == @leader?.end { return }
  clear = starting_from(@pending, @chosen_to, starts)
  proof overlapping_are_dropped(self, clear, position)
  (@pending, @may_overlap) = (clear, false)
}

internal fn ListTidier.holds_flawless(self) -> Bool { @leader?.errors == 0 }

// Learns that no exact copy of a pattern is under way from before a position, and returns the hits
// that are now sure to be chosen.
internal fn ListTidier.rule_out_copies(
  edit self,
  copies_from: Size,
  position: Size,
  starts: any SpanStarts,
) -> List<Span> {
  proved require @is_at(position) and @copies_from <= copies_from and can_start(starts, @pending)
  claim never panics except ["deep values"]
  claim terminates
  claim @is_at(position) and @seen == old @seen and @given == old @given + result
  claim @longest_pattern == old @longest_pattern and @copies_from == copies_from
  claim can_start(starts, @pending) and can_start(starts, result)

  @copies_from = copies_from
  var chosen = List<Span>()
  @settle(position + 1, starts, edit chosen)
  chosen
}

// Returns the rest of the chosen hits, once the stream has ended, and gets ready for a new one.
internal fn ListTidier.finish(edit self, starts: any SpanStarts) -> List<Span> {
  proved require @has_taken(Size.largest()) and can_start(starts, @pending)
  claim never panics except ["deep values"]
  claim terminates
  claim are_apart(old @given + result) and can_start(starts, result)
  claim every span in old @seen { is_settled(old @given + result, span) }
  claim @is_new() and @longest_pattern == old @longest_pattern

  var chosen = List<Span>()
  @review(starts, proof_only(Size.largest()))
  while @leader is some(leader) {
    invariant @given == old @given + chosen
    decreases Size.largest() - @chosen_to

    @choose_up_to(leader, starts, edit chosen, proof_only(Size.largest()))
  }

  self = ListTidier(@longest_pattern, @longest_hit)
  chosen
}

// Holds a hit, unless it's sure to overlap the last one that was chosen.
fn ListTidier.add(edit self, span: Span, starts: any SpanStarts) {
  proved require @awaits(span.end) and @may_get(span, span.end) and are_in_order(@pending + [span])
  proved require can_start(starts, @pending) and starts.knows(span)
  claim never panics except ["deep values"]
  claim terminates
  claim @awaits(span.end) and @seen == old @seen + [span] and @given == old @given
  claim @longest_pattern == old @longest_pattern and @copies_from == old @copies_from
  claim @pending == old @pending or @pending == old @pending + [span]

  @seen = proof_only(@seen + [span])
  if not may_follow(span, @chosen_to) { return }
  proof reach_grows(@longest_pattern, max(@leader?.errors else 0, span.errors), span.errors)
  @pending.push(span)
  if earliest_start(span) < @chosen_to { @may_overlap = true }

  leader = @leader else span
  if span.errors > leader.errors { return }
  if span.errors > 0 {
    @review_at = min(@review_at, min(@due_at(span), @due_at(leader)))
  } else if leader.errors > 0 or rank(span, starts) <= rank(leader, starts) {
    // A flawless hit's start is known, and it may be due at once.
    (@leader, @review_at) = (span, no_review)
  }
}

// No hit that ends here or later could overlap this one and beat it. Such a hit has no more errors,
// which limits its length.
fn ListTidier.due_at(self, span: Span) -> Int { span.end + @longest_pattern + span.errors }

// The leader, once no hit that ends at `next_end` or later could undo its choice. Only a flawless
// one that starts no later can beat a flawless leader.
fn ListTidier.due_leader(self, next_end: Int) -> Span? {
  leader = try @leader
  if leader.errors == 0 and leader.end - leader.size < @copies_from { return leader }
  if @due_at(leader) <= next_end { leader } else { none }
}

fn ListTidier.settle(edit self, next_end: Int, starts: any SpanStarts, edit chosen: List<Span>) {
  proved require @has_taken(next_end) and @is_final(next_end) and next_end < no_review
  proved require can_start(starts, @pending) and can_start(starts, chosen)
  claim never panics except ["deep values"]
  claim terminates
  claim @awaits(next_end) and @knows_the_same(old self) and @has_given(old self, old chosen, chosen)
  claim can_start(starts, chosen) and every span in @pending { (old @pending).has(span) }

  if @review_at <= next_end { @review(starts, proof_only(next_end)) }
  while @due_leader(next_end) is some(leader) {
    invariant @has_taken(next_end) and @is_final(next_end) and next_end < @review_at
    decreases Size.largest() - @chosen_to

    @choose_up_to(leader, starts, edit chosen, proof_only(next_end))
  }
}

// Makes the best of the pending hits the leader.
fn ListTidier.review(edit self, starts: any SpanStarts, position: ProofOnly<Int>) {
  proved require @can_review(position) and can_start(starts, @pending)
  claim never panics except ["deep values"]
  claim terminates
  claim @has_taken(position) and @review_at == no_review and @knows_the_same(old self)
  claim @given == old @given and @chosen_to == old @chosen_to
  claim @pending == old @pending or @pending.size == 0

  @leader = @best_clear(@pending, starts)
  @review_at = no_review
  if @leader is none { @pending.clear() }
}

// Chooses the leader, and before it the best of the hits that fit into the gap on its left.
fn ListTidier.choose_up_to(
  edit self,
  leader: Span,
  starts: any SpanStarts,
  edit chosen: List<Span>,
  position: ProofOnly<Int>,
) {
  proved require @has_taken(position) and @leader == leader and @review_at == no_review
  proved require can_start(starts, @pending) and can_start(starts, chosen)
  claim never panics except ["deep values"]
  claim terminates
  claim @has_taken(position) and @review_at == no_review and @knows_the_same(old self)
  claim @has_given(old self, old chosen, chosen) and can_start(starts, chosen)
  claim @given.has(leader) and @chosen_to == leader.end > old @chosen_to
  claim every span in @pending { (old @pending).has(span) }

  // Each of these is sure to be chosen, and lies to the left of the one before it.
  var winners: List<Span> = [leader]
  proof one_more_winner(self, [], leader)
  while winners.last() is some(winner) {
    invariant @is_divided() and is_accounted(@seen, @given, @pending, @chosen_to, winners)

    // Each winner stays clear of the hits that are given before it.
    invariant are_winners(winners, @chosen_to) and @knows_the_same(old self)
    invariant every sure in winners { (old @pending).has(sure) }
    invariant @has_given(old self, old chosen, chosen) and can_start(starts, chosen)
    invariant every span in @pending { (old @pending).has(span) }
    invariant if winners.is_empty() {
      @given.has(leader) and @chosen_to == leader.end
    } else {
      winners[0] == leader
    }

    decreases (Size.largest() - @chosen_to, winners.last()?.end else 0)

    if @best_before(winner, starts) is some(next) {
      proof one_more_winner(self, winners, next)
      winners.push(next)
    } else {
      chosen.push(winner)
      @give(winner, proof_only(winners))
      _ = winners.pop()
    }
  }

  @leader = none
  @review(starts, position)
}

// Moves past the last of the winners, and drops the hits that are sure to start before its end.
fn ListTidier.give(edit self, span: Span, winners: ProofOnly<List<Span>>) {
  proved require winners.last() == span and @seen.has(span)
  proved require @is_divided() and is_accounted(@seen, @given, @pending, @chosen_to, winners)
  proved require are_winners(winners, @chosen_to) and @is_best_up_to(none, span.start)
  claim never panics
  claim @is_divided() and @knows_the_same(old self)
  claim is_accounted(@seen, @given, @pending, @chosen_to, winners[..winners.size - 1])
  claim @given == old @given + [span] and @chosen_to == span.end
  claim every other in @pending { (old @pending).has(other) }

  @given = proof_only(@given + [span])
  @chosen_to = span.end
  @may_overlap = false
  var count: Size = 0
  for at in 0..@pending.size {
    invariant @pending[at..] == (old @pending)[at..]
    invariant @pending[..count] == (old @pending)[..at].filter(other => may_follow(other, span.end))
    invariant @may_overlap or every other in @pending[..count] { span.end <= other.start }

    other = @pending[at]
    if not may_follow(other, span.end) { continue }
    if earliest_start(other) < span.end { @may_overlap = true }
    @pending[count] = other
    count += 1
  }

  @pending.truncate(count)
}

// The best of the pending hits that lie between the last chosen one and a winner.
fn ListTidier.best_before(self, winner: Span, starts: any SpanStarts) -> Span? {
  proved require @is_divided() and can_start(starts, @pending) and can_start(starts, [winner])
  claim never panics except ["deep values"]
  claim terminates
  claim @is_best_up_to(result, winner.start)

  var spans = ending_by(@pending, latest_start(winner))
  last = try spans.last()
  if last.end > earliest_start(winner) { spans = ending_by(spans, starts.start_of(winner)) }
  @best_clear(spans, starts)
}

// The best of some pending hits, but for those that overlap the last chosen one.
fn ListTidier.best_clear(self, spans: [Span], starts: any SpanStarts) -> Span? {
  proved require are_in_order(spans) and can_start(starts, spans)
  proved require @may_overlap or every span in spans { @chosen_to <= span.start }
  claim never panics except ["deep values"]
  claim terminates
  claim is_best_from(result, spans, @chosen_to)

  best = try best_of(spans, starts)
  if not @may_overlap or not starts_before(best, @chosen_to, starts) { return best }

  // There's no need to ask about a hit that loses to one that's sure to be clear.
  var sure: Span? = none
  for span in spans {
    invariant sure is not some(clear) or (spans.has(clear) and clear.start >= @chosen_to)

    if earliest_start(span) < @chosen_to { continue }
    if sure is not some(clear) or span.errors < clear.errors { sure = span }
  }

  rivals = spans.filter(span => sure is not some(clear) or span.errors <= clear.errors)
  best_of(starting_from(rivals, @chosen_to, starts), starts)
}
