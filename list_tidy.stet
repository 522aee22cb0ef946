// Tidies the hits of a list of patterns.
//
// The rule is to choose the best hit, to drop those of any pattern that overlap it, and to repeat
// that with the rest. This module gets the same answer as that would on the whole stream, while it
// only holds the latest hits.
//
// Finding a start is costly, and a long pattern has thousands of hits around each copy. So it asks
// nothing about a hit as that comes, and only reviews them all once one may be due. A hit is due
// once no hit that's still to end could undo its choice.

part proofs/list_tidy

import ./alignment { hit_is_too_large }
import ./list_pending { SpanStarts, are_left_of, best_before, best_between, can_start }
import ./list_pending { drop_lost_oldest, is_best_between, may_beat, may_follow, rank }
import ./list_search { Span, all_extend, are_apart, are_hits_after, are_in_order }
import ./list_search { has_copy_before, is_prompt, is_settled, is_sound, is_tidy_before }
import ./search { Search }

// These are lemmas.
import ./list_search { copies_stay_ruled_out, hits_are_sound, spans_stay }

internal type ListTidier {
  // The most positions that any of the patterns has.
  internal readonly longest_pattern: Size,
  // No hit is longer than this.
  longest_hit: Size,
  // The hits that are neither chosen nor dropped yet, by end. Some may have lost already, by
  // overlapping the last chosen one, as list_pending.stet describes.
  internal readonly pending: List<Span> = [],
  lead: Lead = :nobody,
  // Where the last chosen hit ends.
  chosen_to: Size = 0,
  // Whether `check_oldest` has done its work since that choice.
  is_oldest_checked: Bool = true,
  // No flawless hit that's still to end starts before this position.
  internal readonly copies_from: Size = 0,
  // The best pending hit that hasn't lost. The proofs know which that is, even if `lead` doesn't.
  best: ProofOnly<Span?> = proof_only(none),
  // All the hits that it has taken, and those of them that have been chosen.
  internal readonly seen: ProofOnly<List<Span>> = proof_only([]),
  internal readonly given: ProofOnly<List<Span>> = proof_only([]),
}

// What's known of the leader, which is the best pending hit that hasn't lost.
type Lead =
  // No hit is pending.
  | nobody
  | known(Span)
  // It would take a review to find it. But any leader has errors, and isn't due until the next hit
  // ends at this position or later, so the review can wait until then.
  | unknown(Int)

internal fn ListTidier.new(longest_pattern: Size, longest_hit: Size) -> ListTidier {
  claim result.is_new() and result.longest_pattern == longest_pattern

  ListTidier { longest_pattern, longest_hit }
}

internal spec fn ListTidier.is_new(self) -> Bool {
  @is_at(0) and @seen.size == 0 and @given.size == 0 and @pending.size == 0 and @copies_from == 0
}

// The first hit that may still have its start asked for. None that ends before it will be chosen.
internal fn ListTidier.oldest(self) -> Span? { @pending.first() }

// Takes all the new hits up to `position`, and returns those that are now sure to be chosen.
internal fn ListTidier.push(
  edit self,
  spans: [Span],
  position: Size,
  starts: any SpanStarts,
  from: ProofOnly<Size>,
) -> List<Span> {
  proved require @is_at(from) and from <= position and are_in_order(spans)
  proved require every span in spans { @may_get(span, from + 1) and span.end <= position }
  proved require can_start(starts, @pending) and can_start(starts, spans)
  claim never panics except [hit_is_too_large, "deep values"]
  claim terminates
  claim @is_at(position) and @seen == old @seen + spans and @given == old @given + result
  claim @longest_pattern == old @longest_pattern and @copies_from == old @copies_from
  claim can_start(starts, @pending) and can_start(starts, result)

  var chosen = List<Span>()
  for done, span in spans {
    invariant @awaits(if done == 0 { from + 1 } else { spans[done - 1].end })
    invariant @seen == old @seen + spans[..done] and @given == old @given + chosen
    invariant every held in @pending { held.end <= from or spans[..done].has(held) }

    @settle(span.end, starts, edit chosen)
    @add(span, starts)
  }

  @settle(position + 1, starts, edit chosen)
  @check_oldest(position, starts)
  chosen
}

// A Widener waits for the oldest pending hit, so that mustn't be one that has lost. It waits anyway
// until no hit that's still to end could overlap the last chosen one, so one check then is enough.
fn ListTidier.check_oldest(edit self, position: Size, starts: any SpanStarts) {
  proved require @is_at(position) and can_start(starts, @pending)
  claim never panics except [hit_is_too_large, "deep values"]
  claim terminates
  claim @is_at(position) and @knows_the_same(old self) and @given == old @given
  claim every span in @pending { (old @pending).has(span) }

  if @is_oldest_checked or position + 1 < @chosen_to + @longest_hit { return }
  @is_oldest_checked = true

  // The leader hasn't lost, so if it ends with the oldest, there's nothing to gain by asking.
  if @lead is :known(leader) and @oldest()?.end == leader.end { return }
  drop_lost_oldest(edit @pending, @chosen_to, starts)
  proof lost_are_dropped(old self, @pending, [])
}

internal fn ListTidier.holds_flawless(self) -> Bool {
  @lead is :known(leader) and leader.errors == 0
}

// Learns that no exact copy of a pattern is under way from before a position, and returns the hits
// that are now sure to be chosen.
internal fn ListTidier.rule_out_copies(
  edit self,
  copies_from: Size,
  position: Size,
  starts: any SpanStarts,
) -> List<Span> {
  proved require @is_at(position) and @copies_from <= copies_from and can_start(starts, @pending)
  claim never panics except [hit_is_too_large, "deep values"]
  claim terminates
  claim @is_at(position) and @seen == old @seen and @given == old @given + result
  claim @longest_pattern == old @longest_pattern and @copies_from == copies_from
  claim can_start(starts, @pending) and can_start(starts, result)

  @copies_from = copies_from
  var chosen = List<Span>()
  @settle(position + 1, starts, edit chosen)
  chosen
}

// Returns the rest of the chosen hits, once the stream has ended, and gets ready for a new one.
internal fn ListTidier.finish(edit self, starts: any SpanStarts) -> List<Span> {
  proved require @has_taken(Size.largest()) and can_start(starts, @pending)
  claim never panics except [hit_is_too_large, "deep values"]
  claim terminates
  claim are_apart(old @given + result) and can_start(starts, result)
  claim every span in old @seen { is_settled(old @given + result, span) }
  claim @is_new() and @longest_pattern == old @longest_pattern

  var chosen = List<Span>()
  @review(starts)
  while @lead is :known(leader) {
    invariant @given == old @given + chosen
    decreases Size.largest() - @chosen_to

    @choose_up_to(leader, starts, edit chosen, proof_only(Size.largest()))
  }

  self = ListTidier(@longest_pattern, @longest_hit)
  chosen
}

// Holds a hit, unless it's sure to overlap the last one that was chosen.
fn ListTidier.add(edit self, span: Span, starts: any SpanStarts) {
  proved require @awaits(span.end) and @may_get(span, span.end) and are_in_order(@pending + [span])
  proved require can_start(starts, @pending) and starts.knows(span)
  claim never panics except [hit_is_too_large, "deep values"]
  claim terminates
  claim @awaits(span.end) and @seen == old @seen + [span] and @given == old @given
  claim @longest_pattern == old @longest_pattern and @copies_from == old @copies_from
  claim @pending == old @pending or @pending == old @pending + [span]

  @seen = proof_only(@seen + [span])
  if not may_follow(span, @chosen_to) { return }
  proof reach_grows(@longest_pattern, max(@best?.errors else 0, span.errors), span.errors)
  @pending.push(span)
  @lead = @lead_with(span, starts)
  @best = proof_only(@best_with(span))
}

// What's known of the leader once a new hit is held too. Only flawless hits are ranked at once,
// since their starts cost nothing to find, and they may be due at once.
fn ListTidier.lead_with(self, span: Span, starts: any SpanStarts) -> Lead {
  proved require starts.knows(span) and (@lead is not :known(leader) or starts.knows(leader))

  match @lead {
    :known(leader) if not may_beat(span, leader) => :known(leader)
    :known(leader) if leader.errors == 0 =>
      :known(if rank(span, starts) < rank(leader, starts) { span } else { leader })
    _ if span.errors == 0 => :known(span)
    :nobody => :unknown(@due_at(span))
    :known(leader) => :unknown(min(@due_at(leader), @due_at(span)))
    :unknown(due_at) => :unknown(min(due_at, @due_at(span)))
  }
}

// No hit that ends here or later could overlap this one and beat it. Such a hit has no more errors,
// which limits its length.
fn ListTidier.due_at(self, span: Span) -> Int { span.end + @longest_pattern + span.errors }

// The leader, once no hit that ends at `next_end` or later could undo its choice. Only a flawless
// one that starts no later can beat a flawless leader.
fn ListTidier.due_leader(self, next_end: Int) -> Span? {
  :known(leader) = @lead else return none
  if leader.errors == 0 and leader.end - leader.size < @copies_from { return leader }
  if @due_at(leader) <= next_end { leader } else { none }
}

// Chooses leaders for as long as they're due, given that the next hit ends here or later.
fn ListTidier.settle(edit self, next_end: Int, starts: any SpanStarts, edit chosen: List<Span>) {
  proved require @has_taken(next_end) and @is_final(next_end)
  proved require can_start(starts, @pending) and can_start(starts, chosen)
  claim never panics except [hit_is_too_large, "deep values"]
  claim terminates
  claim @awaits(next_end) and @knows_the_same(old self) and @has_given(old self, old chosen, chosen)
  claim can_start(starts, chosen) and every span in @pending { (old @pending).has(span) }

  if @needs_review(next_end) { @review(starts) }
  while @due_leader(next_end) is some(leader) {
    invariant @has_taken(next_end) and @is_final(next_end) and not @needs_review(next_end)
    decreases Size.largest() - @chosen_to

    @choose_up_to(leader, starts, edit chosen, proof_only(next_end))
  }
}

fn ListTidier.needs_review(self, next_end: Int) -> Bool {
  @lead is :unknown(due_at) and due_at <= next_end
}

// Finds the leader.
fn ListTidier.review(edit self, starts: any SpanStarts) {
  proved require @is_divided() and is_accounted(@seen, @given, @pending, @chosen_to, [])
  proved require can_start(starts, @pending)
  claim never panics except [hit_is_too_large, "deep values"]
  claim terminates
  claim @is_divided() and is_accounted(@seen, @given, @pending, @chosen_to, [])
  claim @is_best_up_to(@best, Size.largest()) and @is_lead_right() and @lead is not :unknown(_)
  claim @knows_the_same(old self) and @given == old @given and @chosen_to == old @chosen_to
  claim are_left_of(@pending, old @pending, @chosen_to)

  best = best_between(edit @pending, @chosen_to, Size.largest(), starts)
  @lead = if best is some(leader) { :known(leader) } else { :nobody }
  @best = proof_only(best)
}

// Chooses the leader, and before it the best of the hits that fit into the gap on its left.
fn ListTidier.choose_up_to(
  edit self,
  leader: Span,
  starts: any SpanStarts,
  edit chosen: List<Span>,
  position: ProofOnly<Int>,
) {
  proved require @has_taken(position) and @lead == :known(leader)
  proved require can_start(starts, @pending) and can_start(starts, chosen)
  claim never panics except [hit_is_too_large, "deep values"]
  claim terminates
  claim @has_taken(position) and @lead is not :unknown(_) and @knows_the_same(old self)
  claim @has_given(old self, old chosen, chosen) and can_start(starts, chosen)
  claim @given.has(leader) and @chosen_to == leader.end > old @chosen_to
  claim every span in @pending { (old @pending).has(span) }

  // Each of these is sure to be chosen, and lies to the left of the one before it.
  var winners: List<Span> = [leader]
  proof one_more_winner(self, [], leader)
  while winners.last() is some(winner) {
    invariant @is_divided() and is_accounted(@seen, @given, @pending, @chosen_to, winners)

    // Each winner stays clear of the hits that are given before it.
    invariant are_winners(winners, @chosen_to) and @knows_the_same(old self)
    invariant every sure in winners { (old @pending).has(sure) }
    invariant @has_given(old self, old chosen, chosen) and can_start(starts, chosen)
    invariant every span in @pending { (old @pending).has(span) }
    invariant if winners.is_empty() {
      @given.has(leader) and @chosen_to == leader.end
    } else {
      winners[0] == leader
    }

    decreases (Size.largest() - @chosen_to, winners.last()?.end else 0)

    spec before = self
    best = best_before(edit @pending, @chosen_to, winner, starts)
    proof lost_are_dropped(before, @pending, winners)
    if best is some(next) {
      proof one_more_winner(self, winners, next)
      winners.push(next)
    } else {
      chosen.push(winner)
      @give(winner, proof_only(winners))
      _ = winners.pop()
    }
  }

  @review(starts)
  proof if @best is some(next) { reach_grows(@longest_pattern, next.errors, next.errors) }
}

// Moves past the last of the winners, and drops the hits that are sure to start before its end.
fn ListTidier.give(edit self, span: Span, winners: ProofOnly<List<Span>>) {
  proved require winners.last() == span and @seen.has(span)
  proved require @is_divided() and is_accounted(@seen, @given, @pending, @chosen_to, winners)
  proved require are_winners(winners, @chosen_to) and @is_best_up_to(none, span.start)
  claim never panics
  claim @is_divided() and @knows_the_same(old self)
  claim is_accounted(@seen, @given, @pending, @chosen_to, winners[..winners.size - 1])
  claim @given == old @given + [span] and @chosen_to == span.end
  claim every other in @pending { (old @pending).has(other) }

  @given = proof_only(@given + [span])
  (@chosen_to, @is_oldest_checked) = (span.end, false)
  @pending.retain(other => may_follow(other, span.end))
}
