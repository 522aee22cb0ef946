// Tidies the hits of a list of patterns.
//
// The rule is to choose the best hit, to drop those of any pattern that overlap it, and to repeat
// that with the rest. This module gets the same answer as that would on the whole stream, while it
// only holds the latest hits.
//
// Finding a start is costly, so it asks for as few as it can. Unlike a Tidier, it can't rely on the
// starts being in the order of the ends.

part proofs/list_tidy

import ./alignment { hit_is_too_large }
import ./list_search { Span, all_extend, are_apart, are_hits_after, are_in_order }
import ./list_search { has_copy_before, is_prompt, is_settled, is_sound, is_tidy_before }
import ./search { Search }

// These are lemmas.
import ./list_search { copies_stay_ruled_out, hits_are_sound, spans_stay }

// Something that has the stream's latest symbols, and can work out where a hit among them starts.
internal trait SpanStarts {
  // Whether it can do so for this hit.
  spec knows(self, span: Span) -> Bool

  start_of(self, span: Span) -> Size
    proved require @knows(span)
    claim never panics except [hit_is_too_large, "deep values"]
    claim terminates
    claim result == span.start
}

internal type ListTidier {
  // The most positions that any of the patterns has.
  internal readonly longest_pattern: Size,
  // The hits that are neither chosen nor dropped yet, by end.
  internal readonly pending: List<Span> = [],
  // The best of those.
  leader: Span? = none,
  // Where the last chosen hit ends.
  chosen_to: Size = 0,
  // No flawless hit that's still to end starts before this position.
  internal readonly copies_from: Size = 0,
  // All the hits that it has taken, and those of them that have been chosen.
  internal readonly seen: ProofOnly<List<Span>> = proof_only([]),
  internal readonly given: ProofOnly<List<Span>> = proof_only([]),
}

internal fn ListTidier.new(longest_pattern: Size) -> ListTidier {
  claim result.is_new() and result.longest_pattern == longest_pattern

  ListTidier { longest_pattern }
}

internal spec fn ListTidier.is_new(self) -> Bool {
  @is_at(0) and @seen.size == 0 and @given.size == 0 and @pending.size == 0 and @copies_from == 0
}

// The first hit that may still be chosen, or have its start asked for.
internal fn ListTidier.oldest(self) -> Span? { @pending.first() }

// Takes all the new hits up to `position`, and returns those that are now sure to be chosen.
internal fn ListTidier.push(
  edit self,
  spans: [Span],
  position: Size,
  starts: any SpanStarts,
  from: ProofOnly<Size>,
) -> List<Span> {
  proved require @is_at(from) and from <= position and are_by_end(spans)
  proved require every span in spans { @may_get(span, from + 1) and span.end <= position }
  proved require can_start(starts, @pending) and can_start(starts, spans)
  claim never panics except [hit_is_too_large, "deep values"]
  claim terminates
  claim @is_at(position) and @seen == old @seen + spans and @given == old @given + result
  claim @longest_pattern == old @longest_pattern and @copies_from == old @copies_from
  claim can_start(starts, @pending) and can_start(starts, result)

  var chosen = List<Span>()
  for done, span in spans {
    invariant @awaits(if done == 0 { from + 1 } else { spans[done - 1].end })
    invariant @seen == old @seen + spans[..done] and @given == old @given + chosen
    invariant every held in @pending { held.end <= position }

    @settle(span.end, starts, edit chosen)
    @add(span, starts)
  }

  @settle(position + 1, starts, edit chosen)
  chosen
}

internal fn ListTidier.holds_flawless(self) -> Bool { @leader?.errors == 0 }

// Learns that no exact copy of a pattern is under way from before a position, and returns the hits
// that are now sure to be chosen.
internal fn ListTidier.rule_out_copies(
  edit self,
  copies_from: Size,
  position: Size,
  starts: any SpanStarts,
) -> List<Span> {
  proved require @is_at(position) and @copies_from <= copies_from and can_start(starts, @pending)
  claim never panics except [hit_is_too_large, "deep values"]
  claim terminates
  claim @is_at(position) and @seen == old @seen and @given == old @given + result
  claim @longest_pattern == old @longest_pattern and @copies_from == copies_from
  claim can_start(starts, @pending) and can_start(starts, result)

  @copies_from = copies_from
  var chosen = List<Span>()
  @settle(position + 1, starts, edit chosen)
  chosen
}

// Returns the rest of the chosen hits, once the stream has ended, and gets ready for a new one.
internal fn ListTidier.finish(edit self, starts: any SpanStarts) -> List<Span> {
  proved require @has_taken(Size.largest()) and can_start(starts, @pending)
  claim never panics except [hit_is_too_large, "deep values"]
  claim terminates
  claim are_apart(old @given + result) and can_start(starts, result)
  claim every span in old @seen { is_settled(old @given + result, span) }
  claim @is_new() and @longest_pattern == old @longest_pattern

  var chosen = List<Span>()
  while @leader is some(leader) {
    invariant @given == old @given + chosen
    decreases @pending.size

    @choose_up_to(leader, starts, edit chosen, proof_only(Size.largest()))
  }

  self = ListTidier(@longest_pattern)
  chosen
}

// Holds a hit, unless it overlaps the last one that was chosen.
fn ListTidier.add(edit self, span: Span, starts: any SpanStarts) {
  proved require @awaits(span.end) and @may_get(span, span.end)
  proved require can_start(starts, @pending) and starts.knows(span)
  claim never panics except [hit_is_too_large, "deep values"]
  claim terminates
  claim @awaits(span.end) and @seen == old @seen + [span] and @given == old @given
  claim @longest_pattern == old @longest_pattern and @copies_from == old @copies_from
  claim @pending == old @pending or @pending == old @pending + [span]

  @seen = proof_only(@seen + [span])
  if starts_before(span, @chosen_to, starts) { return }
  proof reach_grows(@longest_pattern, max(@leader?.errors else 0, span.errors), span.errors)
  @pending.push(span)
  @leader = better_of(@leader, span, starts)
}

// The leader, once no hit that ends at `next_end` or later could overlap it and beat it. Such a hit
// has no more errors, which limits its length. Only a flawless one that starts no later can beat a
// flawless leader.
fn ListTidier.due_leader(self, next_end: Int) -> Span? {
  leader = try @leader
  if leader.errors == 0 and leader.end - leader.size < @copies_from { return leader }
  if leader.end + @longest_pattern + leader.errors <= next_end { leader } else { none }
}

fn ListTidier.settle(edit self, next_end: Int, starts: any SpanStarts, edit chosen: List<Span>) {
  proved require @has_taken(next_end) and @is_final(next_end)
  proved require can_start(starts, @pending) and can_start(starts, chosen)
  claim never panics except [hit_is_too_large, "deep values"]
  claim terminates
  claim @awaits(next_end) and @knows_the_same(old self) and @has_given(old self, old chosen, chosen)
  claim can_start(starts, chosen) and every span in @pending { (old @pending).has(span) }

  while @due_leader(next_end) is some(leader) {
    invariant @has_taken(next_end) and @is_final(next_end)
    decreases @pending.size

    @choose_up_to(leader, starts, edit chosen, proof_only(next_end))
  }
}

// Chooses the leader, and before it the best of the hits that fit into the gap on its left.
fn ListTidier.choose_up_to(
  edit self,
  leader: Span,
  starts: any SpanStarts,
  edit chosen: List<Span>,
  position: ProofOnly<Int>,
) {
  proved require @has_taken(position) and @leader == leader
  proved require can_start(starts, @pending) and can_start(starts, chosen)
  claim never panics except [hit_is_too_large, "deep values"]
  claim terminates
  claim @has_taken(position) and @knows_the_same(old self)
  claim @has_given(old self, old chosen, chosen) and can_start(starts, chosen)
  claim @given.has(leader) and @chosen_to == leader.end
  claim @pending.size < old @pending.size and every span in @pending { (old @pending).has(span) }

  // Each of these is sure to be chosen, and lies to the left of the one before it.
  var winners: List<Winner> = [win(leader, edit @pending, starts)]
  proof one_more_winner(@seen, @given, old @pending, @pending, [], winners[0])
  while winners.last() is some(winner) {
    invariant @is_divided() and is_accounted(@seen, @given, @pending, winners)
    invariant are_winners(winners, @pending)
      and every sure in winners { (old @pending).has(sure.span) and @chosen_to <= sure.start }

    invariant @has_given(old self, old chosen, chosen) and can_start(starts, chosen)
    invariant every span in @pending { (old @pending).has(span) }
    invariant if winners.is_empty() {
      @given.has(leader) and @chosen_to == leader.end
    } else {
      winners[0].span == leader
    }

    decreases 2 * @pending.size + winners.size

    if best_up_to(@pending, winner.start, starts) is some(next) {
      spec before = @pending
      inner = win(next, edit @pending, starts)
      proof one_more_winner(@seen, @given, before, @pending, winners, inner)
      winners.push(inner)
    } else {
      chosen.push(winner.span)
      @given = proof_only(@given + [winner.span])
      @chosen_to = winner.span.end
      _ = winners.pop()
    }
  }

  @leader = best_up_to(@pending, Size.largest(), starts)
  proof if @leader is some(next) { reach_grows(@longest_pattern, next.errors, next.errors) }
}

// A hit that's sure to be chosen, and its start.
data Winner { span: Span, start: Size }

// Takes a hit out of the pending ones, and drops those that overlap it.
fn win(span: Span, edit pending: List<Span>, starts: any SpanStarts) -> Winner {
  proved require pending.has(span) and are_by_end(pending) and can_start(starts, pending)
  claim never panics except [hit_is_too_large, "deep values"]
  claim terminates
  claim result.span == span and result.start == span.start
  claim are_left(pending, old pending, span) and are_by_end(pending)
  claim pending.size < (old pending).size

  start = starts.start_of(span)
  spec before = pending
  var count: Size = 0
  for at in 0..pending.size {
    invariant count <= at and pending.size == before.size and pending[at..] == before[at..]
    invariant pending[..count] == before[..at].filter(other => not other.overlaps(span))

    other = pending[at]
    if other.end > start and starts_before(other, span.end, starts) { continue }
    pending[count] = other
    count += 1
  }

  pending.truncate(count)
  Winner { span, start }
}

// The best of the hits that end no later than a position.
fn best_up_to(spans: [Span], position: Size, starts: any SpanStarts) -> Span? {
  proved require are_by_end(spans) and can_start(starts, spans)
  claim never panics except [hit_is_too_large, "deep values"]
  claim terminates
  claim is_best_up_to(result, spans, position)

  var best: Span? = none
  for span in spans {
    if span.end > position { break }
    best = better_of(best, span, starts)
  }

  best
}

fn better_of(best: Span?, span: Span, starts: any SpanStarts) -> Span {
  proved require can_start(starts, [span]) and (best is not some(held) or can_start(starts, [held]))

  if best is some(other) and not is_better(span, other, starts) { other } else { span }
}

fn is_better(span: Span, other: Span, starts: any SpanStarts) -> Bool {
  proved require can_start(starts, [span, other])
  claim never panics except [hit_is_too_large, "deep values"]
  claim terminates
  claim result == span.beats(other)

  if span.errors != other.errors { return span.errors < other.errors }
  if earliest_start(span) > latest_start(other) { return false }
  (start, other_start) = (starts.start_of(span), starts.start_of(other))
  (start, -span.size, span.end, span.place) < (other_start, -other.size, other.end, other.place)
}

fn starts_before(span: Span, position: Size, starts: any SpanStarts) -> Bool {
  proved require starts.knows(span) and is_sound(span)
  claim never panics except [hit_is_too_large, "deep values"]
  claim terminates
  claim result == (span.start < position)

  if latest_start(span) < position { return true }
  earliest_start(span) < position and starts.start_of(span) < position
}

// A hit's length is within its errors of its pattern's, which usually saves asking for its start.
fn earliest_start(span: Span) -> Int { span.end - span.size - span.errors }
fn latest_start(span: Span) -> Int { span.end - span.size + span.errors }
