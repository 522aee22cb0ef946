// Why choosing from a list's latest hits gives the same as tidying all of them.

part of list_tidy

// Whether this is the best of the pending hits that lie between the last chosen one and a position.
spec fn ListTidier.is_best_up_to(self, best: Span?, position: Int) -> Bool {
  is_best_between(best, @pending, @chosen_to, position)
}

// Each hit that's been seen has been settled by one that's been given or soon will be, or else it's
// pending and clear of them all.
spec fn is_accounted(
  seen: [Span],
  given: [Span],
  pending: [Span],
  chosen_to: Int,
  winners: [Span],
) -> Bool {
  opaque

  every span in seen {
    is_settled(given, span)
      or (any winner in winners { winner.settles(span) })
      or (pending.has(span)
        and chosen_to <= span.start
        and every winner in winners { not span.overlaps(winner) })
  }
}

// Each winner lies to the left of those before it, and after the last chosen hit.
spec fn are_winners(winners: [Span], chosen_to: Int) -> Bool {
  every index, winner in winners {
    chosen_to <= winner.start < winner.end
      and every outer in 0..index { winner.end <= winners[outer].start }
  }
}

// The given hits lie before `chosen_to`, and the pending ones end after it.
spec fn ListTidier.is_divided(self) -> Bool {
  are_apart(@given)
    and (every span in @given { @seen.has(span) and span.end <= @chosen_to })
    and (every span in @seen { is_sound(span) })
    and are_in_order(@pending)
    and every span in @pending { @seen.has(span) and @chosen_to < span.end }
}

// The furthest that a pending hit can end before the start of a leader with this many errors. A
// leader only starts later than the one that it displaced if it has fewer errors, and then by less
// than four times the longest pattern.
spec fn reach(longest_pattern: Int, errors: Int) -> Int {
  opaque

  (longest_pattern - errors + 1) * 4 * longest_pattern
}

proof fn reach_grows(longest: Int, errors: Int, fewer: Int) {
  require 0 <= fewer <= errors <= longest
  claim 4 * longest <= reach(longest, errors) <= reach(longest, fewer) <= reach(longest, 0)
  claim if fewer < errors {
    reach(longest, errors) + 4 * longest <= reach(longest, fewer)
  }
}

// No hit that's held back ends further than this before the end of the stream.
internal spec fn ListTidier.furthest_back(self) -> Int {
  reach(@longest_pattern, 0) + 4 * @longest_pattern
}

// The pending hits are all near the best of them.
spec fn ListTidier.are_near_best(self) -> Bool {
  @best is not some(best) or every span in @pending {
    span.end < best.end + 2 * @longest_pattern
      and best.start - span.end <= reach(@longest_pattern, best.errors)
  }
}

// What `best` is once a new hit is held too.
spec fn ListTidier.best_with(self, span: Span) -> Span? {
  if span.start < @chosen_to { return @best }
  if @best is some(best) and not span.beats(best) { best } else { span }
}

// If the pending hits have all lost, a review drops them by the time that the first would be due.
spec fn ListTidier.is_lead_right(self) -> Bool {
  match @lead {
    :nobody => @pending.size == 0
    :known(leader) => @best == leader
    :unknown(due_at) => match @best {
      some(best) => best.errors > 0 and due_at <= best.end + @longest_pattern + best.errors
      none => every span in @pending { due_at <= span.end + @longest_pattern + span.errors }
    }
  }
}

internal proof fn oldest_is_recent(tidier: ListTidier, position: Int) {
  require tidier.is_at(position)
  claim tidier.furthest_back() >= 0
  claim every span in tidier.pending { position - span.end <= tidier.furthest_back() }
}

// The tidier has taken its hits, of which none ends after a position.
internal spec fn ListTidier.has_taken(self, position: Int) -> Bool {
  @is_divided()
    and is_accounted(@seen, @given, @pending, @chosen_to, [])
    and (every span in @seen { span.size <= @longest_pattern and span.end <= position })
    and @is_best_up_to(@best, Size.largest())
    and @is_lead_right()
    and @are_near_best()
}

// The tidier may yet be given this hit, if it's given none that ends before `next_end`.
internal spec fn ListTidier.may_get(self, span: Span, next_end: Int) -> Bool {
  is_sound(span)
    and span.size <= @longest_pattern
    and span.end >= next_end
    and (span.errors > 0 or span.start >= @copies_from)
}

// This one would beat any such hit that overlaps it.
spec fn ListTidier.is_safe(self, span: Span, next_end: Int) -> Bool {
  (span.errors == 0 and span.start < @copies_from)
    or span.end + @longest_pattern + span.errors <= next_end
}

// No hit that's still to come could undo the last choice.
spec fn ListTidier.is_final(self, next_end: Int) -> Bool {
  @chosen_to == 0 or any span in @given { span.end == @chosen_to and @is_safe(span, next_end) }
}

// It has given all that it can, when the next hit is to end at `next_end` or later.
spec fn ListTidier.awaits(self, next_end: Int) -> Bool {
  @has_taken(next_end)
    and @is_final(next_end)
    and (@lead is not :unknown(due_at) or next_end < due_at)
    and (@lead is not :known(leader) or not @is_safe(leader, next_end))
}

internal spec fn ListTidier.is_at(self, position: Int) -> Bool {
  @awaits(position + 1) and every span in @pending { span.end <= position }
}

// What it has given since it was an earlier tidier has been added to a list.
spec fn ListTidier.has_given(self, earlier: ListTidier, before: [Span], chosen: [Span]) -> Bool {
  before.is_prefix_of(chosen) and @given == earlier.given + chosen[before.size..]
}

// It has been told nothing new since then.
spec fn ListTidier.knows_the_same(self, earlier: ListTidier) -> Bool {
  @longest_pattern == earlier.longest_pattern
    and @copies_from == earlier.copies_from
    and @seen == earlier.seen
}

// The hits that start before the last chosen one ends are settled already.
proof fn lost_are_dropped(tidier: ListTidier, left: [Span], winners: [Span]) {
  require is_accounted(tidier.seen, tidier.given, tidier.pending, tidier.chosen_to, winners)
  require are_left_of(left, tidier.pending, tidier.chosen_to)

  claim is_accounted(tidier.seen, tidier.given, left, tidier.chosen_to, winners)
}

// A hit that overlaps the new winner and no other is on the same side of the last one, so it's no
// better.
proof fn one_more_winner(tidier: ListTidier, winners: [Span], next: Span) {
  require tidier.is_divided(), are_winners(winners, tidier.chosen_to)
  require is_accounted(tidier.seen, tidier.given, tidier.pending, tidier.chosen_to, winners)
  require tidier.is_best_up_to(next, winners.last()?.start else Size.largest())

  claim is_accounted(tidier.seen, tidier.given, tidier.pending, tidier.chosen_to, winners + [next])
  claim are_winners(winners + [next], tidier.chosen_to)
}

// The tidier has taken all of the searches' hits, and no copy that it has ruled out is under way.
internal spec fn ListTidier.follows(self, searches: [Search], position: Int) -> Bool {
  @is_at(position)
    and are_hits_after(searches, 0, @seen)
    and @copies_from <= position
    and not has_copy_before(searches, @copies_from)
    and every search in searches { search.masks.size <= @longest_pattern }
}

// If it holds a flawless hit, then `copies_from` is as late as it can be.
internal spec fn ListTidier.has_asked(self, searches: [Search], position: Int) -> Bool {
  not @holds_flawless() or @copies_from == position or has_copy_before(searches, @copies_from + 1)
}

internal proof fn gives_promptly(tidier: ListTidier, searches: [Search], position: Int) {
  require tidier.follows(searches, position), tidier.has_asked(searches, position)
  claim are_apart(tidier.given) and every span in tidier.given { span.is_hit_of(searches) }
  claim is_prompt(searches, tidier.given)

  // No pending flawless hit starts before the leader, so the copy that it waits in holds them all.
  prove every span in tidier.pending {
    if span.errors == 0 and tidier.chosen_to <= span.start {
      has_copy_before(searches, span.start + 1)
    }
  }
}

// What the tidier needs to know of the hits between two positions, before it takes them.
internal spec fn ListTidier.can_take(
  self,
  searches: [Search],
  spans: [Span],
  from: Int,
  position: Int,
) -> Bool {
  @is_at(from)
    and @copies_from <= from <= position
    and are_in_order(spans)
    and (every span in spans { @may_get(span, from + 1) and span.end <= position })
    and are_hits_after(searches, 0, @seen + spans)
    and not has_copy_before(searches, @copies_from)
    and every search in searches {
      search.masks.size <= @longest_pattern and search.stream.size == position
    }
}

internal proof fn may_get_next(
  tidier: ListTidier,
  searches: [Search],
  longer: [Search],
  position: Int,
  end: Int,
  spans: [Span],
) {
  require tidier.follows(searches, position), all_extend(longer, searches, position)
  require are_hits_after(longer, position, spans), are_in_order(spans)
  require position <= end, every search in longer { search.stream.size == end }

  claim tidier.can_take(longer, spans, position, end)
  claim every span in tidier.pending { span.is_hit_of(longer) and is_sound(span) }

  hits_are_sound(longer)
  spans_stay(searches, longer, position)
  copies_stay_ruled_out(searches, longer, position, tidier.copies_from)
}

// Tidying has decided each hit that ends before the oldest pending one.
internal proof fn is_settled_before_oldest(tidier: ListTidier, searches: [Search], position: Int) {
  spec next_end = tidier.oldest()?.end else position + 1

  require tidier.follows(searches, position), position >= 0
  require every search in searches { search.stream.size == position }

  claim 1 <= next_end <= position + 1 and is_tidy_before(searches, tidier.given, next_end)
}
