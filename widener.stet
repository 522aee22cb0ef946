part of approx

// Widens tidied hits over their misread first and last symbols. A hit only takes in symbols that no
// other has, so they still never overlap. If two want the same one, the earlier gets it.
type Widener<T: Key + Copy + Owned> {
  // No hit of any pattern is longer than this, even once it's widened.
  longest_hit: Size,
  // The last hit that was chosen, while a later one might start where it would widen.
  held: ListHit<T>? = none,
  // Where the last widened hit ends.
  given_to: Size = 0,
  entries: ProofOnly<List<Entry<T>>>,
  // All the hits that it has taken from this stream, and all that it has returned.
  chosen: ProofOnly<List<Span>> = proof_only([]),
  given: ProofOnly<List<Span>> = proof_only([]),
  // No hit that's still to be chosen ends before this position.
  next_end: ProofOnly<Int> = proof_only(1),
}
  claim fit_within(@entries, @longest_hit) and @is_in_step()

fn Widener.new(
  overlaps: Overlaps,
  longest_hit: Size,
  entries: ProofOnly<List<Entry<T>>>,
) -> Widener<T>? {
  proved require fit_within(entries, longest_hit)
  claim never panics
  claim (result is not none) == (overlaps is :tidy_and_widen)
  claim if result is some(widener) {
    widener.is_new() and widener.longest_hit == longest_hit and identical(widener.entries, entries)
  }

  if overlaps is :tidy_and_widen { Widener<T> { longest_hit, entries } } else { none }
}

// Takes the hits that tidying has just chosen, and returns those that can be widened by now. No hit
// that's still to be chosen ends before `next_end`.
fn Widener.push(
  edit self,
  take chosen: List<ListHit<T>>,
  next_end: Size,
  window: Window<T>,
  chunk: [T],
) -> List<ListHit<T>> {
  spec stream = window.stream() + chunk
  proved require @can_take(chosen, next_end, stream) and @has_symbols(window)
  claim never panics except ["deep values"]
  claim terminates
  claim @is_like(old self) and @follows(stream) and @has_symbols(window) and @next_end >= next_end
  claim @chosen == old @chosen + spans_of(old chosen, @entries)
  claim @has_given(old self, result, stream)

  var hits = @add(chosen, window, chunk, proof_only(next_end))
  if @held is some(ListHit { hit, .. }) {
    wanted = if hit.edits.last() is some(:delete(_)) { hit.errors } else { 0 }
    if wanted == 0 or hit.end + wanted <= next_end - @longest_hit {
      proof last_is_clear(self, hit.end + wanted, window, chunk)
      @release(hit.end + wanted, window, chunk, edit hits)
    }
  }

  hits
}

// Takes the last hits of a stream, returns all that are left, and gets ready for a new one.
fn Widener.finish(edit self, take chosen: List<ListHit<T>>, window: Window<T>) -> List<ListHit<T>> {
  spec stream = window.stream()
  proved require @can_take(chosen, stream.size + 1, stream) and @has_symbols(window)
  claim never panics except ["deep values"]
  claim terminates
  claim @is_like(old self) and @is_new()
  claim every found in result { found.is_true_of(@entries, stream) }
  claim list_search.are_all_widened(
    old @given + spans_of(result, @entries),
    old @chosen + spans_of(old chosen, @entries),
  )

  var hits = @add(chosen, window, [], proof_only(window.end() + 1))
  proof last_is_clear(self, window.end(), window, [])
  @release(window.end(), window, [], edit hits)
  self = Widener<T> { longest_hit: @longest_hit, entries: @entries }
  hits
}

// The window has to keep the symbols from this position on.
fn Widener.earliest_needed(self, next_end: Size) -> Int {
  (@held?.hit.end else next_end) - @longest_hit
}

// Each hit says how far the one before it may go, so this returns all but the last.
fn Widener.add(
  edit self,
  take chosen: List<ListHit<T>>,
  window: Window<T>,
  chunk: [T],
  next_end: ProofOnly<Int>,
) -> List<ListHit<T>> {
  spec stream = window.stream() + chunk
  spec spans = spans_of(old chosen, old @entries)
  proved require @can_take(chosen, next_end, stream) and @has_symbols(window)
  claim never panics except ["deep values"]
  claim terminates
  claim @is_like(old self) and @has_taken(stream) and @has_symbols(window)
  claim @chosen == old @chosen + spans and @next_end == max(old @next_end, next_end)
  claim @has_given(old self, result, stream)
  claim if @held is some(found) { old @next_end < found.hit.end + 2 * @longest_hit }

  proof next_is_clear(self, chosen, next_end, stream)
  var hits = List<ListHit<T>>()
  for done, found in take chosen {
    invariant @is_like(old self) and @chosen == old @chosen + spans[..done]
    invariant @has_given(old self, hits, stream) and @next_end == old @next_end
    invariant if done == 0 { identical(self, old self) } else { @held == (old chosen)[done - 1] }

    @release(found.hit.start, window, chunk, edit hits)
    @chosen = proof_only(@chosen + spans_of([found], @entries))
    @held = found
  }

  @next_end = proof_only(max(@next_end, next_end))
  hits
}

// Gives the hit that's held, if there is one, widened no further than position `to`.
fn Widener.release(
  edit self,
  to: Size,
  window: Window<T>,
  chunk: [T],
  edit hits: List<ListHit<T>>,
) {
  spec stream = window.stream() + chunk
  proved require @can_release(to, window, chunk)
  proved require every found in hits { found.is_true_of(@entries, stream) }
  claim never panics except ["deep values"]
  claim terminates
  claim @is_like(old self) and @chosen == old @chosen and @next_end == old @next_end
  claim @held is none
    and if old @held is none { @given_to == old @given_to } else { @given_to <= to }
  claim every found in hits { found.is_true_of(@entries, stream) }
  claim (old @given).size <= @given.size and (old @given).is_prefix_of(@given)
  claim spans_of(hits, @entries) == spans_of(old hits, @entries) + @given[(old @given).size..]

  proof if @held is some(held) { held_has_room(self, held, to, window, chunk) }
  var found = @held.take() else return
  found.hit.widen_start(@given_to, window, chunk, @entries, proof_only(found.place))
  found.hit.widen_end(to, window, chunk, @entries, proof_only(found.place))
  @given_to = found.hit.end
  @given = proof_only(@given + spans_of([found], @entries))
  hits.push(found)
}

// Turns the deletions that the edits begin with into substitutions, from the last of them back.
fn Hit.widen_start<T: Key + Copy + Owned>(
  edit self,
  from: Size,
  window: Window<T>,
  chunk: [T],
  entries: ProofOnly<List<Entry<T>>>,
  place: ProofOnly<Size>,
) {
  spec entry = entries[place]
  spec stream = window.stream() + chunk
  proved require place < entries.size
  proved require stream.size <= longest_stream and @is_true_of(entry.pattern, stream)
  proved require from <= @start
    and window.start <= max(@end - entry.pattern.symbols.size - @errors, 0)
  proved require @errors <= entry.pattern.search(stream, entry.max_errors).errors_at(@end)
  claim never panics except ["deep values"]
  claim terminates
  claim @is_true_of(entry.pattern, stream) and @errors == old @errors and @end == old @end
  claim from <= @start <= old @start and (@errors > 0 or @start == old @start)

  var at = @edits.find_where(step => step is not :delete(_)) else @edits.size
  while @start > from and at > 0 and @edits[at - 1] is :delete(wanted) {
    invariant @is_true_of(entry.pattern, stream) and @errors == old @errors and @end == old @end
    invariant from <= @start <= old @start and (@errors > 0 or @start == old @start)
    invariant 0 <= at <= @edits.size and every step in @edits[..at] { step is :delete(_) }
    decreases at

    at -= 1
    spec before = @edits
    proof deletions_find_nothing(before, at)
    @start -= 1
    @edits[at] = :substitute(copy wanted, window.symbol_at(chunk, @start))
    proof symbol_is_misread(entry, stream, before, at, self)
  }
}

// The same for those that they end with, from the first of them on.
fn Hit.widen_end<T: Key + Copy + Owned>(
  edit self,
  to: Size,
  window: Window<T>,
  chunk: [T],
  entries: ProofOnly<List<Entry<T>>>,
  place: ProofOnly<Size>,
) {
  spec entry = entries[place]
  spec stream = window.stream() + chunk
  proved require place < entries.size
  proved require window.start <= @end <= to <= stream.size <= longest_stream
  proved require @is_true_of(entry.pattern, stream) and every end in @end..=to {
    @errors <= entry.pattern.search(stream, entry.max_errors).errors_at(end)
  }

  claim never panics except ["deep values"]
  claim terminates
  claim @is_true_of(entry.pattern, stream) and @errors == old @errors and @start == old @start
  claim old @end <= @end <= to and (@errors > 0 or @end == old @end)

  var at = (@edits.find_last_where(step => step is not :delete(_)) else -1) + 1
  while @end < to and at < @edits.size and @edits[at] is :delete(wanted) {
    invariant @is_true_of(entry.pattern, stream) and @errors == old @errors and @start == old @start
    invariant old @end <= @end <= to and (@errors > 0 or @end == old @end)
    invariant 0 <= at <= @edits.size and every step in @edits[at..] { step is :delete(_) }
    decreases to - @end

    spec before = @edits
    proof deletions_find_nothing(before, at)
    @edits[at] = :substitute(copy wanted, window.symbol_at(chunk, @end))
    @end += 1
    proof symbol_is_misread(entry, stream, before, at, self)
    at += 1
  }
}

// A Finder's way in is by this and `finish_alone`, which treat its pattern as a list of one. This
// takes the endings that its tidier has just chosen, and widens their hits as `push` does.
fn Widener.push_alone(
  edit self,
  endings: [Ending],
  next_end: Size,
  sweep: Sweep<T>,
  piece: [T],
) -> List<Hit<T>> {
  spec stream = sweep.window.stream() + piece
  proved require @is_for(sweep) and @follows(sweep.window.stream()) and @has_symbols(sweep.window)
  proved require sweep.is_scanned()
    and sweep.window.is_part_of(sweep.search(), piece, sweep.pattern)
  proved require every ending in endings { Recent(sweep, sweep.window, piece).has_hit(ending) }
  proved require tidy.is_tidy_before(sweep.search(), endings_in(@chosen) + endings, next_end)
  claim never panics except [hit_is_too_large, "deep values"]
  claim terminates
  claim @is_like(old self)
    and @follows(stream)
    and @has_symbols(sweep.window)
    and @next_end >= next_end
  claim endings_in(@chosen) == endings_in(old @chosen) + endings
  claim @given == old @given + spans_alone(result, sweep.pattern)
  claim every hit in result { hit.is_true_of(sweep.pattern, stream) }

  window = sweep.window
  var hits = List<Hit<T>>()
  Recent(sweep, window, piece).add_hits(endings, edit hits)
  chosen = listed(hits)
  proof still_follows(self, window.stream(), piece)
  proof can_take_alone(self, sweep, stream, hits, chosen, next_end)
  unlisted(@push(chosen, next_end, window, piece))
}

// Takes the last hits of a Finder's stream.
fn Widener.finish_alone(edit self, hits: [Hit<T>], sweep: Sweep<T>) -> List<Hit<T>> {
  spec stream = sweep.window.stream()
  proved require @is_for(sweep) and @follows(stream) and @has_symbols(sweep.window)
  proved require sweep.is_scanned() and sweep.window.is_part_of(sweep.search(), [], sweep.pattern)
  proved require Recent(sweep, sweep.window, []).are_hits(hits)
  proved require tidy.is_tidy(sweep.search(), endings_in(@chosen) + endings_of(hits))
  claim never panics except ["deep values"]
  claim terminates
  claim @is_like(old self) and @is_new()
  claim every hit in result { hit.is_true_of(sweep.pattern, stream) }
  claim is_wide_answer(sweep.search(), old @given + spans_alone(result, sweep.pattern))

  chosen = listed(hits)
  proof can_take_alone(self, sweep, stream, hits, chosen, stream.size + 1)
  spec kept = Kept { spans: @chosen + spans_of(chosen, @entries) }
  wide = unlisted(@finish(chosen, sweep.window))
  proof answer_is_wide(sweep.search(), old @given + spans_alone(wide, sweep.pattern), kept)
  wide
}

fn listed<T: Copy + Owned>(hits: [Hit<T>]) -> List<ListHit<T>> {
  hits.map(hit => ListHit { place: 0, hit })
}

fn unlisted<T: Copy + Owned>(hits: [ListHit<T>]) -> List<Hit<T>> { hits.map(found => found.hit) }
