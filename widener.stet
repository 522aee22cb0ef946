part of approx

// Widens tidied hits over their misread first and last symbols. A hit only takes in symbols that no
// other has, so they still never overlap. If two want the same one, the earlier gets it.
type Widener<T: Key + Copy + Owned> {
  // No hit of any pattern is longer than this, even once it's widened.
  longest_hit: Size,
  // The last hit that was chosen, while a later one might start where it would widen.
  held: ListHit<T>? = none,
  // Where the last widened hit ends.
  given_to: Size = 0,
}

fn Widener.new(overlaps: Overlaps, longest_hit: Size) -> Widener<T>? {
  if overlaps is :tidy_and_widen { Widener<T> { longest_hit } } else { none }
}

// Takes the hits that tidying has just chosen, and returns those that can be widened by now. No hit
// that's still to be chosen ends before `next_end`.
fn Widener.push(
  edit self,
  take chosen: List<ListHit<T>>,
  next_end: Size,
  window: Window<T>,
  chunk: [T],
) -> List<ListHit<T>> {
  var hits = @add(chosen, window, chunk)
  if @held is some(ListHit { hit, .. }) {
    wanted_to = hit.end + hit.errors
    if hit.edits.last() is not some(:delete(_)) {
      @release(hit.end, window, chunk, edit hits)
    } else if wanted_to <= next_end - @longest_hit {
      @release(wanted_to, window, chunk, edit hits)
    }
  }

  hits
}

// Takes the last hits of a stream, returns all that are left, and gets ready for a new one.
fn Widener.finish(edit self, take chosen: List<ListHit<T>>, window: Window<T>) -> List<ListHit<T>> {
  var hits = @add(chosen, window, [])
  @release(window.end(), window, [], edit hits)
  @given_to = 0
  hits
}

// The window has to keep the symbols from this position on.
fn Widener.earliest_needed(self, next_end: Size) -> Int {
  (@held?.hit.end else next_end) - @longest_hit
}

// Each hit says how far the one before it may go, so this returns all but the last.
fn Widener.add(
  edit self,
  take chosen: List<ListHit<T>>,
  window: Window<T>,
  chunk: [T],
) -> List<ListHit<T>> {
  var hits = List<ListHit<T>>()
  for found in take chosen {
    @release(found.hit.start, window, chunk, edit hits)
    @held = found
  }

  hits
}

// Gives the hit that's held, if there is one, widened no further than position `to`.
fn Widener.release(
  edit self,
  to: Size,
  window: Window<T>,
  chunk: [T],
  edit hits: List<ListHit<T>>,
) {
  var found = @held.take() else return
  found.hit.widen_start(@given_to, window, chunk)
  found.hit.widen_end(to, window, chunk)
  @given_to = found.hit.end
  hits.push(found)
}

// Turns the deletions that the edits begin with into substitutions, from the last of them back.
fn Hit.widen_start<T: Key + Copy + Owned>(edit self, from: Size, window: Window<T>, chunk: [T]) {
  var at = @edits.find_where(step => step is not :delete(_)) else @edits.size
  while @start > from and at > 0 and @edits[at - 1] is :delete(wanted) {
    at -= 1
    @start -= 1
    @edits[at] = :substitute(copy wanted, window.symbol_at(chunk, @start))
  }
}

// The same for those that they end with, from the first of them on.
fn Hit.widen_end<T: Key + Copy + Owned>(edit self, to: Size, window: Window<T>, chunk: [T]) {
  var at = (@edits.find_last_where(step => step is not :delete(_)) else -1) + 1
  while @end < to and at < @edits.size and @edits[at] is :delete(wanted) {
    @edits[at] = :substitute(copy wanted, window.symbol_at(chunk, @end))
    at += 1
    @end += 1
  }
}

// A Widener takes a Finder's hits as those of a list of one.
fn listed<T: Copy + Owned>(hits: [Hit<T>]) -> List<ListHit<T>> {
  hits.map(hit => ListHit { place: 0, hit })
}

fn unlisted<T: Copy + Owned>(hits: [ListHit<T>]) -> List<Hit<T>> { hits.map(found => found.hit) }
