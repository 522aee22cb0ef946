part of approx

// One pattern of a list, and its allowance.
pub data Entry<T: Key + Copy + Owned> { pattern: Pattern<T>, max_errors: Size }

// The hit that the pattern at `place` in the list has for an ending. The first place is 0.
pub data ListHit<T> { place: Size, hit: Hit<T> }

// Finds the hits of a list of patterns in a stream that comes in chunks. Their hits are tidied
// together. The best has the fewest errors, then starts first, then has the longer pattern, then
// ends first, and then is earlier in the list.
pub type ListFinder<T: Key + Copy + Owned> {
  // There's one for each place in the list.
  scanners: List<Scanner<T>>,
  // No hit of any pattern is longer than this.
  longest_hit: Size,
  // The latest symbols, from which every pattern's hits are worked out.
  window: Window<T> = Window {},
  // This is none if all hits are kept.
  tidier: ListTidier?,
  // Each long pattern's unfinished copies, as of the last time that a flawless hit was held.
  copies: Map<Size, Copies> = Map(),
  // This is none unless hits are widened.
  widener: Widener<T>?,
  entries: ProofOnly<List<Entry<T>>>,
  // All the hits that `push` has returned for this stream.
  given: ProofOnly<List<Span>> = proof_only([]),
}
  claim are_scanning(@scanners, @entries, @stream())
  claim every scanner in @scanners { scanner.sweep.longest_hit <= @longest_hit }
  claim @longest_hit == 0
    or any entry in @entries { @longest_hit <= 2 * entry.pattern.symbols.size }
  claim @window.start <= max(@stream().size - @longest_hit, 0)
  claim @is_up_to_date() and @widener_keeps_up() and are_followed(@copies, @searches())
  // However long the stream is, it keeps no more of it than this.
  claim @window.symbols.size
    <= 2 * (list_piece_size + @longest_hit + @furthest_back() + @wait_to_widen())

// Each pattern needs scratch space for a piece, so a list's pieces are smaller than a Finder's.
const list_piece_size = 4_096

pub fn ListFinder.new(take entries: List<Entry<T>>, overlaps: Overlaps = :tidy) -> ListFinder<T> {
  claim never panics
  claim terminates
  claim result.is_for(old entries, overlaps) and result.stream().size == 0 == result.given.size

  spec list = entries
  var scanners = List<Scanner<T>>(), longest_pattern: Size = 0, longest_hit: Size = 0
  for place, entry in take entries {
    invariant are_scanning(scanners, list[..place], []) and longest_pattern <= longest_hit
    invariant longest_hit == 0
      or any listed in list { longest_hit <= 2 * listed.pattern.symbols.size }
    invariant every earlier in scanners {
      earlier.sweep.pattern.symbols.size <= longest_pattern
        and earlier.sweep.longest_hit <= longest_hit
    }

    scanner = Scanner(entry.pattern, entry.max_errors)
    longest_pattern = max(longest_pattern, scanner.sweep.pattern.symbols.size)
    longest_hit = max(longest_hit, scanner.sweep.longest_hit)
    scanners.push(scanner)
  }

  tidier = match overlaps {
    :tidy | :tidy_and_widen => some(ListTidier(longest_pattern, longest_hit))
    :keep_all => none
  }

  proof searches_are_scanned(scanners, list, [])
  widener = Widener<T>.new(overlaps, longest_hit, proof_only(list))
  proof if widener is some(new) { new_widener_follows(new) }
  ListFinder { scanners, longest_hit, tidier, widener, entries: proof_only(list) }
}

// Searches the next chunk of the stream, and returns hits in order. Tidying holds a hit back while
// a later one could beat it, so call `finish` after the last chunk. A flawless hit only waits while
// it lies inside an exact but unfinished copy of a longer pattern.
pub fn ListFinder.push(edit self, chunk: [T]) -> List<ListHit<T>> {
  claim never panics except [stream_is_too_long, hit_is_too_large, "deep values"]
  claim before stream_is_too_long() { (old self).stream().size + chunk.size > 15 << 52 }
  claim terminates
  claim @stream() == (old self).stream() + chunk and @is_for(old @entries, (old self).overlaps())
  claim every found in result { found.is_true_of(@entries, @stream()) }
  claim @given == old @given + spans_of(result, @entries)
  claim every span in @chosen() { span.is_hit_of(@searches()) }

  // Tidied hits are in order and never overlap, even if the stream is never finished. Otherwise the
  // caller now has every hit so far.
  claim match @overlaps() {
    :tidy => list_search.are_apart(@given) and list_search.is_prompt(@searches(), @given)
    :tidy_and_widen => list_search.are_apart(@chosen())
      and list_search.is_prompt(@searches(), @chosen())
      and list_search.are_promptly_widened(@given, @chosen())
    :keep_all => is_list_answer(@searches(), :keep_all, @given)
  }

  @window.check_room_for(chunk)
  var hits = List<ListHit<T>>(), from: Size = 0
  while from < chunk.size {
    invariant @stream() == (old self).stream() + chunk[..from]
    invariant @is_for(old @entries, (old self).overlaps())
    invariant every found in hits { found.is_true_of(@entries, @stream()) }
    invariant @given == old @given + spans_of(hits, @entries)

    piece = chunk[from..].first_items(list_piece_size)
    spec (earlier, stream) = (hits, @stream())
    found = @push_piece(piece)
    proof stay_true(earlier, @entries, stream, @stream())
    hits.append(found)
    from += piece.size
  }

  proof if @tidier is some(tidier) {
    list_tidy.gives_promptly(tidier, @searches(), @stream().size)
  }

  hits
}

fn ListFinder.push_piece(edit self, piece: [T]) -> List<ListHit<T>> {
  proved require @stream().size + piece.size <= longest_stream and piece.size <= list_piece_size
  claim never panics except [stream_is_too_long, hit_is_too_large, "deep values"]
  claim terminates
  claim @stream() == (old self).stream() + piece and @is_for(old @entries, (old self).overlaps())
  claim every found in result { found.is_true_of(@entries, @stream()) }
  claim @given == old @given + spans_of(result, @entries)

  spec (earlier, before) = (@searches(), @window)
  start = @window.end()
  proof if @tidier is some(held) { list_tidy.oldest_is_recent(held, start) }
  oldest_end = @tidier?.oldest()?.end else start
  var needed = oldest_end - @longest_hit
  if @widener is some(widener) { needed = min(needed, widener.earliest_needed(oldest_end)) }
  @window.advance(piece, needed)
  var spans = scan_each(edit @scanners, piece, @entries, proof_only(before))
  recent = ListRecent { window: @window, scanners: @scanners, entries: @entries }
  proof searches_grow(@entries, before.stream(), piece)
  proof are_in_window(recent, @longest_hit)
  proof starts_keep_order(recent)
  if edit @tidier is some(tidier) {
    proof list_tidy.may_get_next(
      tidier,
      earlier,
      recent.searches(),
      start,
      start + piece.size,
      spans,
    )
    spans = recent.tidy(spans, edit tidier, edit @copies, proof_only(start))
  } else {
    proof list_search.join_hits(earlier, recent.searches(), start, @given, spans)
  }

  var hits = recent.hits(spans)
  if edit @widener is some(widener) {
    proof still_follows(widener, before.stream(), piece)
    proof if @tidier is some(tidier) {
      list_tidy.is_settled_before_oldest(tidier, recent.searches(), start + piece.size)
    }

    hits = widener.push(hits, @tidier?.oldest()?.end else @window.end() + 1, @window, [])
  }

  @given = proof_only(@given + spans_of(hits, @entries))
  hits
}

// Ends the stream, and returns the hits that were held back. The ListFinder is then ready for a new
// stream, whose positions count from 0.
pub fn ListFinder.finish(edit self) -> List<ListHit<T>> {
  spec overlaps = (old self).overlaps()
  claim never panics except [hit_is_too_large, "deep values"]
  claim terminates
  claim every found in result { found.is_true_of(@entries, (old self).stream()) }

  // With those that were returned before, these are all the hits that the stream should give.
  claim is_list_answer((old self).searches(), overlaps, old @given + spans_of(result, @entries))

  // This is all that `new` claims, so whatever is proved of a first stream holds for the next.
  claim @is_for(old @entries, overlaps) and @stream().size == 0 == @given.size

  var hits = List<ListHit<T>>()
  if edit @tidier is some(tidier) {
    recent = ListRecent { window: @window, scanners: @scanners, entries: @entries }
    proof starts_keep_order(recent)
    hits = recent.hits(tidier.finish(recent))
  }

  if edit @widener is some(widener) {
    spec kept = Kept { spans: widener.chosen + spans_of(hits, @entries) }
    prove list_search.is_tidy((old self).searches(), kept.spans)
    hits = widener.finish(hits, @window)
  }

  reset_each(edit @scanners)
  @window = Window {}
  @copies = Map()
  @given = proof_only([])
  proof searches_are_scanned(@scanners, @entries, [])
  proof if @widener is some(widener) { new_widener_follows(widener) }
  hits
}

// Returns a list's hits in a sequence that's all in memory. This copies the patterns, so to search
// many sequences, keep one ListFinder and finish it after each.
pub fn find_list_in<T: Key + Copy + Owned>(
  entries: [Entry<T>],
  sequence: [T],
  overlaps: Overlaps = :tidy,
) -> List<ListHit<T>> {
  claim never panics except [stream_is_too_long, hit_is_too_large, "deep values"]
  claim terminates
  claim every found in result { found.is_true_of(entries, sequence) }
  claim is_list_answer(searches_for(entries, sequence), overlaps, spans_of(result, entries))

  var finder = ListFinder(entries, overlaps)
  finder.push(sequence) + finder.finish()
}

// All the symbols that have been pushed since the ListFinder was made or last finished.
pub spec fn ListFinder.stream(self) -> [T] { @window.stream() }

// The hit is true of the pattern that it names, and within that pattern's allowance.
pub spec fn ListHit.is_true_of<T: Key + Copy + Owned>(
  self,
  entries: [Entry<T>],
  stream: [T],
) -> Bool {
  entry = entries.get(@place) else return false
  @hit.is_true_of(entry.pattern, stream) and @hit.errors <= entry.max_errors
}

// Whether these are just the hits that a whole search for a list should give.
spec fn is_list_answer(searches: [Search], overlaps: Overlaps, spans: [Span]) -> Bool {
  match overlaps {
    :tidy => list_search.is_tidy(searches, spans)
    :tidy_and_widen => any kept: Kept {
      list_search.is_tidy(searches, kept.spans) and list_search.are_all_widened(spans, kept.spans)
    }
    :keep_all => are_hits_after(searches, 0, spans) and list_search.are_in_order(spans)
  }
}

spec fn searches_for<T: Key + Copy + Owned>(entries: [Entry<T>], stream: [T]) -> [Search] {
  require stream.size <= longest_stream

  entries.map(entry => entry.pattern.search(stream, entry.max_errors))
}

spec fn spans_of<T: Key + Copy + Owned>(hits: [ListHit<T>], entries: [Entry<T>]) -> [Span] {
  hits.map(ListHit { place, hit } => {
    size = entries.get(place)?.pattern.masks.size else 0
    Span { place, size, start: proof_only(hit.start), end: hit.end, errors: hit.errors }
  })
}

// Returns every pattern's hits in the piece that follows a window, by end and then by place.
fn scan_each<T: Key + Copy + Owned>(
  edit scanners: [Scanner<T>],
  piece: [T],
  entries: ProofOnly<List<Entry<T>>>,
  before: ProofOnly<Window<T>>,
) -> List<Span> {
  spec stream = before.stream()
  proved require are_scanning(scanners, entries, stream)
  proved require stream.size + piece.size <= longest_stream
  claim never panics except [stream_is_too_long]
  claim terminates
  claim are_scanning(scanners, entries, stream + piece)
  claim every place, scanner in scanners {
    scanner.sweep.longest_hit == (old scanners)[place].sweep.longest_hit
  }

  claim are_hits_after(searches_for(entries, stream + piece), stream.size, result)
  claim list_search.are_in_order(result)

  spec searches = searches_for(entries, stream + piece)
  var spans = List<Span>()
  for place in 0..scanners.size {
    invariant every at, scanner in scanners {
      scanner.is_scanning(entries[at], if at < place { stream + piece } else { stream })
        and scanner.sweep.longest_hit == (old scanners)[at].sweep.longest_hit
    }

    invariant merge.has_places(searches, stream.size, spans, place)

    endings = scanners[place].push(piece)
    size = scanners[place].sweep.pattern.symbols.size
    prove identical(scanners[place].sweep.search(), searches[place])
    merge.add_place(edit spans, place, size, endings, proof_only(searches), proof_only(stream.size))
  }

  merge.sort(edit spans, proof_only(searches), proof_only(stream.size))
  spans
}

fn reset_each<T: Key + Copy + Owned>(edit scanners: [Scanner<T>]) {
  claim never panics
  claim terminates
  claim every place, scanner in scanners {
    scanner.stream().size == 0 and scanner.sweep.is_like((old scanners)[place].sweep)
  }

  for place in 0..scanners.size {
    invariant every at, scanner in scanners {
      (at >= place or scanner.stream().size == 0)
        and scanner.sweep.is_like((old scanners)[at].sweep)
    }

    scanners[place].reset()
  }
}
