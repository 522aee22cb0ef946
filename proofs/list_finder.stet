// What's true of a ListFinder between two pieces of the stream.

part of approx

spec fn ListFinder.searches(self) -> [Search] { searches_for(@entries, @stream()) }

spec fn ListRecent.searches(self) -> [Search] { searches_for(@entries, @window.stream()) }

spec fn ListFinder.overlaps(self) -> Overlaps {
  if @widener is not none { return :tidy_and_widen }
  if @tidier is none { :keep_all } else { :tidy }
}

spec fn ListFinder.furthest_back(self) -> Int {
  if @tidier is some(tidier) { tidier.furthest_back() } else { 0 }
}

// How much further back it may have to look, for a hit that waits to be widened.
spec fn ListFinder.wait_to_widen(self) -> Int {
  if @widener is none { 0 } else { 2 * @longest_hit }
}

// All the hits that have been chosen in this stream, as they were before any widening.
spec fn ListFinder.chosen(self) -> [Span] {
  if @widener is some(widener) { widener.chosen } else { @given }
}

// Any Widener has taken all of those, and the window has the symbols that it needs.
spec fn ListFinder.widener_keeps_up(self) -> Bool {
  widener = @widener else return true
  @tidier is some(tidier)
    and identical(widener.entries, @entries)
    and widener.longest_hit == @longest_hit
    and widener.given == @given
    and widener.follows(@stream())
    and widener.has_symbols(@window)
    and widener.next_end >= (tidier.oldest()?.end else @stream().size)
}

spec fn ListFinder.is_for(self, entries: [Entry<T>], overlaps: Overlaps) -> Bool {
  identical(@entries, entries) and @overlaps() == overlaps
}

spec fn Scanner.is_scanning(self, entry: Entry<T>, stream: [T]) -> Bool {
  @sweep.is_for(entry.pattern, entry.max_errors) and @stream() == stream
}

spec fn are_scanning<T: Key + Copy + Owned>(
  scanners: [Scanner<T>],
  entries: [Entry<T>],
  stream: [T],
) -> Bool {
  scanners.size == entries.size
    and every place, scanner in scanners { scanner.is_scanning(entries[place], stream) }
}

// It has given all that it should by now, and the window has each hit that's held back.
spec fn ListFinder.is_up_to_date(self) -> Bool {
  match @tidier {
    none => is_list_answer(@searches(), :keep_all, @given)
    some(tidier) => tidier.follows(@searches(), @stream().size)
      and tidier.has_asked(@searches(), @stream().size)
      and tidier.given == @chosen()
      and tidier.longest_pattern <= @longest_hit
      and every span in tidier.pending { @window.start <= span.start }
  }
}

proof fn searches_are_scanned<T: Key + Copy + Owned>(
  scanners: [Scanner<T>],
  entries: [Entry<T>],
  stream: [T],
) {
  require are_scanning(scanners, entries, stream), stream.size <= longest_stream
  claim every place, search in searches_for(entries, stream) {
    identical(search, scanners[place].sweep.search())
      and search.stream.size == stream.size
      and search.masks.size == scanners[place].sweep.pattern.symbols.size
      and search.longest_hit() == scanners[place].sweep.longest_hit
  }
}

proof fn searches_grow<T: Key + Copy + Owned>(entries: [Entry<T>], stream: [T], piece: [T]) {
  spec longer = searches_for(entries, stream + piece)

  require stream.size + piece.size <= longest_stream

  claim list_search.all_extend(longer, searches_for(entries, stream), stream.size)
  claim every search in longer { search.stream.size == stream.size + piece.size }
}

// No hit starts further back than the longest could.
proof fn are_in_window<T: Key + Copy + Owned>(recent: ListRecent<T>, longest_hit: Int) {
  require every scanner in recent.scanners { scanner.sweep.longest_hit <= longest_hit }
  claim every span: Span {
    if span.is_hit_of(recent.searches()) {
      list_search.is_sound(span) and span.end - longest_hit <= span.start
    }
  }

  list_search.hits_are_sound(recent.searches())
}

proof fn starts_keep_order<T: Key + Copy + Owned>(recent: ListRecent<T>) {
  claim list_pending.keeps_order(recent)

  list_search.starts_are_by_end(recent.searches())
}

proof fn window_is_part_of<T: Key + Copy + Owned>(recent: ListRecent<T>, place: Int) {
  spec sweep = recent.scanners[place].sweep

  require 0 <= place < recent.scanners.size

  claim identical(sweep.search(), recent.searches()[place])
  claim recent.window.is_part_of(sweep.search(), [], sweep.pattern)
}

proof fn stay_true<T: Key + Copy + Owned>(
  hits: [ListHit<T>],
  entries: [Entry<T>],
  stream: [T],
  longer: [T],
) {
  require stream.is_prefix_of(longer), every found in hits { found.is_true_of(entries, stream) }
  claim every found in hits { found.is_true_of(entries, longer) }
}
