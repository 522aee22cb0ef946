part of approx

// One pattern of a list, and its allowance.
pub data Entry<T: Key + Copy + Owned> { pattern: Pattern<T>, max_errors: Size }

// The hit that the pattern at `place` in the list has for an ending. The first place is 0.
pub data ListHit<T> { place: Size, hit: Hit<T> }

// Finds the hits of a list of patterns in a stream that comes in chunks. Their hits are tidied
// together. The best has the fewest errors, then starts first, then has the longer pattern, then
// ends first, and then is earlier in the list.
pub type ListFinder<T: Key + Copy + Owned> {
  // There's one for each place in the list.
  scanners: List<Scanner<T>>,
  // No hit of any pattern is longer than this.
  longest_hit: Size,
  // The latest symbols, from which every pattern's hits are worked out.
  window: Window<T> = Window {},
  // This is none if all hits are kept.
  tidier: ListTidier?,
}

// Each pattern needs scratch space for a piece, so a list's pieces are smaller than a Finder's.
const list_piece_size = 4_096

pub fn ListFinder.new(take entries: List<Entry<T>>, overlaps: Overlaps = :tidy) -> ListFinder<T> {
  var scanners = List<Scanner<T>>(), longest_pattern: Size = 0, longest_hit: Size = 0
  for entry in take entries {
    scanner = Scanner(entry.pattern, entry.max_errors)
    longest_pattern = max(longest_pattern, scanner.sweep.pattern.symbols.size)
    longest_hit = max(longest_hit, scanner.sweep.longest_hit)
    scanners.push(scanner)
  }

  tidier = match overlaps {
    :tidy => some(ListTidier(longest_pattern))
    :keep_all => none
  }

  ListFinder { scanners, longest_hit, tidier }
}

// Searches the next chunk of the stream, and returns hits in order. Tidying holds a hit back while
// a later one could beat it, so call `finish` after the last chunk. A flawless hit only waits while
// it lies inside an exact but unfinished copy of a longer pattern.
pub fn ListFinder.push(edit self, chunk: [T]) -> List<ListHit<T>> {
  @window.check_room_for(chunk)
  var hits = List<ListHit<T>>(), from: Size = 0
  while from < chunk.size {
    piece = chunk[from..].first_items(list_piece_size)
    @push_piece(piece, edit hits)
    from += piece.size
  }

  hits
}

fn ListFinder.push_piece(edit self, piece: [T], edit hits: List<ListHit<T>>) {
  oldest_end = @tidier?.oldest()?.end else @window.end()
  @window.advance(piece, oldest_end - @longest_hit)
  var spans = scan_each(edit @scanners, piece)
  recent = ListRecent { window: @window, scanners: @scanners }
  if edit @tidier is some(tidier) {
    end = @window.end()
    spans = tidier.push(spans, end, recent)
    if tidier.holds_flawless() {
      from = max(tidier.copies_from, end - tidier.longest_pattern)
      spans.append(tidier.rule_out_copies(recent.first_unfinished_copy(from), end, recent))
    }
  }

  recent.add_hits(spans, edit hits)
}

// Ends the stream, and returns the hits that were held back. The ListFinder is then ready for a new
// stream, whose positions count from 0.
pub fn ListFinder.finish(edit self) -> List<ListHit<T>> {
  var hits = List<ListHit<T>>()
  if edit @tidier is some(tidier) {
    recent = ListRecent { window: @window, scanners: @scanners }
    recent.add_hits(tidier.finish(recent), edit hits)
  }

  for edit scanner in @scanners { scanner.sweep.reset() }
  @window = Window {}
  hits
}

// Returns a list's hits in a sequence that's all in memory. This copies the patterns, so to search
// many sequences, keep one ListFinder and finish it after each.
pub fn find_list_in<T: Key + Copy + Owned>(
  entries: [Entry<T>],
  sequence: [T],
  overlaps: Overlaps = :tidy,
) -> List<ListHit<T>> {
  var finder = ListFinder(entries, overlaps)
  finder.push(sequence) + finder.finish()
}

// Returns every pattern's hits in the piece, by end and then by place.
fn scan_each<T: Key + Copy + Owned>(edit scanners: [Scanner<T>], piece: [T]) -> List<Span> {
  var spans = List<Span>()
  for place in 0..scanners.size {
    size = scanners[place].sweep.pattern.symbols.size
    for Ending { end, errors } in scanners[place].push(piece) {
      spec start = scanners[place].sweep.search().start_of(end)
      spans.push(Span { place, size, start: proof_only(start), end, errors })
    }
  }

  spans.sort_by_int(span => span.end)
  spans
}

// The patterns, and a window that has the latest symbols that they've been scanned for.
type ListRecent<T: Key + Copy + Owned> { window: read Window<T>, scanners: [Scanner<T>] }

ListRecent<T> is SpanStarts {
  fn start_of(self, span: Span) -> Size {
    Sweep { pattern, column, .. } = @scanners[span.place].sweep
    ending = Ending { end: span.end, errors: span.errors }
    span.end - @window.align([], pattern, ending, column.search).length
  }
}

// The first position from `from` on where an exact copy of a pattern begins, and runs unfinished to
// the end of the window. If there's none, this is that end.
fn ListRecent.first_unfinished_copy(self, from: Size) -> Size {
  for start in from..@window.end() {
    symbols = @window.symbols[start - @window.start..]
    if @scanners.any(scanner => scanner.sweep.pattern.goes_on_after(symbols)) { return start }
  }

  @window.end()
}

// Whether the pattern's first positions accept these symbols, and it has more.
fn Pattern.goes_on_after(self, symbols: [T]) -> Bool {
  if symbols.size >= @symbols.size { return false }
  for position, symbol in symbols {
    if not @accepts(position, symbol) { return false }
  }

  true
}

fn ListRecent.add_hits(self, spans: [Span], edit hits: List<ListHit<T>>) {
  for Span { place, end, errors, .. } in spans {
    Sweep { pattern, column, .. } = @scanners[place].sweep
    hit = @window.hit([], pattern, Ending { end, errors }, column.search)
    hits.push(ListHit { place, hit })
  }
}
