part of approx

// One pattern of a list, and its allowance.
pub data Entry<T: Key + Copy + Owned> { pattern: Pattern<T>, max_errors: Size }

// The hit that the pattern at `place` in the list has for an ending. The first place is 0.
pub data ListHit<T> { place: Size, hit: Hit<T> }

// Finds the hits of a list of patterns in a stream that comes in chunks.
pub type ListFinder<T: Key + Copy + Owned> {
  // There's one for each place in the list.
  scanners: List<Scanner<T>>,
  // No hit of any pattern is longer than this.
  longest_hit: Size,
  // The latest symbols, from which every pattern's hits are worked out.
  window: Window<T> = Window {},
}

pub fn ListFinder.new(take entries: List<Entry<T>>) -> ListFinder<T> {
  var scanners = List<Scanner<T>>(), longest_hit: Size = 0
  for entry in take entries {
    scanner = Scanner(entry.pattern, entry.max_errors)
    longest_hit = max(longest_hit, scanner.sweep.longest_hit)
    scanners.push(scanner)
  }

  ListFinder { scanners, longest_hit }
}

// Searches the next chunk of the stream, and returns hits in order.
pub fn ListFinder.push(edit self, chunk: [T]) -> List<ListHit<T>> {
  @window.check_room_for(chunk)
  var hits = List<ListHit<T>>(), from: Size = 0
  while from < chunk.size {
    piece = chunk[from..].first_items(piece_size)
    @push_piece(piece, edit hits)
    from += piece.size
  }

  hits
}

fn ListFinder.push_piece(edit self, piece: [T], edit hits: List<ListHit<T>>) {
  @window.advance(piece, @window.end() - @longest_hit)
  spans = scan_each(edit @scanners, piece)
  ListRecent { window: @window, scanners: @scanners }.add_hits(spans, edit hits)
}

// Returns every pattern's hits in the piece, by end and then by place.
fn scan_each<T: Key + Copy + Owned>(edit scanners: [Scanner<T>], piece: [T]) -> List<Span> {
  var spans = List<Span>()
  for place in 0..scanners.size {
    size = scanners[place].sweep.pattern.symbols.size
    for Ending { end, errors } in scanners[place].push(piece) {
      spec start = scanners[place].sweep.search().start_of(end)
      spans.push(Span { place, size, start: proof_only(start), end, errors })
    }
  }

  spans.sort_by_int(span => span.end)
  spans
}

// The patterns, and a window that has the latest symbols that they've been scanned for.
type ListRecent<T: Key + Copy + Owned> { window: read Window<T>, scanners: [Scanner<T>] }

fn ListRecent.add_hits(self, spans: [Span], edit hits: List<ListHit<T>>) {
  for Span { place, end, errors, .. } in spans {
    Sweep { pattern, column, .. } = @scanners[place].sweep
    hit = @window.hit([], pattern, Ending { end, errors }, column.search)
    hits.push(ListHit { place, hit })
  }
}
