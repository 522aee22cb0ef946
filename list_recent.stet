part of approx

// The patterns, and a window that has the latest symbols that they've been scanned for.
type ListRecent<T: Key + Copy + Owned> {
  window: read Window<T>,
  scanners: [Scanner<T>],
  entries: ProofOnly<List<Entry<T>>>,
}
  claim are_scanning(@scanners, @entries, @window.stream())

ListRecent<T> is SpanStarts {
  spec fn knows(self, span: Span) -> Bool {
    span.is_hit_of(@searches()) and @window.start <= span.start
  }

  fn start_of(self, span: Span) -> Size { @alone(span.place).start_of(ending_of(span)) }

  fn count_starting_before(self, spans: [Span], position: Size) -> Size {
    alone = @alone(spans[0].place)
    tidy.count_starting_before(spans.map(ending_of), position, alone.pattern.symbols.size, alone)
  }
}

// The same for just the pattern at one place.
inline fn ListRecent.alone(self, place: Size) -> Recent<T> {
  proved require place < @scanners.size

  proof window_is_part_of(self, place)
  Recent(@scanners[place].sweep, @window, [])
}

fn ListRecent.hits(self, spans: [Span]) -> List<ListHit<T>> {
  proved require every span in spans { @knows(span) }
  claim never panics except [hit_is_too_large]
  claim terminates
  claim every found in result { found.is_true_of(@entries, @window.stream()) }
  claim spans_of(result, @entries) == spans

  var hits = List<ListHit<T>>()
  for span in spans { hits.push(@hit(span)) }
  hits
}

fn ListRecent.hit(self, span: Span) -> ListHit<T> {
  proved require @knows(span)
  claim never panics except [hit_is_too_large]
  claim terminates
  claim result.is_true_of(@entries, @window.stream()) and spans_of([result], @entries) == [span]

  ListHit { place: span.place, hit: @alone(span.place).hit(ending_of(span)) }
}

// Gives the tidier the latest hits, and returns those that are now sure to be chosen.
fn ListRecent.tidy(
  self,
  spans: [Span],
  edit tidier: ListTidier,
  edit copies: Map<Size, Copies>,
  from: ProofOnly<Size>,
) -> List<Span> {
  spec position = @window.stream().size
  proved require tidier.can_take(@searches(), spans, from, position)
  proved require can_start(self, tidier.pending) and can_start(self, spans)
  proved require @window.start <= max(position - tidier.longest_pattern, 0)
  proved require are_followed(copies, @searches())
  claim never panics except [hit_is_too_large, "deep values"]
  claim terminates
  claim tidier.follows(@searches(), position) and tidier.has_asked(@searches(), position)
  claim tidier.given == (old tidier).given + result
  claim tidier.longest_pattern == (old tidier).longest_pattern
  claim can_start(self, tidier.pending) and can_start(self, result)
  claim are_followed(copies, @searches())

  end = @window.end()
  var chosen = tidier.push(spans, end, self, from)
  if tidier.holds_flawless() {
    copies_from = @first_unfinished_copy(tidier.copies_from, edit copies)
    chosen.append(tidier.rule_out_copies(copies_from, end, self))
  }

  chosen
}
