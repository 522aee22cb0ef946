// What's known of hits whose starts haven't been asked for.

part of list_pending

internal spec fn can_start(starts: any SpanStarts, spans: [Span]) -> Bool {
  keeps_order(starts) and every span in spans { starts.knows(span) and is_sound(span) }
}

// Of one pattern's hits, a later one never has an earlier start.
internal spec fn keeps_order(starts: any SpanStarts) -> Bool {
  opaque

  every span: Span {
    every later: Span {
      if starts.knows(span) and starts.knows(later) and span.place == later.place {
        span.size == later.size and (span.end > later.end or span.start <= later.start)
      }
    }
  }
}

internal spec fn is_best_of(best: Span?, spans: [Span]) -> Bool {
  match best {
    none => spans.size == 0
    some(first) => spans.has(first) and every span in spans { not span.beats(first) }
  }
}

// The same of some hits, for code that asks for no starts.
spec fn are_comparable(spans: [Span]) -> Bool {
  every span in spans {
    is_sound(span) and every later in spans {
      if span.place == later.place {
        span.size == later.size and (span.end > later.end or span.start <= later.start)
      }
    }
  }
}
