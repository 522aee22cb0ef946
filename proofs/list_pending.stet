// What's known of hits whose starts haven't been asked for.

part of list_pending

internal spec fn can_start(starts: any SpanStarts, spans: [Span]) -> Bool {
  keeps_order(starts) and every span in spans { starts.knows(span) and is_sound(span) }
}

// Of one pattern's hits, a later one never has an earlier start.
internal spec fn keeps_order(starts: any SpanStarts) -> Bool {
  opaque

  every span: Span {
    every later: Span {
      if starts.knows(span) and starts.knows(later) and span.place == later.place {
        span.size == later.size and (span.end > later.end or span.start <= later.start)
      }
    }
  }
}

// The same of some hits, for code that asks for no starts.
spec fn are_comparable(spans: [Span]) -> Bool {
  every span in spans {
    is_sound(span) and every later in spans {
      if span.place == later.place {
        span.size == later.size and (span.end > later.end or span.start <= later.start)
      }
    }
  }
}

spec fn is_best_of(best: Span?, spans: [Span]) -> Bool {
  match best {
    none => spans.size == 0
    some(first) => spans.has(first) and every span in spans { not span.beats(first) }
  }
}

// Whether this is the best of those that lie between two positions.
internal spec fn is_best_between(best: Span?, spans: [Span], from: Int, to: Int) -> Bool {
  match best {
    none => every span in spans { not lies_between(span, from, to) }
    some(first) => spans.has(first) and lies_between(first, from, to) and every span in spans {
      if lies_between(span, from, to) { not span.beats(first) }
    }
  }
}

spec fn lies_between(span: Span, from: Int, to: Int) -> Bool {
  from <= span.start and span.end <= to
}

// These are what's left of some earlier hits, of which only ones that have lost are gone.
internal spec fn are_left_of(spans: [Span], earlier: [Span], from: Int) -> Bool {
  are_in_order(spans)
    and (every span in spans { earlier.has(span) })
    and every span in earlier { span.start < from or spans.has(span) }
}

// Each is the end of a hit at that place that has lost.
spec fn are_lost_ends(ends: Map<Size, Size>, spans: [Span], from: Int) -> Bool {
  every place, end in ends {
    any span in spans {
      span.place == place and span.end == end and span.start < from
    }
  }
}

proof fn group_is_by_end(spans: [Span], place: Size, group: [Span]) {
  require are_in_order(spans), group == spans.filter(span => span.place == place)

  claim are_in_order(group)
  claim every span: Span { group.has(span) == (spans.has(span) and span.place == place) }
}

// Taking some of the first hits out leaves the others in order.
proof fn rest_follows(spans: [Span], count: Int, left: [Span]) {
  require are_in_order(spans), 0 <= count <= spans.size, are_in_order(left)
  require every span in left { spans[..count].has(span) }

  claim are_in_order(left + spans[count..])
}
