// Which hits a plan answers for.

part of planner

// The codes that the pieces' positions accept, once the seeds have been made.
internal spec fn Planner.sets(self) -> [CodeSet] {
  if @seeds is some(finder) { finder.sets } else { [] }
}

// A hit is due once its seed has gone by, or if it began while seeds weren't being looked for.
internal spec fn Planner.is_due(self, hit: Occurrence, position: Int) -> Bool {
  hit.start() < @since or seed_end(hit) <= position
}

// Whether the planner was made for this search's pattern and allowance.
internal spec fn Planner.is_for(self, search: Search) -> Bool {
  @pattern_size == search.masks.size <= 1 << 48
    and @allowance == search.allowance
    and pieces.cuts_of(@pattern_size, @allowance).are_usable()
    and (@seeds is not some(finder) or finder.are_for(search))
}

// Whether the planner has dealt with the stream up to a position. Its last range runs on as far as
// any hit that's due.
internal spec fn Planner.is_at(self, search: Search, position: Int) -> Bool {
  @is_for(search)
    and @since <= position <= search.stream.size
    and @unfinished_to() <= position + search.longest_hit()
    and (match @seeds {
      none => @since == position
      some(finder) => finder.have_seen(search, @since, position)
    })
    and every hit: Occurrence {
      if hit.is_after(search, position) and @is_due(hit, position) { hit.end <= @unfinished_to() }
    }
}

// Whether this is an earlier planner, once it has planned for the rest of the stream from `start`.
// A hit that was due already is only covered from there.
internal spec fn Planner.follows(self, earlier: Planner, search: Search, start: Int) -> Bool {
  end = search.stream.size
  @is_at(search, end)
    and seeds.are_around(@ranges, start, end, search.longest_hit())
    and every hit: Occurrence {
      if hit.is_after(search, start) {
        if @is_due(hit, end) {
          covers(@ranges, if earlier.is_due(hit, start) { start } else { hit.start() }, hit.end)
        } else {
          hit.end > end
        }
      }
    }
}

proof fn seeds_are_inside(search: Search, position: Int) {
  require pieces.cuts_of(search.masks.size, search.allowance).are_usable()
  claim every hit: Occurrence {
    if hit.is_after(search, position) {
      0 <= hit.start() < seed_end(hit) <= hit.end <= hit.start() + search.longest_hit()
    }
  } by {
    pieces.seed_is_inside(hit)
  }
}

proof fn last_reaches_furthest(ranges: [Range]) {
  require are_apart(ranges)
  claim every range in ranges { range.to <= ranges[ranges.size - 1].to }
}
