// What's true of a scan between two pieces of the stream.

part of approx

spec fn Sweep.search(self) -> Search { @column.search }

// Its pattern and allowance, as a list of one.
spec fn Sweep.entries(self) -> [Entry<T>] {
  [Entry { pattern: @pattern, max_errors: @search().allowance }]
}

spec fn Sweep.is_for(self, pattern: Pattern<T>, max_errors: Int) -> Bool {
  identical(@pattern, pattern) and @search().allowance == max_errors
}

spec fn Sweep.is_like(self, earlier: Sweep<T>) -> Bool {
  @is_for(earlier.pattern, earlier.search().allowance) and @longest_hit == earlier.longest_hit
}

spec fn Sweep.has_scanned(self, stream: [T]) -> Bool {
  @search().stream == @pattern.classes_in_map(stream) and @is_scanned()
}

// Whether all of the search's stream has been scanned, and no hit that may still end has been lost.
spec fn Sweep.is_scanned(self) -> Bool {
  search = @search()
  @column.is_valid(@pattern.masks) and @longest_hit == search.longest_hit() and match @shortcut {
    :no_shortcut => @column.is_up_to_date()
    :by_openers(openers) => @column.is_up_to_date() and openers.are_for(@pattern, search.allowance)
    :by_seeds(planner) => planner.is_at(search, search.stream.size)
      and planner.is_followed_by(@column, search.stream.size)
      and @pattern.has_codes()
      and @pattern.is_coded_by(planner.sets())
  }
}

// A scan by seeds may have to go back by the length of a hit.
spec fn Sweep.is_ready(self) -> Bool {
  @has_scanned(@window.stream())
    and (@shortcut is not :by_seeds(_)
      or @window.start <= max(@window.history.size - @longest_hit, 0))
}

// Each set has the code of every symbol that its position accepts.
spec fn Pattern.is_coded_by(self, sets: [CodeSet]) -> Bool {
  every symbol: T {
    seeds.stands_for(@code_of(symbol), @class_in_map(symbol), @masks, sets)
  }
}
