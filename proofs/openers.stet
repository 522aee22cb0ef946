// Why no hit starts at a symbol that the openers pass over.

part of approx

// Whether the openers list all that the pattern's first positions accept.
spec fn Openers.are_for(self, pattern: Pattern<T>, max_errors: Int) -> Bool {
  @is_well_formed()
    and @max_errors == max_errors <= pattern.masks.size - 2
    and pattern.is_listed(@accepted, max_errors + 2)
}

spec fn Openers.is_well_formed(self) -> Bool {
  @max_errors < most_openers
    and 1 <= @count <= min(most_openers, @accepted.size)
    and are_by_position(@accepted, @max_errors + 1)
    and every index, entry in @accepted { (index < @count) == (entry.position <= @max_errors) }
}

spec fn Openers.opens(self, symbol: T) -> Bool {
  any index in 0..min(@count, @accepted.size) { @accepted[index].symbol == symbol }
}

spec fn are_by_position<T: Key + Copy + Owned>(accepted: [Accepted<T>], last: Int) -> Bool {
  every later in 0..accepted.size {
    accepted[later].position <= last
      and every index in 0..later { accepted[index].position <= accepted[later].position }
  }
}

spec fn Pattern.is_listed(self, accepted: [Accepted<T>], positions: Int) -> Bool {
  every position in 0..positions {
    every symbol: T {
      if @masks.has(position, @class_in_map(symbol)) { lists(accepted, position, symbol) }
    }
  }
}

spec fn lists<T: Key + Copy + Owned>(accepted: [Accepted<T>], position: Int, symbol: T) -> Bool {
  any entry in accepted { entry.position == position and entry.symbol == symbol }
}

// The symbol is no opener, or nothing within its reach could be the second of a hit.
spec fn Openers.passes_over(self, symbols: [T], at: Int) -> Bool {
  0 <= at < symbols.size and every first in 0..min(@count, @accepted.size) {
    if @accepted[first].symbol == symbols[at] {
      last = at + @max_errors - @accepted[first].position + 1
      last < symbols.size and every next in first + 1..@accepted.size {
        every later in at + 1..=last { symbols[later] != @accepted[next].symbol }
      }
    }
  }
}

proof fn no_hit_opens<T: Key + Copy + Owned>(
  openers: Openers<T>,
  pattern: Pattern<T>,
  search: Search,
  start: Int,
  symbols: [T],
  at: Int,
  hit: Occurrence,
) {
  require pattern.spells(search, start, symbols), openers.are_for(pattern, search.allowance)
  require openers.passes_over(symbols, at), hit.is_after(search, 0)
  claim hit.start() != start + at

  if hit.start() != start + at { return }
  (row, next_row, next_at) = hit.search.opening(hit.end)
  prove pattern.masks.has(row, pattern.class_in_map(symbols[at]))
  prove lists(openers.accepted, row, symbols[at])
  prove next_at - start < symbols.size
  prove pattern.masks.has(next_row, pattern.class_in_map(symbols[next_at - start]))
  prove lists(openers.accepted, next_row, symbols[next_at - start])
}

// A fresh column may restart after the symbols that are passed over.
proof fn skip_loses_nothing<T: Key + Copy + Owned>(
  openers: Openers<T>,
  pattern: Pattern<T>,
  search: Search,
  start: Int,
  symbols: [T],
  from: Int,
  to: Int,
) {
  require pattern.spells(search, start, symbols), openers.are_for(pattern, search.allowance)
  require 0 <= from <= to <= symbols.size, search.starts_from(start + from, start + from)
  require every at in from..to { openers.passes_over(symbols, at) }
  claim search.starts_from(start + to, start + from)
  claim search.endings(0, start + from, start + to).size == 0

  prove every hit: Occurrence {
    if hit.is_after(search, start + from) { start + to <= hit.start() }
  } by {
    if start + from <= hit.start() < start + to {
      no_hit_opens(openers, pattern, search, start, symbols, hit.start() - start, hit)
    }
  }

  no_hit_before(search, start + from, start + to)
}
