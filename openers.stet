part of approx

// A shortcut for symbols that have no codes, where looking each one up costs more than scanning it.
//
// The shortest stretch for an ending begins with a symbol that the pattern accepts, and the
// positions before that one are deleted. So only the first `max_errors + 1` positions can open a
// hit, and while none is under way the stream only has to be compared with their symbols.
type Openers<T: Key + Copy + Owned> {
  max_errors: Size,
  // What those positions accept and then what the next one does, in the order of the positions.
  accepted: List<Accepted<T>>,
  // The number of those that can open a hit.
  count: Size,
}

data Accepted<T> { position: Size, symbol: T }

// With more than this, comparing is slower than a Map.
const most_openers = 6

// Returns none if the pattern's first positions accept too much for the shortcut to pay.
fn Pattern.openers(self, max_errors: Size) -> Openers<T>? {
  claim never panics
  claim if result is some(openers) { openers.are_for(self, max_errors) }

  if max_errors >= most_openers or @symbols.size < max_errors + 2 { return none }
  var accepted = List<Accepted<T>>(), count: Size = 0
  for position in 0..=max_errors + 1 {
    invariant are_by_position(accepted, position - 1) and @is_listed(accepted, position)

    if @masks.accepts(position, masks.unmentioned) { return none }
    count = accepted.size
    for symbol, class in @classes {
      invariant are_by_position(accepted, position) and @is_listed(accepted, position)
      invariant every index, entry in accepted { (index < count) == (entry.position < position) }
      invariant every known, its_class in @classes {
        _rest.has(known) or not @masks.has(position, its_class) or lists(accepted, position, known)
      }

      if not @masks.accepts(position, class) { continue }
      if accepted.size == 2 * most_openers { return none }
      accepted.push(Accepted { position, symbol })
    }
  }

  if count == 0 or count > most_openers { return none }
  Openers { max_errors, accepted, count }
}

// Moves the column past these symbols, and adds each ending that's within the allowance. If too few
// can be skipped it stops early, so it returns the number that it has moved past.
fn Openers.scan(
  self,
  pattern: Pattern<T>,
  edit column: Column,
  symbols: [T],
  edit endings: List<Ending>,
) -> Size {
  proved require pattern.spells(column.search, column.position, symbols)
  proved require column.is_valid(pattern.masks) and @are_for(pattern, column.search.allowance)
  proved require column.search.starts_from(column.origin, column.position)
  claim never panics
  claim terminates
  claim result <= symbols.size and column.position == old column.position + result
  claim column.is_valid(pattern.masks) and identical(column.search, old column.search)
  claim column.search.starts_from(column.origin, column.position)
  claim endings == old endings + column.search.endings(0, old column.position, column.position)

  spec search = column.search
  start = column.position
  var at: Size = 0, steps: Size = 0
  loop {
    invariant steps <= at <= symbols.size and column.position == start + at
    invariant search.starts_from(column.origin, column.position)
    invariant endings == old endings + search.endings(0, start, column.position)
    decreases symbols.size - at

    if column.is_fresh(pattern.masks) {
      spec from = at
      at = @find(symbols, at)
      proof {
        fresh_starts(search, column.origin, column.position)
        skip_loses_nothing(self, pattern, search, start, symbols, from, at)
        join_endings(search, 0, start, start + from, start + at)
      }

      column.restart(pattern.masks, start + at)
    }

    if at == symbols.size or steps > 32 + at / 4 { return at }
    column.step(pattern.masks, pattern.class_of(symbols[at]), edit endings)
    proof origin_loses_nothing(search, column.origin, start + at, start + at + 1)
    proof join_endings(search, 0, start, start + at, start + at + 1)
    (at, steps) = (at + 1, steps + 1)
  }
}

// Returns the first place from `from` on at which a hit may start, or the number of symbols.
inline fn Openers.find(self, symbols: [T], from: Size) -> Size {
  proved require from <= symbols.size and @is_well_formed()
  claim never panics
  claim terminates
  claim from <= result <= symbols.size and every at in from..result { @passes_over(symbols, at) }

  var at = from
  loop {
    decreases symbols.size - at

    at = match @count {
      1 => @next_opener<1>(symbols, at)
      2 => @next_opener<2>(symbols, at)
      3 => @next_opener<3>(symbols, at)
      4 => @next_opener<4>(symbols, at)
      5 => @next_opener<5>(symbols, at)
      else => @next_opener<most_openers>(symbols, at)
    }

    if at == symbols.size or @may_go_on(symbols, at) { return at }
    at += 1
  }
}

// The comparisons are written out, so that the openers stay in registers.
inline fn Openers.next_opener<T: Key + Copy + Owned, count>(
  self,
  symbols: [T],
  from: Size,
) -> Size {
  proved require from <= symbols.size and count == @count and @is_well_formed()
  claim never panics
  claim from <= result <= symbols.size and (result == symbols.size or @opens(symbols[result]))
  claim every at in from..result { not @opens(symbols[at]) }

  openers = @accepted[..count]
  for at in from..symbols.size {
    symbol = symbols[at]
    if symbol == openers[0].symbol
        or (count > 1 and symbol == openers[1].symbol)
        or (count > 2 and symbol == openers[2].symbol)
        or (count > 3 and symbol == openers[3].symbol)
        or (count > 4 and symbol == openers[4].symbol)
        or (count > 5 and symbol == openers[5].symbol) {
      return at
    }
  }

  symbols.size
}

// Common words often open a hit, but it has to match a second symbol before its errors run out.
inline fn Openers.may_go_on(self, symbols: [T], at: Size) -> Bool {
  proved require at < symbols.size and @is_well_formed() and @opens(symbols[at])
  claim never panics
  claim terminates
  claim result or @passes_over(symbols, at)

  opened = symbols[at..]
  var first: Size = 0
  while @accepted[first].symbol != opened[0] {
    invariant first < @count and every index in 0..first { @accepted[index].symbol != opened[0] }

    first += 1
  }

  reach = @max_errors - @accepted[first].position + 1
  if opened.size <= reach { return true }

  var is_matched = false
  for done, next in @accepted[first + 1..] {
    invariant is_matched or every index in first + 1..first + 1 + done {
      every later in at + 1..=at + reach { symbols[later] != @accepted[index].symbol }
    }

    for symbol in opened[1..=reach] { is_matched = is_matched | (symbol == next.symbol) }
  }

  is_matched
}
