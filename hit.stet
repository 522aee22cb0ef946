part of approx

// One step in turning the pattern into a stretch of the stream. All but `keep` are errors.
pub type Edit<T> =
  // The pattern's next position accepts this symbol of the stream.
  | keep(T)
  // The pattern's next symbol, which comes first, gives way to the stream's.
  | substitute(T, T)
  // The stream has this symbol, and the pattern has no position for it.
  | insert(T)
  // The pattern's next symbol is missing from the stream.
  | delete(T)

// The pattern's edits turn it into the stretch `start..end` of the stream, and `errors` of them are
// errors. Unless the hit was widened, no stretch with that end takes fewer, and no shorter one
// takes as few.
pub data Hit<T> { start: Size, end: Size, errors: Size, edits: List<Edit<T>> }

// Returns the symbols that were found, for a caller that no longer has that part of the stream.
pub fn Hit.stretch<T: Copy + Owned>(self) -> List<T> {
  claim result == found_by(@edits)

  @edits.filter_map(step => match step {
    :keep(found) | :substitute(_, found) | :insert(found) => some(found)
    :delete(_) => none
  })
}

// Shows the stretch with its errors in brackets, as in "h[e>a]ll[+l]o w[-o]rld". That's for people
// to read: brackets in the stream aren't escaped, so a program should read `edits`.
pub fn Hit.show<T: Shown>(self, separator: Str = "") -> Text {
  @show_by(symbol => "{symbol}", separator)
}

// The same, for symbols that can't be printed or that print badly, as bytes do.
pub fn Hit.show_by(self, name: fn(T) -> Text, separator: Str = "") -> Text {
  parts = @edits.map(step => match step {
    :keep(found) => name(found)
    :substitute(wanted, found) => "[{name(wanted)}>{name(found)}]"
    :insert(found) => "[+{name(found)}]"
    :delete(wanted) => "[-{name(wanted)}]"
  })

  parts.join(separator)
}

// Walks along the pattern and the stretch together. Keeping a symbol that's accepted is never worse
// than anything else, so the alignment is only asked about mismatches.
fn Pattern.edits_into(self, stretch: [T], alignment: Alignment) -> List<Edit<T>> {
  spec target = alignment.target
  proved require alignment.is_of(target.search, target.end) and stretch.size == alignment.length
  proved require @spells(target.search, target.end - stretch.size, stretch)
  claim never panics
  claim terminates
  claim @turns_into(result, stretch) and errors_in(result) == alignment.errors

  var edits = List<Edit<T>>(), position: Size = 0, at: Size = 0, errors_left: Int = alignment.errors
  edits.reserve_exact(@symbols.size + alignment.errors)
  while position < @symbols.size or at < stretch.size {
    invariant found_by(edits) == stretch[..at]
    invariant on_positions(edits).size == position and @fits(on_positions(edits))
    invariant errors_left == alignment.target.cell(@symbols.size - position, stretch.size - at)
    invariant errors_in(edits) + errors_left == alignment.errors
    decreases @symbols.size - position + stretch.size - at

    proof if position < @symbols.size and at < stretch.size {
      Target { search, end } = alignment.target
      peel_front(search, position, end - stretch.size + at, @symbols.size, end)
      shorter_is_no_worse(search, position, end - stretch.size + at, @symbols.size, end)
    }

    step: Edit<T> = if position == @symbols.size {
      :insert(stretch[at])
    } else if at == stretch.size {
      :delete(@symbols[position])
    } else if @accepts(position, stretch[at]) {
      :keep(stretch[at])
    } else {
      match alignment.repair(@symbols.size - position, stretch.size - at, errors_left) {
        :substitute => :substitute(@symbols[position], stretch[at])
        :insert => :insert(stretch[at])
        :delete => :delete(@symbols[position])
      }
    }

    if step is not :insert(_) { position += 1 }
    if step is not :delete(_) { at += 1 }
    if step is not :keep(_) { errors_left -= 1 }
    edits.push(step)
  }

  edits
}

// The hit's end is within the allowance, no stretch with that end takes fewer errors, and no
// shorter one takes as few.
spec fn Hit.is_best_in(self, search: Search) -> Bool {
  search.ends_at(@end) and @errors == search.errors_at(@end) and @start == search.start_of(@end)
}

// The hit lies within the stream, its edits turn the pattern into just that stretch of it, and as
// many of them are errors as it says.
pub spec fn Hit.is_true_of<T: Key + Copy + Owned>(self, pattern: Pattern<T>, stream: [T]) -> Bool {
  @start <= @end <= stream.size
    and pattern.turns_into(@edits, stream[@start..@end])
    and errors_in(@edits) == @errors
}

// What it means for edits to turn the pattern into a stretch: they deal with each of its positions
// in turn, and the symbols that they leave are the stretch.
spec fn Pattern.turns_into(self, edits: [Edit<T>], stretch: [T]) -> Bool {
  on_positions(edits).size == @symbols.size
    and @fits(on_positions(edits))
    and found_by(edits) == stretch
}

spec fn Pattern.fits(self, steps: [Edit<T>]) -> Bool {
  steps.size <= @symbols.size and every position, step in steps {
    match step {
      :keep(found) => @accepts(position, found)
      :substitute(wanted, found) => wanted == @symbols[position] and not @accepts(position, found)
      :delete(wanted) => wanted == @symbols[position]
      :insert(_) => false
    }
  }
}

spec fn endings_of<T: Copy + Owned>(hits: [Hit<T>]) -> [Ending] {
  hits.map(hit => Ending { end: hit.end, errors: hit.errors })
}

spec fn errors_in<T: Copy + Owned>(edits: [Edit<T>]) -> Int {
  edits.count(step => step is not :keep(_))
}

spec fn on_positions<T: Copy + Owned>(edits: [Edit<T>]) -> [Edit<T>] {
  edits.filter(step => step is not :insert(_))
}

spec fn found_by<T: Copy + Owned>(edits: [Edit<T>]) -> [T] {
  edits.flat_map(step => match step {
    :keep(found) | :substitute(_, found) | :insert(found) => [found]
    :delete(_) => []
  })
}
