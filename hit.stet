part of approx

// One step in turning the pattern into a stretch of the stream. All but `keep` are errors.
pub type Edit<T> =
  // The pattern's next position accepts this symbol of the stream.
  | keep(T)
  // The pattern's next symbol, which comes first, gives way to the stream's.
  | substitute(T, T)
  // The stream has this symbol, and the pattern has no position for it.
  | insert(T)
  // The pattern's next symbol is missing from the stream.
  | delete(T)

// The pattern's edits turn it into the stretch `start..end` of the stream, and `errors` of them are
// errors. No stretch with that end takes fewer, and no shorter one takes as few.
pub data Hit<T> { start: Size, end: Size, errors: Size, edits: List<Edit<T>> }

// Returns the symbols that were found, for a caller that no longer has that part of the stream.
pub fn Hit.stretch<T: Copy>(self) -> List<T> {
  @edits.filter_map(step => match step {
    :keep(found) | :substitute(_, found) | :insert(found) => some(found)
    :delete(_) => none
  })
}

// Shows the stretch with its errors in brackets, as in "h[e>a]ll[+l]o w[-o]rld". That's for people
// to read: brackets in the stream aren't escaped, so a program should read `edits`.
pub fn Hit.show<T: Shown>(self, separator: Str = "") -> Text {
  @show_by(symbol => "{symbol}", separator)
}

// The same, for symbols that can't be printed or that print badly, as bytes do.
pub fn Hit.show_by(self, name: fn(T) -> Text, separator: Str = "") -> Text {
  parts = @edits.map(step => match step {
    :keep(found) => name(found)
    :substitute(wanted, found) => "[{name(wanted)}>{name(found)}]"
    :insert(found) => "[+{name(found)}]"
    :delete(wanted) => "[-{name(wanted)}]"
  })

  parts.join(separator)
}

// Gives each step its symbols.
fn spell_out<T: Copy + Owned>(steps: [Step], pattern: [T], stretch: [T]) -> List<Edit<T>> {
  var edits = List<Edit<T>>(), position = 0, at = 0
  for step in steps {
    edits.push(match step {
      :keep => :keep(stretch[at])
      :substitute => :substitute(pattern[position], stretch[at])
      :insert => :insert(stretch[at])
      :delete => :delete(pattern[position])
    })

    if step != :insert { position += 1 }
    if step != :delete { at += 1 }
  }

  edits
}
