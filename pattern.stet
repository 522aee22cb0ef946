part of approx

// What to look for: a row of positions, each of which accepts its own symbol and any others that
// have been allowed there.
pub type Pattern<T: Key + Copy + Owned> {
  pub readonly symbols: List<T>,
  classes: Map<T, Class>,
  masks: Masks,
} where symbols.size == masks.size

// An empty pattern is refused, because it would be found everywhere.
pub data EmptyPattern {}

EmptyPattern is Shown {
  fn text(self) -> Text { "the pattern is empty" }
}

// Makes a pattern of any symbols that can be a Map's keys, such as words, numbers or your own
// cases.
pub fn Pattern.of(symbols: [T]) -> Pattern<T> fails EmptyPattern {
  if symbols.is_empty() { fail EmptyPattern {} }
  var pattern = Pattern<T> { symbols, classes: Map(), masks: Masks(symbols.size) }
  for position in 0..symbols.size { pattern.allow(position, symbols[position..=position]) }
  pattern
}

// Lets a position accept these symbols too, at no cost in errors. The first position is 0.
pub fn Pattern.allow(edit self, position: Size, symbols: [T]) {
  require position < @symbols.size

  for symbol in symbols {
    if not @classes.has(symbol) { @classes[symbol] = @masks.add_class() }
    @masks.allow(position, @classes[symbol])
  }
}

// Lets a position accept every symbol.
pub fn Pattern.allow_any(edit self, position: Size) {
  require position < @symbols.size

  @masks.allow_any(position)
}

pub fn Pattern.accepts(self, position: Size, symbol: T) -> Bool {
  require position < @symbols.size

  @masks.accepts(position, @class_of(symbol))
}

fn Pattern.class_of(self, symbol: T) -> Class { @classes.get(symbol) else masks.unmentioned }

fn Pattern.classes_of(self, symbols: [T]) -> List<Class> {
  symbols.map(symbol => @class_of(symbol))
}
