part of approx

// What to look for: a row of positions, each of which accepts its own symbol and any others that
// have been allowed there.
pub type Pattern<T: Key + Copy + Owned> {
  pub readonly symbols: List<T>,
  classes: Map<T, Class>,
  // A symbol that has a byte-sized code finds its class in this table, which is ten times as fast
  // as the Map. No two symbols may have the same code.
  code_of: fn(T) -> u8?,
  coded_classes: [Class; 256],
  masks: Masks,
} where symbols.size == masks.size

// An empty pattern is refused, because it would be found everywhere.
pub data EmptyPattern {}

EmptyPattern is Shown {
  fn text(self) -> Text { "the pattern is empty" }
}

// Makes a pattern of any symbols that can be a Map's keys, such as words, numbers or your own
// cases.
pub fn Pattern.of(symbols: [T]) -> Pattern<T> fails EmptyPattern { build(symbols, no_code) }

// Makes a pattern for searching bytes. It finds the same as one from `Pattern.of`, but much faster.
pub fn byte_pattern(bytes: [u8]) -> Pattern<u8> fails EmptyPattern { build(bytes, byte_code) }

// Makes a pattern for searching Chars, so that an accented letter counts as one symbol and not as
// two or three bytes. It's fastest on Latin letters.
pub fn text_pattern(text: Str) -> Pattern<Char> fails EmptyPattern {
  build(text.char_list(), char_code)
}

fn no_code<T>(_symbol: T) -> u8? { none }
fn byte_code(byte: u8) -> u8? { byte }
fn char_code(char: Char) -> u8? { u8.of(Int(char)) }

fn build<T: Key + Copy + Owned>(symbols: [T], take code_of: fn(T) -> u8?) -> Pattern<T> {
  if symbols.is_empty() { fail EmptyPattern {} }
  var pattern = Pattern<T> {
    symbols,
    classes: Map(),
    code_of,
    coded_classes: [masks.unmentioned; 256],
    masks: Masks(symbols.size),
  }

  for position in 0..symbols.size { pattern.allow(position, symbols[position..=position]) }
  pattern
}

// Lets a position accept these symbols too, at no cost in errors. The first position is 0.
pub fn Pattern.allow(edit self, position: Size, symbols: [T]) {
  require position < @symbols.size

  for symbol in symbols {
    class = @classes.get(symbol) else { @add_class(symbol) }
    @masks.allow(position, class)
  }
}

fn Pattern.add_class(edit self, symbol: T) -> Class {
  class = @masks.add_class()
  @classes[symbol] = class
  if @code_of(symbol) is some(code) { @coded_classes[code] = class }
  class
}

// Lets a position accept every symbol.
pub fn Pattern.allow_any(edit self, position: Size) {
  require position < @symbols.size

  @masks.allow_any(position)
}

pub fn Pattern.accepts(self, position: Size, symbol: T) -> Bool {
  require position < @symbols.size

  @masks.accepts(position, @class_of(symbol))
}

fn Pattern.class_of(self, symbol: T) -> Class {
  if @code_of(symbol) is some(code) { return @coded_classes[code] }
  @classes.get(symbol) else masks.unmentioned
}

fn Pattern.classes_of(self, symbols: [T]) -> List<Class> {
  symbols.map(symbol => @class_of(symbol))
}
