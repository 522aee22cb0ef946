part of approx

// What to look for: a row of positions, each of which accepts its own symbol and any others that
// have been allowed there.
pub type Pattern<T: Key + Copy + Owned> {
  pub readonly symbols: List<T>,
  classes: Map<T, Class>,
  // A symbol that has a byte-sized code finds its class in this table, which is ten times as fast
  // as the Map. No two symbols may have the same code.
  code_of: fn(T) -> u8?,
  coded_classes: [Class; 256],
  // Writes the low byte of each symbol, if they have one. That lets the scan look for seeds.
  encode: Encoder<T>?,
  masks: Masks,
} where symbols.size == masks.size

type Encoder<T> = fn([T], edit [u8])

// An empty pattern is refused, because it would be found everywhere.
pub data EmptyPattern {}

EmptyPattern is Shown {
  fn text(self) -> Text { "the pattern is empty" }
}

// Makes a pattern of any symbols that can be a Map's keys, such as words, numbers or your own
// cases.
pub fn Pattern.of(symbols: [T]) -> Pattern<T> fails EmptyPattern { build(symbols, no_code, none) }

// Makes a pattern for searching bytes. It finds the same as one from `Pattern.of`, but much faster.
pub fn byte_pattern(bytes: [u8]) -> Pattern<u8> fails EmptyPattern {
  build(bytes, byte_code, encode_bytes)
}

// Makes a pattern for searching Chars, so that an accented letter counts as one symbol and not as
// two or three bytes. It's fastest on Latin letters.
pub fn text_pattern(text: Str) -> Pattern<Char> fails EmptyPattern {
  build(text.char_list(), char_code, encode_chars)
}

fn no_code<T>(_symbol: T) -> u8? { none }
fn byte_code(byte: u8) -> u8? { byte }
fn char_code(char: Char) -> u8? { u8.of(Int(char)) }

fn encode_bytes(bytes: [u8], edit codes: [u8]) { codes.copy_from(bytes) }

simd fn encode_chars(chars: [Char], edit codes: [u8]) {
  require codes.size == chars.size

  var at: Size = 0
  while at + 64 <= chars.size {
    var row = [u8(0); 64]
    for k in 0..64 { row[k] = u8.wrap(Int(chars[at + k])) }
    for k in 0..64 { codes[at + k] = row[k] }
    at += 64
  }

  for rest in at..chars.size { codes[rest] = u8.wrap(Int(chars[rest])) }
}

fn build<T: Key + Copy + Owned>(
  symbols: [T],
  take code_of: fn(T) -> u8?,
  take encode: Encoder<T>?,
) -> Pattern<T> {
  if symbols.is_empty() { fail EmptyPattern {} }
  var pattern = Pattern<T> {
    symbols,
    classes: Map(),
    code_of,
    coded_classes: [masks.unmentioned; 256],
    encode,
    masks: Masks(symbols.size),
  }

  // A Map with room to spare finds that a symbol is missing much sooner.
  if pattern.encode is none { pattern.classes.reserve(60) }
  for position in 0..symbols.size { pattern.allow(position, symbols[position..=position]) }
  pattern
}

// Lets a position accept these symbols too, at no cost in errors. The first position is 0.
pub fn Pattern.allow(edit self, position: Size, symbols: [T]) {
  require position < @symbols.size

  for symbol in symbols {
    class = @classes.get(symbol) else { @add_class(symbol) }
    @masks.allow(position, class)
  }
}

fn Pattern.add_class(edit self, symbol: T) -> Class {
  class = @masks.add_class()
  @classes[symbol] = class
  if @code_of(symbol) is some(code) { @coded_classes[code] = class }
  class
}

// Lets a position accept every symbol.
pub fn Pattern.allow_any(edit self, position: Size) {
  require position < @symbols.size

  @masks.allow_any(position)
}

pub fn Pattern.accepts(self, position: Size, symbol: T) -> Bool {
  require position < @symbols.size

  @masks.accepts(position, @class_of(symbol))
}

fn Pattern.class_of(self, symbol: T) -> Class {
  if @code_of(symbol) is some(code) { return @coded_classes[code] }
  @classes.get(symbol) else masks.unmentioned
}

// Replaces `classes` with those of the symbols.
fn Pattern.classify(self, symbols: [T], edit classes: List<Class>) {
  classes.grow_to(symbols.size, masks.unmentioned)
  classes.truncate(symbols.size)
  for at, symbol in symbols { classes[at] = @class_of(symbol) }
}

// The low bytes of the symbols that a position accepts.
fn Pattern.codes_at(self, position: Size) -> CodeSet {
  if @masks.accepts(position, masks.unmentioned) { return [u64.max_value(); 4] }
  encode = @encode else panic("only a pattern with codes has seeds")
  var set = [u64(0); 4], code = [u8(0)]
  for symbol, class in @classes {
    if not @masks.accepts(position, class) { continue }
    encode([symbol], edit code)
    set[code[0] / 64] |= u64(1) << (code[0] % 64)
  }

  set
}
