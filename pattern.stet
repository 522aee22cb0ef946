part of approx

// What to look for: a row of positions, each of which accepts its own symbol and any others that
// have been allowed there.
pub type Pattern<T: Key + Copy + Owned> {
  pub readonly symbols: List<T>,
  classes: Map<T, Class>,
  // A symbol that fits in a byte finds its class in this table, which is ten times as fast as the
  // Map. No two symbols may have the same byte.
  byte_of: fn(T) -> Byte?,
  byte_classes: [Class; 256],
  // Bytes and Chars have codes, and other symbols have none.
  coded: fn([T]) -> Coded?,
  masks: Masks,
} where symbols.size == masks.size
  // Each symbol that's mentioned has a class of its own, and the table agrees with the Map.
  claim @masks.class_count == @classes.size + 1
  claim every _, class in @classes { masks.unmentioned < class < @masks.class_count }
  claim every first, class in @classes {
    every second, other in @classes { class != other or first == second }
  }
  claim tells_apart(@byte_of) and codes_each_symbol(@coded)
  claim every symbol: T {
    if @byte_of(symbol) is some(byte) { @byte_classes[Int(byte)] == @class_in_map(symbol) }
  }

spec fn tells_apart<T: Key + Copy + Owned>(byte_of: fn(T) -> Byte?) -> Bool {
  every first: T {
    every second: T {
      byte_of(first) is none or byte_of(first) != byte_of(second) or first == second
    }
  }
}

// Either every chunk has codes or none does, and a symbol's code is the same in any chunk.
spec fn codes_each_symbol<T: Key + Copy + Owned>(coded: fn([T]) -> Coded?) -> Bool {
  every symbols: List<T> {
    match coded(symbols) {
      none => coded([]) is none
      some(chunk) => chunk.size() == symbols.size
        and every at, symbol in symbols { chunk.code_at(at) == code_by(coded, symbol) }
    }
  }
}

spec fn Pattern.class_in_map(self, symbol: T) -> Class {
  @classes.get(symbol) else masks.unmentioned
}

spec fn Pattern.classes_in_map(self, symbols: [T]) -> [Class] {
  symbols.map(symbol => @class_in_map(symbol))
}

// The search for this pattern in a stream. search.stet says what that should find.
spec fn Pattern.search(self, stream: [T], max_errors: Size) -> Search {
  require stream.size <= longest_stream

  Search { masks: @masks, stream: @classes_in_map(stream), allowance: max_errors }
}

// Whether a search is for this pattern, and has these symbols from a position on.
spec fn Pattern.spells(self, search: Search, position: Int, symbols: [T]) -> Bool {
  identical(search.masks, @masks)
    and 0 <= position <= search.stream.size - symbols.size
    and every at, symbol in symbols { search.stream[position + at] == @class_in_map(symbol) }
}

// Each position accepts its own symbol, and no other.
pub spec fn Pattern.is_exactly(self, symbols: [T]) -> Bool {
  @symbols == symbols and every position in 0..symbols.size {
    every symbol: T { @accepts(position, symbol) == (symbol == symbols[position]) }
  }
}

// An empty pattern is refused, because it would be found everywhere.
pub data EmptyPattern {}

EmptyPattern is Shown {
  fn text(self) -> Text { "the pattern is empty" }
}

// Makes a pattern of any symbols that can be a Map's keys, such as words, numbers or your own
// cases.
pub fn Pattern.of(symbols: [T]) -> Pattern<T> fails EmptyPattern {
  claim never panics except [too_many_symbols]
  claim terminates
  claim if symbols.is_empty() { fails } else { succeeds and result.is_exactly(symbols) }

  build(symbols, no_byte, no_codes)
}

// Makes a pattern for searching bytes. It finds the same as one from `Pattern.of`, but much faster.
pub fn byte_pattern(bytes: [u8]) -> Pattern<u8> fails EmptyPattern {
  claim never panics except [too_many_symbols]
  claim terminates
  claim if bytes.is_empty() { fails } else { succeeds and result.is_exactly(bytes) }

  build(bytes, same_byte, byte_codes)
}

// Makes a pattern for searching Chars, so that an accented letter counts as one symbol and not as
// two or three bytes.
pub fn text_pattern(text: Str) -> Pattern<Char> fails EmptyPattern {
  claim never panics except [too_many_symbols]
  claim terminates
  claim if text.is_empty() { fails } else { succeeds and result.is_exactly(text.char_list()) }

  build(text.char_list(), latin_byte, char_codes)
}

// A proof about a stored function has to hold for every one of its type in the program. This type
// is private, as Coded is, so that none of an importer's can count as a pattern's.
type Byte = distinct u8

fn no_byte<T>(_symbol: T) -> Byte? { none }
fn same_byte(byte: u8) -> Byte? { Byte(byte) }
fn latin_byte(char: Char) -> Byte? { Byte.of(Int(char)) }

fn no_codes<T>(_symbols: [T]) -> Coded? { none }
fn byte_codes(bytes: [u8]) -> Coded? { :bytes(bytes) }
fn char_codes(chars: [Char]) -> Coded? { :chars(chars) }

fn build<T: Key + Copy + Owned>(
  symbols: [T],
  take byte_of: fn(T) -> Byte?,
  take coded: fn([T]) -> Coded?,
) -> Pattern<T> {
  proved require tells_apart(byte_of) and codes_each_symbol(coded)
  claim never panics except [too_many_symbols]
  claim terminates
  claim if symbols.is_empty() { fails } else { succeeds and result.is_exactly(symbols) }

  if symbols.is_empty() { fail EmptyPattern {} }
  var pattern = Pattern<T> {
    symbols,
    classes: Map(),
    byte_of,
    byte_classes: [masks.unmentioned; 256],
    coded,
    masks: Masks(symbols.size),
  }

  for position in 0..symbols.size {
    invariant pattern.symbols == symbols
    invariant every at in 0..symbols.size {
      every symbol: T {
        pattern.accepts(at, symbol) == (at < position and symbol == symbols[at])
      }
    }

    pattern.allow(position, symbols[position..=position])
  }

  // Unless it's tiny, a Map with room to spare finds much sooner that a symbol is missing.
  if not pattern.has_codes() and pattern.classes.size > 4 { pattern.classes.reserve(24) }
  pattern
}

// Lets a position accept these symbols too, at no cost in errors. The first position is 0.
pub fn Pattern.allow(edit self, position: Size, symbols: [T]) {
  require position < @symbols.size
  claim never panics except [too_many_symbols]
  claim terminates
  claim @symbols == old @symbols
  claim every at in 0..@symbols.size {
    every symbol: T {
      @accepts(at, symbol)
        == ((old self).accepts(at, symbol) or (at == position and symbols.has(symbol)))
    }
  }

  for done, symbol in symbols {
    invariant every at in 0..@symbols.size {
      every other: T {
        @accepts(at, other)
          == ((old self).accepts(at, other) or (at == position and symbols[..done].has(other)))
      }
    }

    class = @classes.get(symbol) else { @add_class(symbol) }
    @masks.allow(position, class)
  }
}

fn Pattern.add_class(edit self, symbol: T) -> Class {
  proved require not @classes.has(symbol)
  claim before too_many_symbols() { (old @classes).size + 1 >= 1 << 32 }
  claim @symbols == old @symbols and @classes.get(symbol) == result
  claim every at in 0..@symbols.size {
    every other: T { @accepts(at, other) == (old self).accepts(at, other) }
  }

  class = @masks.add_class()
  @classes[symbol] = class
  if @byte_of(symbol) is some(byte) { @byte_classes[Int(byte)] = class }
  class
}

// Lets a position accept every symbol.
pub fn Pattern.allow_any(edit self, position: Size) {
  require position < @symbols.size
  claim never panics
  claim terminates
  claim @symbols == old @symbols
  claim every at in 0..@symbols.size {
    every symbol: T {
      @accepts(at, symbol) == ((old self).accepts(at, symbol) or at == position)
    }
  }

  @masks.allow_any(position)
}

pub fn Pattern.accepts(self, position: Size, symbol: T) -> Bool {
  require position < @symbols.size
  claim never panics
  claim terminates
  claim result == @masks.has(position, @class_in_map(symbol))

  @masks.accepts(position, @class_of(symbol))
}

fn Pattern.class_of(self, symbol: T) -> Class {
  claim never panics
  claim result == @class_in_map(symbol) < @masks.class_count

  if @byte_of(symbol) is some(byte) { return @byte_classes[Int(byte)] }
  @classes.get(symbol) else masks.unmentioned
}

fn Pattern.classes_of(self, symbols: [T]) -> List<Class> {
  claim never panics
  claim result == @classes_in_map(symbols)

  symbols.map(symbol => @class_of(symbol))
}

fn Pattern.has_codes(self) -> Bool { @coded([]) is not none }

// This is 0 for a symbol that has no code.
fn Pattern.code_of(self, symbol: T) -> u8 { code_by(@coded, symbol) }

fn code_by<T: Key + Copy + Owned>(coded: fn([T]) -> Coded?, symbol: T) -> u8 {
  if coded([symbol]) is some(one) and one.size() == 1 { one.code_at(0) } else { 0 }
}

// The codes of the symbols that a position accepts.
fn Pattern.codes_at(self, position: Size) -> CodeSet {
  require position < @symbols.size
  claim never panics
  claim terminates
  claim every symbol: T {
    if @masks.has(position, @class_in_map(symbol)) { has_code(result, @code_of(symbol)) }
  }

  if @masks.accepts(position, masks.unmentioned) { return [u64.max_value(); 4] }
  var set = [u64(0); 4]
  for symbol, class in @classes {
    invariant every known, its_class in @classes {
      _rest.has(known) or not @masks.has(position, its_class) or has_code(set, @code_of(known))
    }

    if @masks.accepts(position, class) { gram.add_code(edit set, @code_of(symbol)) }
  }

  set
}
