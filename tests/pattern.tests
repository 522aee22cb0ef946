import approx { EmptyPattern, Pattern }

fn accepted_at(pattern: Pattern<u8>, position: Size) -> Text {
  "abcxyz".bytes.filter(byte => pattern.accepts(position, byte)).utf8_lossy()
}

test "a position accepts its own symbol, and those that were allowed there" {
  var pattern = Pattern.of("aba".bytes)
  pattern.allow(2, "xb".bytes)
  expect accepted_at(pattern, 0) == "a"
  expect accepted_at(pattern, 1) == "b"
  expect accepted_at(pattern, 2) == "abx"
}

test "a position that accepts anything also accepts a symbol that's mentioned later" {
  var pattern = Pattern.of("ab".bytes)
  pattern.allow_any(0)
  pattern.allow(1, "z".bytes)
  expect accepted_at(pattern, 0) == "abcxyz"
  expect accepted_at(pattern, 1) == "bz"
}

test "positions in different machine words are kept apart" {
  var pattern = Pattern.of("a".repeat(130).bytes)
  changed = each(0, 63, 64, 127, 128, 129)
  pattern.allow(changed, "x".bytes)
  for position in 0..130 {
    expect accepted_at(pattern, position) == if position == changed { "ax" } else { "a" }
  }
}

test "an empty pattern is refused" {
  expect Pattern.of("".bytes) fails EmptyPattern {}
  expect "{EmptyPattern {}}" == "the pattern is empty"
}

test "a pattern of bytes accepts what a general one does" (first: u8, rest: [u8], others: [u8]) {
  symbols = [first] + rest
  var fast = approx.byte_pattern(symbols), general = Pattern.of(symbols)
  fast.allow(rest.size, others)
  general.allow(rest.size, others)
  for position in 0..symbols.size {
    for byte in u8(0)..=255 {
      expect fast.accepts(position, byte) == general.accepts(position, byte)
    }
  }
}

test "a pattern of text counts characters, and tells apart those whose low bytes are the same" {
  // These are U+0061, U+00E9, U+0161 and U+1F361.
  chars = "aéš🍡".char_list()
  pattern = approx.text_pattern("aéš🍡")
  for position, own in chars {
    expect chars.filter(char => pattern.accepts(position, char)) == [own]
  }

  expect not approx.text_pattern("a").accepts(0, 'š')
  expect approx.text_pattern("") fails EmptyPattern {}
}
