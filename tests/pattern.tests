import approx { EmptyPattern, Pattern }

fn accepted_at(pattern: Pattern<u8>, position: Size) -> Text {
  "abcxyz".bytes.filter(byte => pattern.accepts(position, byte)).utf8_lossy()
}

test "a position accepts its own symbol, and those that were allowed there" {
  var pattern = Pattern.of("aba".bytes)
  pattern.allow(2, "xb".bytes)
  expect accepted_at(pattern, 0) == "a"
  expect accepted_at(pattern, 1) == "b"
  expect accepted_at(pattern, 2) == "abx"
}

test "a position that accepts anything also accepts a symbol that's mentioned later" {
  var pattern = Pattern.of("ab".bytes)
  pattern.allow_any(0)
  pattern.allow(1, "z".bytes)
  expect accepted_at(pattern, 0) == "abcxyz"
  expect accepted_at(pattern, 1) == "bz"
}

test "positions in different machine words are kept apart" {
  var pattern = Pattern.of("a".repeat(130).bytes)
  changed = each(0, 63, 64, 127, 128, 129)
  pattern.allow(changed, "x".bytes)
  for position in 0..130 {
    expect accepted_at(pattern, position) == if position == changed { "ax" } else { "a" }
  }
}

test "an empty pattern is refused" {
  expect Pattern.of("".bytes) fails EmptyPattern {}
  expect "{EmptyPattern {}}" == "the pattern is empty"
}
