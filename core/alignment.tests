// Aligns a pattern of the letters a to z with the end of a text, and returns the stretch and the
// first letter of each step.
fn align(pattern: Str, text: Str, errors: Size) -> (Text, Text) {
  require not pattern.is_empty(), concat([pattern, text]).all(letter => letter is 'a'..='z')

  var masks = Masks(pattern.size)
  for _ in 0..26 { _ = masks.add_class() }
  for position, letter in pattern.bytes { masks.allow(position, class_of(letter)) }

  before = text.bytes.map(class_of)
  alignment = Alignment(masks, before, errors)
  steps = alignment.steps(masks, before.last_items(alignment.length))
  (text.last_bytes(alignment.length), steps.map(step => step.name.first_bytes(1)).join(""))
}

fn class_of(letter: u8) -> Class { Class(letter - 'a' + 1) }

test align {
  "hello", "xxhello", 0  => ("hello", "kkkkk")
  "hello", "xxhallo", 1  => ("hallo", "kskkk")
  "hello", "xxhexllo", 1 => ("hexllo", "kkikkk")
  "hello", "xxhllo", 1   => ("hllo", "kdkkk")
  "hello", "xxjello", 1  => ("ello", "dkkkk")
  "hello", "hellox", 1   => ("hellox", "kkkkki")
  "hello", "o", 4        => ("o", "ddddk")
  "ab", "xyz", 2         => ("z", "sd")
}
