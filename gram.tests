// The fewest edits that turn the pattern into any start of the codes.
fn errors_at_start(pattern: [u8], codes: [u8]) -> Int {
  if pattern.is_empty() or codes.is_empty() { return pattern.size }
  if pattern[0] == codes[0] { return errors_at_start(pattern[1..], codes[1..]) }
  skipped = min(errors_at_start(pattern[1..], codes), errors_at_start(pattern, codes[1..]))
  1 + min(skipped, errors_at_start(pattern[1..], codes[1..]))
}

test "a gram is near just the codes that few edits turn it into" (wanted: [u8; 7], found: [u8; 8]) {
  pattern = wanted.map(byte => byte % 3)[..each(0, 3, 6, 7)].list()
  codes = found.map(byte => byte % 3)
  gram = Gram(pattern.map(code => [u64(1) << code, 0, 0, 0]))
  errors = errors_at_start(pattern, codes)
  expect gram.is_within_one(codes.load_le64(0)) == (errors <= 1)
  if pattern.size <= 6 {
    expect gram.is_within_two(codes.load_le64(0)) == (errors <= 2)
  }
}
