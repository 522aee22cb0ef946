test "a finder's memory doesn't grow with the stream" {
  // The stream has no hits, or scattered ones, or one clump that never ends.
  chunk = each("....................", "........abxbab......", "abababababababababab")
  pattern = if each(true, false) { Pattern.of("ababab".bytes) } else { byte_pattern("ababab") }
  var finder = Finder(pattern, 2, each(Overlaps.all))
  for _ in 0..200 {
    _ = finder.push(chunk.bytes)
    expect finder.sweep.window.symbols.size <= 60
    if finder.tidier?.oldest() is some(oldest) {
      expect finder.sweep.window.end() - oldest.end <= 24
    }
  }
}

test "a finder only copies the words of a sentence that may be part of a hit" {
  var finder = Finder(Pattern<Text>.of(["please", "mind", "the", "gap", "now"]), 1)
  _ = finder.push(["please", "do", "not", "mind", "me", "or", "the", "gap"])
  expect finder.sweep.window.symbols.is_empty()
  _ = finder.push(["but", "do", "please", "er"])
  expect finder.sweep.window.symbols == ["please", "er"]
}
