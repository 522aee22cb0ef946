test "a finder's memory doesn't grow with the stream" {
  // The stream has no hits, or scattered ones, or one clump that never ends.
  chunk = each("....................", "........abxbab......", "abababababababababab")
  var finder = Finder(Pattern.of("ababab".bytes), 2, each(Overlaps.all))
  for _ in 0..200 {
    _ = finder.push(chunk.bytes)
    expect finder.window.symbols.size <= 60
    if finder.tidier?.oldest() is some(oldest) { expect finder.column.position - oldest.end <= 24 }
  }
}
