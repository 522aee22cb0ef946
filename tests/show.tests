import approx { Pattern }

test "each kind of error has its own mark" {
  hits = Pattern.of("hello world".char_list()).find_in("oh, hal_lo wrld!".char_list(), 3)
  expect hits.map(hit => hit.show()) == ["h[e>a]l[+_]lo w[-o]rld"]
}

test "words are shown with a separator" {
  pattern = Pattern<Text>.of(["mind", "the", "gap", "please"])
  heard: List<Text> = ["now", "mind", "a", "gap", "please"]
  expect pattern.find_in(heard, 1).map(hit => hit.show(" ")) == ["mind [the>a] gap please"]
}

test "a symbol from a set is shown as it was found, by the caller's name for it" {
  var pattern = Pattern<u8>.of([0x10, 0x20, 0x30, 0x40])
  pattern.allow_any(1)
  hits = pattern.find_in([0x10, 0xff, 0x40], 1)
  expect hits.map(hit => hit.show_by(byte => byte.hex(2), " ")) == ["10 ff [-30] 40"]
}
