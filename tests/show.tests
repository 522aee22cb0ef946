import approx { Pattern }
import ./helpers { shown }

test "each kind of error has its own mark" {
  hits = Pattern.of("hello world".char_list()).find_in("oh, hal_lo wrld!".char_list(), 3)
  expect hits.map(hit => hit.show()) == ["h[e>a]l[+_]lo w[-o]rld"]
}

test "words are shown with a separator" {
  pattern = Pattern<Text>.of(["mind", "the", "gap", "please"])
  heard: List<Text> = ["now", "mind", "a", "gap", "please"]
  expect pattern.find_in(heard, 1).map(hit => hit.show(" ")) == ["mind [the>a] gap please"]
}

test "a symbol from a set is shown as it was found, by the caller's name for it" {
  var pattern = Pattern<u8>.of([0x10, 0x20, 0x30, 0x40])
  pattern.allow_any(1)
  hits = pattern.find_in([0x10, 0xff, 0x40], 1)
  expect hits.map(hit => hit.show_by(byte => byte.hex(2), " ")) == ["10 ff [-30] 40"]
}

test "a misread first or last symbol is left out of a tidied hit, and shown as deleted" {
  (text, expected) = each(("jello", "1..5 [-h]ello"), ("hellx", "0..4 hell[-o]"))
  hits = approx.text_pattern("hello").find_in(text.char_list(), 1)
  expect shown(hits) == expected
}

fn last_hit(pattern: Str, max_errors: Size, text: Str) -> Text? {
  hits = approx.text_pattern(pattern).find_in(text.char_list(), max_errors, :keep_all)
  (try hits.last()).show()
}

test last_hit {
  "hello", 0, "xxhello"  => "hello"
  "hello", 1, "xxhallo"  => "h[e>a]llo"
  "hello", 1, "xxhexllo" => "he[+x]llo"
  "hello", 1, "xxhllo"   => "h[-e]llo"
  "hello", 1, "xxjello"  => "[-h]ello"
  "hello", 1, "hellox"   => "hello[+x]"
  "hello", 4, "o"        => "[-h][-e][-l][-l]o"
  "ab", 2, "xyz"         => "[a>z][-b]"
}
