// How tidied hits are widened over their misread first and last symbols.

import approx { Edit, Finder, Pattern }
import random
import ./cases { entries_of }
import ./helpers { find_each_way, shown, shown_list }

fn widened(phrase: Str, max_errors: Size, text: Str) -> Text {
  entries = entries_of([(phrase, max_errors)])
  hits = find_each_way(entries, text, :tidy_and_widen).map(found => found.hit)
  plain = find_each_way(entries, text, :tidy)
  expect hits.map(hit => hit.errors) == plain.map(found => found.hit.errors)
  shown(hits)
}

test widened {
  "hello", 1, "say jello now"        => "4..9 [h>j]ello"
  "hello", 1, "say hellx now"        => "4..9 hell[o>x]"
  "hello", 1, "say helo now"         => "4..8 hel[-l]o"
  "hello", 1, "say hello now"        => "4..9 hello"
  "warranty", 2, "no Warrantv given" => "3..11 [w>W]arrant[y>v]"
  "warranty", 2, "no WArranty given" => "3..11 [w>W][a>A]rranty"
  "warranty", 2, "no Warrxnty given" => "3..11 [w>W]arr[a>x]nty"
  // At either end of the stream, the nearest deletion gets the only symbol.
  "warranty", 2, "Arranty"           => "0..7 [-w][a>A]rranty"
  "warranty", 2, "no warranT"        => "3..10 warran[t>T][-y]"
  // A symbol that's really missing looks like a misread one.
  "hello", 1, "say hell now"         => "4..9 hell[o> ]"
  // A symbol that's read may be matched further out in the pattern, at either end.
  "0042", 1, "id 8042 ok"            => "4..7 0[-0]42"
  "elephant", 2, "an ELephant here"  => "5..11 e[-l][-e]phant"
  "until", 1, "valid untll May"      => "6..10 unt[-i]l"
  "liable", 1, "not llable for"      => "5..10 l[-i]able"
  // A letter that's misread as two is only half taken in.
  "modify", 2, "to rnodify it"       => "4..10 [m>n]odify"
  "alarm", 2, "an alarrn rang"       => "3..8 alar[m>r]"
  // No hit takes a symbol that another has.
  "hello", 1, "hellhello"            => "0..4 hell[-o], 4..9 hello"
  "hello", 1, "helloello"            => "0..5 hello, 5..9 [-h]ello"
  "hello", 1, "hellhxllo......"      => "0..4 hell[-o], 4..9 h[e>x]llo"
  "warranty", 2, "warranTwarranty"   => "0..7 warran[t>T][-y], 7..15 warranty"
  // If both want it, the earlier one gets it.
  "hello", 1, "hellxello"            => "0..5 hell[o>x], 5..9 [-h]ello"
  "hello", 1, "hellxyello"           => "0..5 hell[o>x], 5..10 [h>y]ello"
}

test "a hit isn't widened if a set further out accepts its first symbol" {
  var entries = entries_of([("1234-X", 1)])
  for position in 0..4 { entries[0].pattern.allow(position, "0123456789".char_list()) }
  hits = find_each_way(entries, "no Z234-X ok", :tidy_and_widen)
  expect shown_list(hits) == ["#0 4..9 234[-4]-X"]
}

test "a long copy that's cut short takes in all the symbols that are left" {
  var rng = random.new(1)
  phrase = Text.from_chars(List.filled_by(3_000, _ => Char(u8('a' + rng.below(26)))))
  text = "{phrase[..2_600]}{".".repeat(100)}"
  hits = find_each_way(entries_of([(phrase, 500)]), text, :tidy_and_widen).map(found => found.hit)
  expect hits.map(hit => (hit.start, hit.end, hit.errors)) == [(0, 2_700, 400)]

  (wanted, edits) = (phrase.char_list(), hits[0].edits)
  expect edits[..2_600] == wanted[..2_600].map(char => Edit<Char>.keep(char))
  expect edits[2_600..2_700] == wanted[2_600..2_700].map(char => Edit<Char>.substitute(char, '.'))
  expect edits[2_700..] == wanted[2_700..].map(char => Edit<Char>.delete(char))
}

test "hits aren't widened unless I ask" {
  hits = approx.text_pattern("hello").find_in("say jello now".char_list(), 1)
  expect shown(hits) == "5..9 [-h]ello"
  both_ends = approx.text_pattern("warranty").find_in("no Warrantv given".char_list(), 2)
  expect shown(both_ends) == "4..10 [-w]arrant[-y]"
}

test "finishing a copy widens its hit no further than its own stream" {
  var finder = Finder(approx.text_pattern("hello"), 1, :tidy_and_widen)
  expect finder.push("say hell".char_list()).is_empty()
  var copied = copy finder
  expect shown(copied.finish()) == "4..8 hell[-o]"
  expect shown(copied.push("ello there".char_list()) + copied.finish()) == "0..4 [-h]ello"
  expect shown(finder.push("x now".char_list()) + finder.finish()) == "4..9 hell[o>x]"
}

test "a widened hit comes once the stream is well past it, or with a flawless one after it" {
  var finder = Finder(approx.text_pattern("alarm"), 1, :tidy_and_widen)
  expect shown(finder.push("an alarx{".".repeat(100)}".char_list())) == "3..8 alar[m>x]"
  expect finder.finish().is_empty()
  expect shown(finder.push("an alarx, then alarm".char_list())) == "3..8 alar[m>x], 15..20 alarm"
}

fn widened_list(list: [(Str, Int)], text: Str) -> List<Text> {
  shown_list(find_each_way(entries_of(list), text, :tidy_and_widen))
}

test "a list's hits are widened, and keep their places" {
  text = "a contributor made modificationz here"
  hits = widened_list([("Contributor", 1), ("Modifications", 2)], text)
  expect hits == ["#0 2..13 [C>c]ontributor", "#1 19..32 [M>m]odification[s>z]"]
  expect widened_list([], text).is_empty()
}

test "none takes a symbol of another pattern's hit, even one that would fit" {
  expect widened_list([("scat", 2), ("tin", 0)], "xcatin") == ["#0 0..3 [s>x]ca[-t]", "#1 3..6 tin"]
}

test "a misheard first word is taken in, unless its position accepts it" {
  var pattern = Pattern<Text>.of(["call", "the", "harbour", "master"])
  heard: List<Text> = ["please", "ring", "the", "harbour", "master", "now"]
  misheard = pattern.find_in(heard, 1, :tidy_and_widen)
  expect misheard.map(hit => (hit.start, hit.end, hit.errors)) == [(1, 5, 1)]
  expect misheard[0].show(" ") == "[call>ring] the harbour master"

  pattern.allow(0, ["ring"])
  accepted = pattern.find_in(heard, 1, :tidy_and_widen)
  expect accepted.map(hit => (hit.start, hit.end, hit.errors)) == [(1, 5, 0)]
}
