// One Finder can search many streams, if it's finished after each.

import approx { Finder, Hit }

fn shown(hits: [Hit<Char>]) -> List<Text> { hits.map(hit => "{hit.start}..{hit.end} {hit.show()}") }

type Reader { finder: Finder<Char> }

test "a hit isn't given again after `finish`" {
  var reader = Reader { finder: Finder(approx.text_pattern("alarm"), 1) }
  expect reader.finder.push("an alxrm".char_list()).is_empty()
  expect shown(reader.finder.finish()) == ["3..8 al[a>x]rm"]
  expect reader.finder.finish().is_empty()
  expect reader.finder.push("no more today".char_list()).is_empty()
  expect reader.finder.finish().is_empty()
}
