// Times three kinds of search as an ordinary caller would run them: scanned pages, a transcript and
// a sensor's packets. Build it with `stet build bench/main.stet`, and name the load to run.
//
// A digest of each search's results goes to standard output, so that two builds can be compared,
// and its time goes to standard error.

import approx { Edit, Finder, Hit, Pattern, Scanner }
import ./loads

// Each stream is this many passes over the same data, which is still too large for a core's cache.
const passes = 10

fn pages() {
  prose = loads.prose(50_000 / passes)
  for phrase in prose.phrases {
    var pattern = approx.text_pattern(phrase)
    pattern.allow(0, [Char(phrase[0].upper_ascii())])
    for position, char in phrase.char_list() {
      if char == '\'' { pattern.allow(position, ['’']) }
      if char == 'l' and position % 2 == 0 { pattern.allow(position, ['1', 'I']) }
    }

    max_errors = if phrase.size == 300 { 45 } else { phrase.size / 6 }
    find("{phrase.size} characters", pattern, max_errors, prose.pages)
  }
}

fn transcript() {
  heard = loads.transcript(50_000_000 / passes)
  spelled = heard.sentences.map(sentence => sentence.map(word => loads.spell(word)))
  find("words", Pattern.of(heard.phrase.map(word => loads.spell(word))), 2, spelled)
  find("numbered words", Pattern.of(heard.phrase), 2, heard.sentences)
}

fn sensor() {
  readings = loads.readings(500_000_000 / passes)
  pattern = approx.byte_pattern(readings.signature)
  find("codes", pattern, 10, readings.packets)

  started = Clock.monotonic()
  var scanner = Scanner(pattern, 10), tally = Tally {}
  for _ in 0..passes {
    for packet in readings.packets {
      for ending in scanner.push(packet) { tally.add(ending.end + ending.errors) }
    }
  }

  tally.report("raw codes", started)
}

fn find<T: Key + Copy + Owned>(
  title: Str,
  pattern: Pattern<T>,
  max_errors: Size,
  chunks: [List<T>],
) {
  started = Clock.monotonic()
  var finder = Finder(pattern, max_errors), tally = Tally {}
  for _ in 0..passes {
    for chunk in chunks {
      for hit in finder.push(chunk) { tally.add(digest(hit)) }
    }
  }

  for hit in finder.finish() { tally.add(digest(hit)) }
  tally.report(title, started)
}

fn digest<T>(hit: Hit<T>) -> Int {
  var sum = hit.start *% 31 +% hit.end *% 7 +% hit.errors
  for step in hit.edits { sum = sum *% 5 +% kind_of(step) }
  sum
}

fn kind_of<T>(step: Edit<T>) -> Int {
  match step {
    :keep(_) => 0
    :substitute(_, _) => 1
    :insert(_) => 2
    :delete(_) => 3
  }
}

type Tally { count: Size = 0, sum: Int = 0 }

fn Tally.add(edit self, value: Int) {
  @count += 1
  @sum = @sum *% 1_000_003 +% value
}

fn Tally.report(self, title: Str, started: MonotonicTime) {
  Log.line("{title}: {(Clock.monotonic() - started).ms()} ms")
  Console.print("{title}: {@count} found, digest {u32.wrap(@sum).hex(8)}")
}

fn main() -> u8 {
  for load in Env.args() {
    if load == "pages" {
      pages()
    } else if load == "transcript" {
      transcript()
    } else if load == "sensor" {
      sensor()
    } else {
      Log.line("the loads are pages, transcript and sensor")
      return 2
    }
  }

  0
}
