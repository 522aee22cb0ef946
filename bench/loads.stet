// Makes up the streams that the benchmark searches. They're the same in every run.

import random { Rng }

// English's most common words come first.
const common_words = """
  the of and to a in that it is was he for as with his on be at by had not but from or have an they
  which one you were her all she there would their we him been has when who will more no if out so
  said what up its about into than them can only other new some could time these two may then do
  first any my now such like our over man me even most made after also did many before must through
  back years where much your way well down should because each just those people how too little
  state good very make world still own see men work long get here between both life being under
  never day same another know while last might us great old year off come since against go came
  right used take three himself few house use during without again place around however home small
  found thought went say part once general high upon school every don't does got united left number
  course war until always away something fact though water less public put think almost hand enough
  far took head yet government system better set told nothing night end why called didn't eyes find
  going look asked later knew point next city business give group toward young days let room
  president side social given present several order national possible rather second face among form
  important often things looked early white case become large need big four within felt along
  children saw best church ever least power development light thing seemed family interest want
  members mind country area others done turned although open service certain kind problem began
  different door thus help sense means whole matter perhaps itself times human law line above name
  example action company hands local show whether five history gave today either act feet across
  taken past quite anything seen having death experience body word half really week field car words
  already themselves information tell together college shall money period held keep sure probably
  harbour master morning letter evening river captain committee report weather northern café naïve
  """

// Rarer words are made of these.
const syllables = """
  ter con ing re tion al er ly de com pro ment in ed es an ex per di ty ble ate ver en man or ca na
  dis ri sion ma la ni ful ness sta tra por mar ward ous ish ent ton ley sur pre un ac ad ple cle
  """

// Each phrase, and the number of times that it's planted in a hundred pages.
const planted_phrases: List<(Text, Int)> = [
  ("northern", 30),
  ("government", 200),
  ("lighthouse's", 1),
  ("harbour master", 300),
  ("in the first place", 50),
  ("the royal commission", 10),
  ("on the following morning", 100),
  ("the secretary of the society", 3),
  ("it is a matter of public interest", 20),
  ("the committee's report on the state mill", 1),
]

pub data Prose { phrases: List<Text>, pages: List<List<Char>> }

// Makes pages of about 3,000 characters, of which 3 in 100 are misread. The last phrase is a
// passage of 300 characters.
pub fn prose(page_count: Size) -> Prose {
  var rng = random.new(1), passage = ""
  words = List.filled_by(20_000, rank => spell(rank))
  while passage.size < 300 {
    word = words[common_rank(edit rng)]
    if word.is_ascii() { passage.add("{word} ") }
  }

  passage.truncate(300)
  var phrases = copy planted_phrases
  phrases.push((passage, 1))
  pages = List.filled_by(page_count, _ => {
    var parts = List.filled_by(480, _ => copy words[common_rank(edit rng)])
    for (phrase, count) in phrases {
      for _ in 0..(count + rng.below(100)) / 100 { parts[rng.below(parts.size)] = phrase }
    }

    for _ in 0..50 {
      parts[rng.below(parts.size)].add([",", ".", ",", "”"][rng.below(4)])
    }

    chars = parts.join(" ").replace("'", "’").char_list()
    damaged(chars, 0.03, "1Il0rnceé .".char_list(), edit rng)
  })

  Prose { phrases: phrases.map(((phrase, _)) => phrase), pages }
}

// Words are numbered from the most common to the rarest.
pub data Transcript { phrase: List<Int>, sentences: List<List<Int>> }

pub fn transcript(word_count: Size) -> Transcript {
  var rng = random.new(2), sentences = List<List<Int>>()
  phrase: List<Int> = [0, 310, 1, 4_200, 75, 5, 1_150, 9_000]
  words = with_copies(word_count, phrase, 10_000, 0.1, edit rng, common_rank)
  var rest = words[..]
  while not rest.is_empty() {
    sentence = rest.first_items(rng.between(5, 30))
    sentences.push(sentence)
    rest = rest[sentence.size..]
  }

  Transcript { phrase, sentences }
}

pub data Readings { signature: List<u8>, packets: List<List<u8>> }

pub fn readings(count: Size) -> Readings {
  var rng = random.new(3)
  signature = List.filled_by(100, _ => u8(rng.below(16)))
  codes = with_copies(count, signature, 50_000, 0.05, edit rng, any_code)
  Readings { signature, packets: codes.chunks(256).map(packet => packet.list()) }
}

fn any_code(edit rng: Rng) -> u8 { u8(rng.below(16)) }

// Makes noise that has a damaged copy of `wanted` about once in `spacing` symbols.
fn with_copies<T: Plain>(
  count: Size,
  wanted: [T],
  spacing: Size,
  error_rate: F64,
  edit rng: Rng,
  noise: fn(edit Rng) -> T,
) -> List<T> {
  var symbols = List<T>()
  while symbols.size < count {
    for _ in 0..rng.below(2 * spacing) { symbols.push(noise(edit rng)) }
    misreadings = List.filled_by(8, _ => noise(edit rng))
    symbols.extend(damaged(wanted, error_rate, misreadings, edit rng))
  }

  symbols.truncate(count)
  symbols
}

fn damaged<T: Plain>(symbols: [T], error_rate: F64, misreadings: [T], edit rng: Rng) -> List<T> {
  var read = List<T>()
  for symbol in symbols {
    if not rng.chance(error_rate) {
      read.push(symbol)
      continue
    }

    wrong = misreadings[rng.below(misreadings.size)]
    match rng.below(4) {
      0 => {}
      1 => read.extend([wrong, symbol])
      else => read.push(wrong)
    }
  }

  read
}

// Picks one of 20,000 words by Zipf's law.
fn common_rank(edit rng: Rng) -> Size { F64(20_001).pow(rng.float()).to_int_clamped(1, 20_000) - 1 }

const common_list: List<Text> = common_words.words().map(word => "{word}")
const syllable_list: List<Text> = syllables.words().map(word => "{word}")

pub fn spell(rank: Int) -> Text {
  if rank < common_list.size { return common_list[rank] }
  var word = "", rest = rank
  while rest > 0 {
    word.add(syllable_list[rest % syllable_list.size])
    rest /= syllable_list.size
  }

  word
}
