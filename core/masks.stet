// Says which symbols each position of a pattern accepts, as the bit vectors that the scan works on.

// Symbols are numbered, so that the search is the same code for every type of symbol. Each symbol
// that the pattern mentions has a class of its own, and all the rest share one.
pub type Class = u32

pub const unmentioned: Class = 0

// The number of pattern positions in one machine word.
pub const block_size = 64

// Each class has a word for each block of the pattern, with a bit for each position that accepts
// it.
pub type Masks {
  pub readonly size: Size,
  pub readonly block_count: Size,
  words: List<u64>,
  // The same for the pattern read backward, which is how a hit's start is found.
  backward_words: List<u64>,
} where size >= 1 and block_count == (size + block_size - 1) / block_size

// Makes the masks for a pattern of `size` positions, which accept nothing yet.
pub fn Masks.new(size: Size) -> Masks {
  require size >= 1

  block_count = (size + block_size - 1) / block_size
  words = List.filled(block_count, u64(0))
  Masks { size, block_count, words, backward_words: words }
}

// Splits a class off from the unmentioned symbols. It's accepted wherever they are.
pub fn Masks.add_class(edit self) -> Class {
  class = Class(@words.size / @block_count)
  @words.append(copy @of_class(unmentioned))
  @backward_words.append(copy @backward_of_class(unmentioned))
  class
}

pub fn Masks.allow(edit self, position: Size, class: Class) {
  require position < @size

  set_bit(edit @words[class * @block_count..], position)
  set_bit(edit @backward_words[class * @block_count..], @size - 1 - position)
}

fn set_bit(edit words: [u64], bit: Size) { words[bit / block_size] |= u64(1) << (bit % block_size) }

pub fn Masks.allow_any(edit self, position: Size) {
  require position < @size

  for class in 0..@words.size / @block_count { @allow(position, Class(class)) }
}

pub fn Masks.accepts(self, position: Size, class: Class) -> Bool {
  require position < @size

  (@word(class, position / block_size) >> (position % block_size)) & 1 == 1
}

// The number of positions in a block. Only the last block can be short.
pub fn Masks.rows_in(self, block: Size) -> Size {
  require block < @block_count
  claim 1 <= result <= block_size

  min(@size - block * block_size, block_size)
}

pub fn Masks.word(self, class: Class, block: Size) -> u64 { @words[class * @block_count + block] }

// For a pattern of one block.
pub fn Masks.backward_word(self, class: Class) -> u64 { @backward_words[class] }

pub fn Masks.of_class(self, class: Class) -> [u64] {
  @words[class * @block_count..][..@block_count]
}

pub fn Masks.backward_of_class(self, class: Class) -> [u64] {
  @backward_words[class * @block_count..][..@block_count]
}
