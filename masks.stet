// Says which symbols each position of a pattern accepts, as the bit vectors that the scan works on.

part proofs/masks

// Symbols are numbered, so that the search is the same code for every type of symbol. Each symbol
// that the pattern mentions has a class of its own, and all the rest share one.
internal type Class = u32

internal const unmentioned: Class = 0

// The number of pattern positions in one machine word.
internal const block_size = 64

// Each class has a word for each block of the pattern, with a bit for each position that accepts
// it.
internal type Masks {
  internal readonly size: Size,
  internal readonly block_count: Size,
  internal readonly class_count: Size,
  words: List<u64>,
  // The same for the pattern read backward, which is how a hit's start is found.
  backward_words: List<u64>,
} where size >= 1 and block_count == (size + block_size - 1) / block_size
  claim 1 <= @class_count <= 1 << 32
  claim @words.size == @class_count * @block_count and @backward_words.size == @words.size
  claim are_mirrored(@words, @backward_words, @size, @block_count, @class_count)

// Whether a position accepts a class, for claims to use.
internal spec fn Masks.has(self, position: Int, class: Int) -> Bool {
  opaque

  bit_of(@words, @block_count, class, position)
}

// Makes the masks for a pattern of `size` positions, which accept nothing yet.
internal fn Masks.new(size: Size) -> Masks {
  require size >= 1
  claim result.size == size and result.class_count == 1
  claim every position in 0..size { not result.has(position, unmentioned) }

  block_count = (size + block_size - 1) / block_size
  words = List.filled(block_count, u64(0))
  Masks { size, block_count, class_count: 1, words, backward_words: words }
}

// Splits a class off from the unmentioned symbols. It's accepted wherever they are.
internal fn Masks.add_class(edit self) -> Class {
  claim result == old @class_count and @class_count == result + 1 and @size == old @size
  claim every class in 0..@class_count {
    every position in 0..@size {
      @has(position, class) == (old self).has(position, if class == result { 0 } else { class })
    }
  }

  class = Class.of(@class_count) else too_many_symbols()
  proof copy_keeps_bits(@backward_words, @block_count, @class_count)
  @words.append(copy @words[..@block_count])
  @backward_words.append(copy @backward_words[..@block_count])
  @class_count += 1
  class
}

internal fn too_many_symbols() -> never { panic("a pattern can't name 2^32 different symbols") }

internal fn Masks.allow(edit self, position: Size, class: Class) {
  require position < @size, class < @class_count
  claim @size == old @size and @class_count == old @class_count
  claim every other in 0..@class_count {
    every at in 0..@size {
      @has(at, other) == ((old self).has(at, other) or (at == position and other == class))
    }
  }

  set_bit(edit @words, @block_count, class, position)
  set_bit(edit @backward_words, @block_count, class, @size - 1 - position)
}

fn set_bit(edit words: [u64], block_count: Size, class: Class, position: Size) {
  proved require position < block_count * block_size
    and class * block_count + block_count <= words.size
  claim never panics
  claim every other in 0..1 << 32 {
    every at in 0..block_count * block_size {
      bit_of(words, block_count, other, at)
        == (bit_of(old words, block_count, other, at) or (at == position and other == class))
    }
  }

  words[class * block_count + position / block_size] |= u64(1) << (position % block_size)
}

internal fn Masks.allow_any(edit self, position: Size) {
  require position < @size
  claim @size == old @size and @class_count == old @class_count
  claim every class in 0..@class_count {
    every at in 0..@size {
      @has(at, class) == ((old self).has(at, class) or at == position)
    }
  }

  for class in 0..@class_count {
    invariant every other in 0..@class_count {
      every at in 0..@size {
        @has(at, other) == ((old self).has(at, other) or (at == position and other < class))
      }
    }

    @allow(position, Class(class))
  }
}

internal fn Masks.accepts(self, position: Size, class: Class) -> Bool {
  require position < @size
  proved require class < @class_count
  claim never panics
  claim result == @has(position, class)

  (@word(class, position / block_size) >> (position % block_size)) & 1 == 1
}

// The number of positions in a block. Only the last block can be short.
internal fn Masks.rows_in(self, block: Size) -> Size {
  require block < @block_count
  claim 1 <= result <= block_size

  min(@size - block * block_size, block_size)
}

// Whether a word says which of a block's rows accept a class.
internal spec fn Masks.is_word(self, word: u64, class: Int, block: Int) -> Bool {
  every row in 0..block_size { has_bit(word, row) == @has(block * block_size + row, class) }
}

// The same for the pattern read backward.
internal spec fn Masks.is_backward_word(self, word: u64, class: Int, block: Int) -> Bool {
  every row in 0..min(block_size, @size - block * block_size) {
    has_bit(word, row) == @has(@size - 1 - block * block_size - row, class)
  }
}

internal fn Masks.word(self, class: Class, block: Size) -> u64 {
  proved require class < @class_count and block < @block_count
  claim never panics
  claim @is_word(result, class, block)

  @words[class * @block_count + block]
}

// For a pattern of one block.
internal fn Masks.backward_word(self, class: Class) -> u64 {
  proved require class < @class_count and @block_count == 1
  claim never panics
  claim @is_backward_word(result, class, 0)

  @backward_words[class]
}

internal fn Masks.of_class(self, class: Class) -> [u64] {
  proved require class < @class_count
  claim never panics
  claim result.size == @block_count
  claim every block in 0..@block_count { @is_word(result[block], class, block) }

  @words[class * @block_count..][..@block_count]
}

internal fn Masks.backward_of_class(self, class: Class) -> [u64] {
  proved require class < @class_count
  claim never panics
  claim result.size == @block_count
  claim every block in 0..@block_count { @is_backward_word(result[block], class, block) }

  @backward_words[class * @block_count..][..@block_count]
}
