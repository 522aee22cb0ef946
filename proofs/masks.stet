// Where each position's bit lies among the words.

part of masks

spec fn bit_of(words: [u64], block_count: Int, class: Int, position: Int) -> Bool {
  opaque

  index = class * block_count + position / block_size
  position >= 0 and 0 <= index < words.size and has_bit(words[index], position % block_size)
}

spec fn are_mirrored(words: [u64], backward: [u64], size: Int, blocks: Int, classes: Int) -> Bool {
  every class in 0..classes {
    every position in 0..size {
      bit_of(backward, blocks, class, position) == bit_of(words, blocks, class, size - 1 - position)
    }
  }
}

proof fn copy_keeps_bits(words: [u64], blocks: Int, classes: Int) {
  require blocks >= 1, classes >= 1, words.size == classes * blocks, blocks <= words.size
  claim every class in 0..=classes {
    every position in 0..blocks * block_size {
      bit_of(words + words[..blocks], blocks, class, position)
        == bit_of(words, blocks, if class == classes { 0 } else { class }, position)
    }
  }
}
