// Where each position's bit lies among the words.

part of masks

spec fn bit_of(words: [u64], block_count: Int, class: Int, position: Int) -> Bool {
  opaque

  index = class * block_count + position / block_size
  position >= 0 and 0 <= index < words.size and has_bit(words[index], position % block_size)
}

spec fn are_mirrored(words: [u64], backward: [u64], size: Int, blocks: Int, classes: Int) -> Bool {
  every class in 0..classes {
    every position in 0..size {
      bit_of(backward, blocks, class, position) == bit_of(words, blocks, class, size - 1 - position)
    }
  }
}

proof fn zeros_have_no_bits(words: [u64]) {
  require every word in words { word == 0 }
  claim every position in 0..words.size * block_size { not bit_of(words, words.size, 0, position) }

  zero_has_no_bits()
}

proof fn classes_lie_apart(blocks: Int, first: Int, second: Int) {
  require blocks >= 0
  claim if first < second { first * blocks + blocks <= second * blocks }
  claim if second < first { second * blocks + blocks <= first * blocks }
}

proof fn copy_keeps_bits(words: [u64], blocks: Int, classes: Int) {
  require blocks >= 1, classes >= 1, words.size == classes * blocks, blocks <= words.size
  claim every class in 0..=classes {
    every position in 0..blocks * block_size {
      bit_of(words + words[..blocks], blocks, class, position)
        == bit_of(words, blocks, if class == classes { 0 } else { class }, position)
    }
  } by {
    classes_lie_apart(blocks, class, classes)
  }
}

proof fn one_bit_is_set(before: [u64], after: [u64], blocks: Int, class: Int, position: Int) {
  spec index = class * blocks + position / block_size

  require 0 <= position < blocks * block_size, 0 <= index < before.size
  require after == before.with_item_at(index, before[index] | (u64(1) << (position % block_size)))

  claim every other in 0..1 << 32 {
    every at in 0..blocks * block_size {
      bit_of(after, blocks, other, at)
        == (bit_of(before, blocks, other, at) or (at == position and other == class))
    }
  } by {
    classes_lie_apart(blocks, class, other)
  }

  set_bit_if(before[index], position % block_size, true)
}

proof fn words_of_class(masks: Masks, class: Int) {
  spec first = class * masks.block_count

  require 0 <= class < masks.class_count

  claim 0 <= first and first + masks.block_count <= masks.words.size
  claim every block in 0..masks.block_count {
    masks.is_word(masks.words[first + block], class, block)
  }

  claim every block in 0..masks.block_count {
    masks.is_backward_word(masks.backward_words[first + block], class, block)
  }

  classes_lie_apart(masks.block_count, class, masks.class_count)
}
