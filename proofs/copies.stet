// Why the bits are just the lengths of the copies that are under way.

part of approx

// The window has the stream's latest symbols, as far back as a copy could start.
spec fn Recent.has_all_copies(self) -> Bool {
  @chunk.size == 0 and @window.start <= max(@window.end() - @whole.masks.size, 0)
}

// The copies at each place are of that place's pattern, in the stream so far or a part of it.
spec fn are_followed(copies: Map<Size, Copies>, searches: [Search]) -> Bool {
  every place, known in copies {
    place < searches.size and searches[place].extends(known.search)
  }
}

spec fn has_length(words: [u64], length: Int) -> Bool {
  0 <= length < block_size * words.size and has_bit(words[length / block_size], length % block_size)
}

// Whether the pattern's first positions accept this many symbols, just before a position.
spec fn is_copy(search: Search, length: Int, end: Int) -> Bool {
  every at in end - length..end { search.matches(at - (end - length), at) }
}

spec fn is_trimmed(words: [u64], masks: Masks) -> Bool {
  1 <= words.size <= masks.block_count and words[words.size - 1] != 0
}

// The words have the unfinished copies that start from `origin` on, and run up to a position.
spec fn are_copies(words: [u64], search: Search, origin: Int, end: Int) -> Bool {
  is_trimmed(words, search.masks) and every length: Int {
    has_length(words, length)
      == (0 <= length < search.masks.size
        and length <= end - origin
        and is_copy(search, length, end))
  }
}

spec fn is_step(before: [u64], after: [u64], masks: Masks, class: Int) -> Bool {
  every length: Int {
    has_length(after, length)
      == (length == 0
        or (length < masks.size
          and has_length(before, length - 1)
          and masks.has(length - 1, class)))
  }
}

spec fn carry_into(words: [u64], accepting: [u64], index: Int) -> u64 {
  require 0 <= index <= words.size <= accepting.size

  if index == 0 { 1 } else { (words[index - 1] & accepting[index - 1]) >> 63 }
}

spec fn next_word(words: [u64], accepting: [u64], index: Int) -> u64 {
  require 0 <= index <= words.size <= accepting.size

  carry = carry_into(words, accepting, index)
  if index == words.size { carry } else { ((words[index] & accepting[index]) <<% 1) | carry }
}

proof fn words_move_on(before: [u64], after: [u64], accepting: [u64], masks: Masks, class: Int) {
  require 1 <= before.size <= after.size <= min(before.size + 1, masks.block_count)
  require accepting.size == masks.block_count
  require every index, word in accepting { masks.is_word(word, class, index) }
  require every index, word in after { word == next_word(before, accepting, index) }
  require after.size > before.size
    or after.size == masks.block_count
    or carry_into(before, accepting, after.size) == 0

  claim every length in 0..masks.size {
    has_length(after, length)
      == (length == 0 or (has_length(before, length - 1) and masks.has(length - 1, class)))
  }
}

proof fn finished_are_dropped(before: [u64], after: [u64], masks: Masks) {
  spec last = before.size - 1

  require 1 <= before.size <= masks.block_count, after.size == before.size
  require after[..last] == before[..last]
  require after[last] == before[last] & (u64.max_value() >> (block_size - masks.rows_in(last)))

  claim every length: Int {
    has_length(after, length) == (length < masks.size and has_length(before, length))
  }
}

proof fn copies_stay(words: [u64], search: Search, longer: Search, end: Int) {
  require longer.extends(search), end <= search.stream.size, are_copies(words, search, 0, end)
  claim are_copies(words, longer, 0, end)
}

proof fn copies_move_on(before: [u64], after: [u64], search: Search, origin: Int, end: Int) {
  require 0 <= origin <= end < search.stream.size, are_copies(before, search, origin, end)
  require is_trimmed(after, search.masks), is_step(before, after, search.masks, search.stream[end])
  claim are_copies(after, search, origin, end + 1)
}

proof fn highest_bit(word: u64) {
  require word != 0
  claim word.leading_zeros() < 64 and has_bit(word, 63 - word.leading_zeros()) by bits
  claim every row in 0..64 { row <= 63 - word.leading_zeros() or not has_bit(word, row) } by bits
}

proof fn longest_is_last(words: [u64], search: Search, end: Int) {
  spec longest = block_size * words.size - 1 - words[words.size - 1].leading_zeros()

  require are_copies(words, search, 0, end), end == search.stream.size

  claim 0 <= longest <= end and has_unfinished_copy(search, end - longest)
  claim every start in 0..end - longest { not has_unfinished_copy(search, start) } by {
    prove not has_length(words, end - start)
  }

  highest_bit(words[words.size - 1])
}
