// Why the bits are just the lengths of the copies that are under way.

part of copies

spec fn has_length(words: [u64], length: Int) -> Bool {
  0 <= length < block_size * words.size and has_bit(words[length / block_size], length % block_size)
}

// Whether the pattern's first positions accept this many symbols, just before a position.
spec fn is_copy(search: Search, length: Int, end: Int) -> Bool {
  every at in end - length..end { search.matches(at - (end - length), at) }
}

spec fn is_trimmed(words: [u64], masks: Masks) -> Bool {
  1 <= words.size <= masks.block_count and words[words.size - 1] != 0
}

// The words have the unfinished copies that start from `origin` on, and run up to a position.
spec fn are_copies(words: [u64], search: Search, origin: Int, end: Int) -> Bool {
  is_trimmed(words, search.masks) and every length: Int {
    has_length(words, length)
      == (0 <= length < search.masks.size
        and length <= end - origin
        and is_copy(search, length, end))
  }
}

spec fn is_step(before: [u64], after: [u64], masks: Masks, class: Int) -> Bool {
  every length: Int {
    has_length(after, length)
      == (length == 0
        or (length < masks.size
          and has_length(before, length - 1)
          and masks.has(length - 1, class)))
  }
}

proof fn only_empty_copy(search: Search, origin: Int) {
  claim are_copies([1], search, origin, origin)
}

proof fn copies_stay(words: [u64], search: Search, longer: Search, end: Int) {
  require longer.extends(search), end <= search.stream.size, are_copies(words, search, 0, end)
  claim are_copies(words, longer, 0, end)
}

proof fn copies_move_on(before: [u64], after: [u64], search: Search, origin: Int, end: Int) {
  require 0 <= origin <= end < search.stream.size, are_copies(before, search, origin, end)
  require is_trimmed(after, search.masks), is_step(before, after, search.masks, search.stream[end])
  claim are_copies(after, search, origin, end + 1)
}

proof fn origin_is_far_enough(words: [u64], search: Search, origin: Int, end: Int) {
  require are_copies(words, search, origin, end), 0 <= origin <= max(end - search.masks.size + 1, 0)
  claim are_copies(words, search, 0, end)
}

proof fn longest_is_last(words: [u64], search: Search, end: Int) {
  spec longest = block_size * words.size - 1 - words[words.size - 1].leading_zeros()

  require are_copies(words, search, 0, end)

  claim has_length(words, longest)
    and every length: Int { length <= longest or not has_length(words, length) }
}
