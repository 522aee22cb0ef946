// Follows all the exact but unfinished copies of a pattern at once, by the Shift-And method.
//
// A pattern that begins with a run has a copy under way from each symbol of such a run in the
// stream, and comparing each of those in turn would take the square of its length.

part proofs/copies

import ./list_search { has_unfinished_copy }
import ./masks { Class, Masks, block_size }
import ./search { Search }

// The copies that run up to `position`.
internal type Copies {
  internal readonly position: Size,
  // There's a bit for each length that a copy has reached, up to the last word that has one.
  words: List<u64>,
  internal readonly search: ProofOnly<Search>,
}
  claim @position <= @search.stream.size and are_copies(@words, @search, 0, @position)

internal fn Copies.new(search: ProofOnly<Search>) -> Copies {
  claim never panics
  claim result.position == 0 and identical(result.search, search)

  Copies { position: 0, words: [1], search }
}

// Catches up with the stream, whose symbols from position `from` on are these. It may skip those
// that are too far back to be in an unfinished copy.
internal simd fn Copies.catch_up(
  edit self,
  masks: Masks,
  from: Size,
  classes: [Class],
  search: ProofOnly<Search>,
) {
  proved require search.extends(@search) and identical(search.masks, masks)
  proved require from == max(@position, search.stream.size - masks.size + 1)
  proved require classes == search.stream[from..]
  claim never panics
  claim terminates
  claim @position == search.stream.size and identical(@search, search)

  spec origin = if from > @position { from } else { 0 }
  proof copies_stay(@words, @search, search, @position)
  if from > @position { @words = [1] }
  for done, class in classes {
    invariant are_copies(@words, search, origin, from + done)

    spec before = @words
    advance(edit @words, masks, class)
    proof copies_move_on(before, @words, search, origin, from + done)
  }

  (@position, @search) = (from + classes.size, search)
}

// Where the longest of them starts. If there's none, this is the position itself.
internal fn Copies.first_start(self) -> Size {
  proved require @position == @search.stream.size
  claim never panics
  claim has_unfinished_copy(@search, result)
  claim every start in 0..result { not has_unfinished_copy(@search, start) }

  proof longest_is_last(@words, @search, @position)
  @position - (block_size * @words.size - 1 - @words[@words.size - 1].leading_zeros())
}

// Lengthens the copies whose next position accepts a symbol, and starts an empty one.
inline fn advance(edit words: List<u64>, masks: Masks, class: Class) {
  proved require class < masks.class_count and 1 <= words.size <= masks.block_count
  claim never panics
  claim terminates
  claim is_trimmed(words, masks) and is_step(old words, words, masks, class)

  accepting = masks.of_class(class)
  var carry: u64 = 1
  for index in 0..words.size {
    invariant carry == carry_into(old words, accepting, index)

    accepted = words[index] & accepting[index]
    words[index] = (accepted <<% 1) | carry
    carry = accepted >> 63
  }

  if words.size < masks.block_count and carry != 0 { words.push(carry) }
  proof words_move_on(old words, words, accepting, masks, class)

  // A copy that has reached the pattern's length is finished.
  spec moved = words
  last = words.size - 1
  words[last] &= u64.max_value() >> (block_size - masks.rows_in(last))
  proof finished_are_dropped(moved, words, masks)
  while words.last() == 0 {
    decreases words.size

    _ = words.pop()
  }

  prove has_length(words, 0)
}
