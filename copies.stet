// Finds the exact but unfinished copies of a list's patterns, inside which a flawless hit waits.

part of approx

// The first position where an exact copy of a pattern begins, and runs unfinished to the end of the
// window. If there's none, this is that end. It's known not to be before `from`.
fn ListRecent.first_unfinished_copy(self, from: Size, edit copies: Map<Size, Copies>) -> Size {
  proved require from <= @window.end() and not has_copy_before(@searches(), from)
  proved require are_followed(copies, @searches())
  proved require every search in @searches() {
    @window.start <= max(@window.end() - search.masks.size, 0)
  }

  claim never panics
  claim terminates
  claim from <= result <= @window.end() and not has_copy_before(@searches(), result)
  claim result == @window.end() or has_copy_before(@searches(), result + 1)
  claim are_followed(copies, @searches())

  var first = @window.end()
  for place in 0..@scanners.size {
    invariant from <= first <= @window.end() and not has_copy_before(@searches()[..place], first)
    invariant first == @window.end() or has_copy_before(@searches(), first + 1)
    invariant are_followed(copies, @searches())

    alone = @alone(place)
    if alone.pattern.masks.block_count == 1 {
      first = alone.first_short_copy(from, first)
    } else {
      edit known = copies.get_or_insert_by(place, () => Copies(alone.whole))
      first = min(first, alone.first_long_copy(edit known))
    }
  }

  first
}

// The first start of an unfinished copy in `from..to`, or else `to`. A short pattern has so few
// starts to try that nothing needs to be kept for it.
inline fn Recent.first_short_copy(self, from: Size, to: Size) -> Size {
  proved require @has_all_copies() and from <= to <= @window.end()
  claim never panics
  claim terminates
  claim from <= result <= to and (result == to or has_unfinished_copy(@whole, result))
  claim every start in from..result { not has_unfinished_copy(@whole, start) }

  for start in max(from, @earliest_copy())..to {
    if @pattern.goes_on_after(@window.symbols[start - @window.start..], @whole) { return start }
  }

  to
}

fn Recent.first_long_copy(self, edit copies: Copies) -> Size {
  proved require @has_all_copies() and @whole.extends(copies.search)
  claim never panics
  claim terminates
  claim identical(copies.search, @whole) and has_unfinished_copy(@whole, result)
  claim every start in 0..result { not has_unfinished_copy(@whole, start) }

  from = max(copies.position, @earliest_copy())
  copies.catch_up(@pattern.masks, from, @window.classes([], @pattern, from, @window.end()), @whole)
  copies.first_start()
}

// A copy that started before this position would have finished by now.
fn Recent.earliest_copy(self) -> Int { @window.end() - @pattern.symbols.size + 1 }

// Whether the pattern's first positions accept the stream's last symbols, and it has more.
fn Pattern.goes_on_after(self, symbols: [T], search: ProofOnly<Search>) -> Bool {
  proved require @spells(search, search.stream.size - symbols.size, symbols)
  proved require symbols.size < @symbols.size
  claim never panics
  claim terminates
  claim result == has_unfinished_copy(search, search.stream.size - symbols.size)

  for position, symbol in symbols {
    if not @accepts(position, symbol) { return false }
  }

  true
}

// Follows all of a long pattern's copies that run up to `position` at once, by the Shift-And
// method. A pattern that begins with a run has a copy under way from each symbol of such a run in
// the stream, and comparing each of those in turn would take the square of its length.
type Copies {
  position: Size,
  // There's a bit for each length that a copy has reached, up to the last word that has one.
  words: List<u64>,
  search: ProofOnly<Search>,
}
  claim @position <= @search.stream.size and are_copies(@words, @search, 0, @position)

fn Copies.new(search: ProofOnly<Search>) -> Copies {
  claim never panics
  claim result.position == 0 and identical(result.search, search)

  Copies { position: 0, words: [1], search }
}

// Catches up with the stream, whose symbols from position `from` on are these. It may skip those
// that are too far back to be in an unfinished copy.
simd fn Copies.catch_up(
  edit self,
  masks: Masks,
  from: Size,
  classes: [Class],
  search: ProofOnly<Search>,
) {
  proved require search.extends(@search) and identical(search.masks, masks)
  proved require from == max(@position, search.stream.size - masks.size + 1)
  proved require classes == search.stream[from..]
  claim never panics
  claim terminates
  claim @position == search.stream.size and identical(@search, search)

  spec origin = if from > @position { from } else { 0 }
  proof copies_stay(@words, @search, search, @position)
  if from > @position { @words = [1] }
  for done, class in classes {
    invariant are_copies(@words, search, origin, from + done)

    spec before = @words
    lengthen_copies(edit @words, masks, class)
    proof copies_move_on(before, @words, search, origin, from + done)
  }

  (@position, @search) = (from + classes.size, search)
}

// Where the longest of them starts. If there's none, this is the position itself.
fn Copies.first_start(self) -> Size {
  proved require @position == @search.stream.size
  claim never panics
  claim has_unfinished_copy(@search, result)
  claim every start in 0..result { not has_unfinished_copy(@search, start) }

  proof longest_is_last(@words, @search, @position)
  @position - (block_size * @words.size - 1 - @words[@words.size - 1].leading_zeros())
}

// Lengthens the copies whose next position accepts a symbol, and starts an empty one.
inline fn lengthen_copies(edit words: List<u64>, masks: Masks, class: Class) {
  proved require class < masks.class_count and 1 <= words.size <= masks.block_count
  claim never panics
  claim terminates
  claim is_trimmed(words, masks) and is_step(old words, words, masks, class)

  accepting = masks.of_class(class)
  var carry: u64 = 1
  for index in 0..words.size {
    invariant carry == carry_into(old words, accepting, index)

    accepted = words[index] & accepting[index]
    words[index] = (accepted <<% 1) | carry
    carry = accepted >> 63
  }

  if words.size < masks.block_count and carry != 0 { words.push(carry) }
  proof words_move_on(old words, words, accepting, masks, class)

  // A copy that has reached the pattern's length is finished.
  spec moved = words
  last = words.size - 1
  words[last] &= u64.max_value() >> (block_size - masks.rows_in(last))
  proof finished_are_dropped(moved, words, masks)
  while words.last() == 0 {
    decreases words.size

    _ = words.pop()
  }

  prove has_length(words, 0)
}
