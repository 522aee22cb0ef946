// Marks the places in a chunk at which a seed may end, a row of 64 symbols at a time.
//
// The pattern's pieces are shared among eight buckets, one for each bit of a byte. A table says
// which buckets accept each code as a piece's last, another as the one before that, and so on. A
// lookup for a whole row is one shuffle, and a place is marked if some bucket passes all of them.

part proofs/marker

import masks as bits

// The tables only look at a code's low six bits, so that each is the size of a row.
internal const row_size = 64
internal const table_count = 8

internal type Tables = [[u8; row_size]; table_count]

// A chunk whose symbols each have a byte as their code, which lets the scan look for seeds. Chars
// may share one.
internal type Coded = bytes([u8]) | chars([Char])

internal fn Coded.size(self) -> Size {
  match self {
    :bytes(bytes) => bytes.size
    :chars(chars) => chars.size
  }
}

internal fn Coded.code_at(self, at: Size) -> u8 {
  require at < @size()

  match self {
    :bytes(bytes) => bytes[at]
    :chars(chars) => char_code(chars[at])
  }
}

fn char_code(char: Char) -> u8 { u8.wrap(Int(char)) }

// The row that starts at `at` in the chunk, and a bit for each place that's marked in it.
internal data Marked { at: Size, marks: u64 }

// A false mark takes as long to check as one more table takes for this many symbols.
const waste_of_mark = 1_000
const most_wasted = 32 * waste_of_mark

// A stream is seldom in the cache, so it's fetched this many symbols ahead. That's harmless past
// the end of a chunk.
const fetch_distance = 512

internal type Marker {
  internal readonly tables: Tables,
  // The number of tables that are in use. Another is added whenever false marks have cost more than
  // it would, up to the number that rule anything out.
  width: Size = 4,
  widest: Size,
  wasted: Int = 0,
  // The last row of codes before the chunk, then the chunk's, and then room to fill its last row.
  buffer: List<u8>,
  internal readonly size: Size = 0,
  rows: List<Marked> = [],
  row_count: Size = 0,
}
  claim row_size + @size <= @buffer.size and @row_count <= @rows.size
  claim @rows.size >= @buffer.size / row_size - 1
  claim 0 <= @wasted <= most_wasted + 1

internal fn Marker.new(tables: Tables, widest: Size) -> Marker {
  claim never panics
  claim result.tables == tables and result.size == 0

  Marker { tables, widest, buffer: List.filled(row_size, u8(0)) }
}

// The chunk's codes, after a row of those that came before it.
internal fn Marker.codes(self) -> [u8] { @buffer[..row_size + @size] }

// The rows that have any marks. The last may have some past the end of the chunk.
internal fn Marker.marked(self) -> [Marked] { @rows[..@row_count] }

internal fn Marker.count_false_marks(edit self, count: Size) {
  proved require count <= 1 << 48
  claim never panics
  claim @tables == old @tables and @size == old @size and @codes() == (old self).codes()

  @wasted = min(@wasted + count * waste_of_mark, most_wasted + 1)
  if @wasted > most_wasted and @width < @widest { (@width, @wasted) = (@width + 1, 0) }
}

// Moves on to the next chunk.
internal inline fn Marker.mark(edit self, chunk: Coded) {
  claim never panics
  claim terminates
  claim @follows(old self, chunk.size())
  claim every at in 0..chunk.size() { @codes()[row_size + at] == chunk.code_at(at) }

  match chunk {
    :bytes(bytes) => @mark_bytes(bytes)
    :chars(chars) => @mark_chars(chars)
  }
}

simd fn Marker.mark_bytes(edit self, bytes: [u8]) { @mark_by(bytes, byte => byte) }
simd fn Marker.mark_chars(edit self, chars: [Char]) { @mark_by(chars, char_code) }

inline fn Marker.mark_by<T>(edit self, chunk: [T], code_of: fn(T) -> u8) {
  claim never panics
  claim terminates
  claim @follows(old self, chunk.size) and @codes()[row_size..] == chunk.map(code_of)

  if @buffer.size < chunk.size + 2 * row_size {
    @buffer.grow_to(chunk.size + 2 * row_size, 0)
    @rows.grow_to(chunk.size / row_size + 1, Marked { at: 0, marks: 0 })
  }

  @row_count = match @width {
    4 => @mark_rows<T, 4>(chunk, code_of)
    5 => @mark_rows<T, 5>(chunk, code_of)
    6 => @mark_rows<T, 6>(chunk, code_of)
    7 => @mark_rows<T, 7>(chunk, code_of)
    else => @mark_rows<T, table_count>(chunk, code_of)
  }

  @size = chunk.size
  @wasted = max(@wasted - chunk.size, 0)
}

inline fn Marker.mark_rows<T, width>(edit self, chunk: [T], code_of: fn(T) -> u8) -> Size {
  spec all = (old @buffer)[old @size..][..row_size] + chunk.map(code_of)
  proved require chunk.size + 2 * row_size <= @buffer.size and width <= table_count
  claim never panics
  claim terminates
  claim @buffer.size == old @buffer.size and @rows.size == old @rows.size
  claim @buffer[..row_size + chunk.size] == all
  claim result <= @rows.size and are_marked(@tables, all, @rows[..result], chunk.size)

  tables = @tables
  var previous = row_of(@buffer[@size..], code => code), at: Size = 0, count: Size = 0
  edit codes = @buffer[..row_size + chunk.size + row_size]
  edit rows = @rows[..]
  store(previous, edit codes)
  while at + row_size <= chunk.size {
    invariant codes[..row_size + at] == all[..row_size + at] and previous == all[at..][..row_size]

    for quarter in 0..4 { chunk.prefetch(at + fetch_distance + 16 * quarter) }
    current = row_of(chunk[at..], code_of)
    store(current, edit codes[row_size + at..])

    // Which rows have marks is hard to predict, so this doesn't branch on it.
    marks = marks_of<width>(tables, previous, current)
    proof one_more_row(
      tables,
      all,
      rows[..count],
      previous,
      current,
      Marked { at, marks },
      row_size,
    )
    rows[count] = Marked { at, marks }
    count += Int(marks != 0)
    (previous, at) = (current, at + row_size)
  }

  if at < chunk.size {
    edit last_codes = codes[row_size + at..][..chunk.size - at]
    for k, symbol in chunk[at..] { last_codes[k] = code_of(symbol) }

    current = row_of(codes[row_size + at..], code => code)
    marks = marks_of<width>(tables, previous, current)
    proof one_more_row(
      tables,
      all,
      rows[..count],
      previous,
      current,
      Marked { at, marks },
      chunk.size - at,
    )
    rows[count] = Marked { at, marks }
    count += Int(marks != 0)
  }

  count
}

// The earlier codes are shifted in from the row before. Loading them again would have to wait until
// they'd been stored.
inline fn marks_of<width>(
  tables: Tables,
  previous: [u8; row_size],
  current: [u8; row_size],
) -> u64 {
  proved require width <= table_count
  claim never panics
  claim are_marks(tables, previous, current, result)

  var buckets = [u8(255); row_size]
  for back in 0..width {
    invariant every lane in 0..row_size {
      every bucket in 0..8 {
        if passes_lane(tables, previous, current, lane, bucket) { has_bit(buckets[lane], bucket) }
      }
    }

    var moved = [u8(0); row_size]
    for k in 0..row_size {
      moved[k] = if k < back { previous[row_size - back + k] } else { current[k - back] }
    }

    for k in 0..row_size { buckets[k] &= tables[back][moved[k] & 63] }
  }

  bits.bitmask_x64(k => buckets[k] != 0)
}

inline fn row_of<T>(symbols: [T], code_of: fn(T) -> u8) -> [u8; row_size] {
  require symbols.size >= row_size
  claim every k in 0..row_size { result[k] == code_of(symbols[k]) }

  var row = [u8(0); row_size]
  for k in 0..row_size { row[k] = code_of(symbols[k]) }
  row
}

inline fn store(row: [u8; row_size], edit codes: [u8]) {
  require codes.size >= row_size
  claim codes == row + (old codes)[row_size..]

  for k in 0..row_size { codes[k] = row[k] }
}
