// What the marks mean.

part of marker

// Whether a bucket accepts the codes up to a place in the chunk, by all of the tables.
internal spec fn passes(tables: Tables, codes: [u8], place: Int, bucket: Int) -> Bool {
  0 <= place < codes.size - row_size and every back in 0..table_count {
    has_bit(tables[back][codes[row_size + place - back] % 64], bucket)
  }
}

internal spec fn Marked.has(self, place: Int) -> Bool { has_bit(@marks, place - @at) }

// The rows mark each of the first places that some bucket passes.
internal spec fn are_marked(tables: Tables, codes: [u8], rows: [Marked], places: Int) -> Bool {
  (every row in rows { row.at < places }) and every place in 0..places {
    every bucket in 0..8 {
      if passes(tables, codes, place, bucket) {
        any row in rows { row.has(place) }
      }
    }
  }
}

// Whether this is an earlier marker, after a chunk of this size whose codes are left unsaid.
internal spec fn Marker.follows(self, earlier: Marker, size: Int) -> Bool {
  @tables == earlier.tables
    and @size == size
    and @codes()[..row_size] == earlier.codes()[earlier.size..]
    and are_marked(@tables, @codes(), @marked(), size)
}

// Whether a bucket accepts the codes up to one lane of a row.
spec fn passes_lane(tables: Tables, previous: [u8], current: [u8], lane: Int, bucket: Int) -> Bool {
  require previous.size == row_size, current.size == row_size, 0 <= lane < row_size

  every back in 0..table_count {
    has_bit(
      tables[back][
        (if lane < back { previous[row_size - back + lane] } else { current[lane - back] }) % 64
      ],
      bucket,
    )
  }
}

spec fn are_marks(tables: Tables, previous: [u8], current: [u8], marks: u64) -> Bool {
  previous.size == row_size and current.size == row_size and every lane in 0..row_size {
    every bucket in 0..8 {
      if passes_lane(tables, previous, current, lane, bucket) { has_bit(marks, lane) }
    }
  }
}

proof fn one_more_row(
  tables: Tables,
  codes: [u8],
  rows: [Marked],
  previous: [u8],
  current: [u8],
  row: Marked,
  size: Int,
) {
  require 1 <= size <= row_size, row_size + row.at + size <= codes.size
  require are_marked(tables, codes, rows, row.at), are_marks(tables, previous, current, row.marks)
  require previous == codes[row.at..][..row_size],
    current[..size] == codes[row_size + row.at..][..size]
  claim are_marked(tables, codes, if row.marks == 0 { rows } else { rows + [row] }, row.at + size)

  prove every place in row.at..row.at + size {
    every bucket in 0..8 {
      if passes(tables, codes, place, bucket) {
        passes_lane(tables, previous, current, place - row.at, bucket) and row.has(place)
      }
    }
  }
}
