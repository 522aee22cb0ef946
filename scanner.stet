part of approx

// The raw scan. It reports every position where the pattern can end with at most `max_errors`
// errors, and only keeps the last symbols of the stream.
pub type Scanner<T: Key + Copy + Owned> { sweep: Sweep<T> }
  claim @sweep.is_ready()
  // However long the stream is, it keeps no more of it than this.
  claim @sweep.window.symbols.size <= 2 * @sweep.longest_hit

pub fn Scanner.new(take pattern: Pattern<T>, max_errors: Size) -> Scanner<T> {
  claim never panics
  claim terminates
  claim result.stream().size == 0 and result.sweep.is_for(old pattern, max_errors)

  Scanner { sweep: Sweep(pattern, max_errors) }
}

// Scans the next chunk of the stream, and returns the endings that are in it, in order.
pub fn Scanner.push(edit self, chunk: [T]) -> List<Ending> {
  claim never panics except [stream_is_too_long]
  claim before stream_is_too_long() { (old self).stream().size + chunk.size > 15 << 52 }
  claim terminates
  claim @stream() == (old self).stream() + chunk and @sweep.is_like(old @sweep)

  // These are the endings that the whole stream has in this chunk, whatever the chunks before it.
  claim result == @sweep.search().endings(0, (old self).stream().size, @stream().size)

  @sweep.window.check_room_for(chunk)
  spec start = @sweep.window.end()
  var endings = List<Ending>(), from: Size = 0
  while from < chunk.size {
    invariant @sweep.window.stream() == (old self).stream() + chunk[..from]
    invariant endings == @sweep.search().endings(0, start, start + from)

    spec earlier = @sweep.search()
    piece = chunk[from..].first_items(piece_size)
    @sweep.scan(piece, edit endings)
    end = @sweep.window.end() + piece.size
    @sweep.window.advance(
      piece,
      if @sweep.shortcut is :by_seeds(_) { end - @sweep.longest_hit } else { end },
    )
    proof endings_stay(earlier, @sweep.search(), start, start + from)
    proof join_endings(@sweep.search(), 0, start, start + from, end)
    from += piece.size
  }

  endings
}

// Forgets the stream.
fn Scanner.reset(edit self) {
  claim never panics
  claim terminates
  claim @stream().size == 0 and @sweep.is_like(old @sweep)

  @sweep.reset()
}

// All the symbols that have been pushed.
pub spec fn Scanner.stream(self) -> [T] { @sweep.window.stream() }
