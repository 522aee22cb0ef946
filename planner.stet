// Decides which ranges of a stream have to be scanned: those around its seeds, or all of it while
// looking for seeds doesn't pay.

part proofs/planner, proofs/following

import ./column { Column }
import ./gram { CodeSet }
import ./marker { Coded }
import ./pieces { seed_end }
import ./search { Occurrence, Search, join_endings, same_endings }
import ./seeds { Seeds }
import ./sieve { Range, are_apart, covers }

// Making the seeds' tables takes about as long as scanning this many symbols for each piece.
const symbols_for_tables = 384

// Seeds earn credit for each symbol, and spend it on the work that they cause. The unit is roughly
// a nanosecond.
const cost_of_check = 8
const cost_of_scanning = 3
const most_credit = 32_768

// Once the credit has run out, this many symbols are scanned before seeds get another try.
const rest_size = 262_144

internal type Planner {
  // What to scan for the latest chunk, in order and apart. The first range may begin before the
  // chunk, and the last may end after it.
  internal readonly ranges: List<Range> = [],
  pattern_size: Size,
  allowance: Size,
  seeds: Box<Seeds>? = none,
  // Seeds aren't looked for in a chunk that ends before this position.
  resume_at: Size,
  credit: Int = most_credit,
  // The seeds have been looked for in all of the stream from this position on.
  internal readonly since: ProofOnly<Size> = proof_only(0),
}
  claim @credit <= most_credit

internal fn Planner.new(pattern_size: Size, allowance: Size, search: ProofOnly<Search>) -> Planner {
  require seeds.is_suited(pattern_size, allowance)
  proved require pattern_size == search.masks.size <= 1 << 48 and allowance == search.allowance
  claim never panics
  claim result.is_at(search, 0) and result.sets().size == 0
  claim every hit: Occurrence {
    if hit.is_after(search, 0) { not result.is_due(hit, 0) }
  }

  proof seeds_are_inside(search, 0)
  Planner { pattern_size, allowance, resume_at: first_try_at(allowance) }
}

fn first_try_at(allowance: Size) -> Size { symbols_for_tables * (allowance + 2) }

// Gets ready for a new stream, and keeps any seeds that it has made. Those still have the old
// stream's last codes, which may make a false seed but can't hide a true one.
internal fn Planner.reset(edit self, search: ProofOnly<Search>) {
  proved require @is_for(search)
  claim never panics
  claim @is_at(search, 0) and @sets() == (old self).sets()
  claim every hit: Occurrence {
    if hit.is_after(search, 0) { not @is_due(hit, 0) }
  }

  proof seeds_are_inside(search, 0)
  @ranges.clear()
  (@resume_at, @credit) = (first_try_at(@allowance), most_credit)
  @since = proof_only(0)
}

// Whether to call `make_seeds` before planning for the chunk that ends at this position.
internal fn Planner.lacks_seeds(self, end: Size) -> Bool { end >= @resume_at and @seeds is none }

// The number of the pattern's first positions that seeds are taken from.
internal fn Planner.span(self) -> Size { seeds.span(@pattern_size, @allowance) }

// `sets` has the codes that each of those positions accepts.
internal fn Planner.make_seeds(
  edit self,
  sets: [CodeSet],
  search: ProofOnly<Search>,
  position: ProofOnly<Size>,
) {
  proved require @is_at(search, position) and @seeds is none
  proved require sets.size == @span()
  claim never panics
  claim terminates
  claim @is_at(search, position) and @sets() == sets and @since == old @since

  @seeds = Box.of(Seeds(@pattern_size, @allowance, sets))
}

fn Planner.unfinished_to(self) -> Size { @ranges.last()?.to else 0 }

// Sets `ranges` for the next chunk, so that they cover every hit that ends in it. The chunk begins
// at position `start`.
internal inline fn Planner.plan(edit self, start: Size, chunk: Coded, search: ProofOnly<Search>) {
  proved require @is_at(search, start) and start + chunk.size() == search.stream.size
  proved require every at in 0..chunk.size() {
    seeds.stands_for(chunk.code_at(at), search.stream[start + at], search.masks, @sets())
  }

  claim never panics
  claim terminates
  claim @follows(old self, search, start) and @sets() == (old self).sets()

  proof seeds_are_inside(search, start)
  size = chunk.size()
  unfinished_to = @unfinished_to()
  @ranges.clear()
  if unfinished_to > start { @ranges.push(Range { from: start, to: unfinished_to }) }
  prove every hit: Occurrence {
    if hit.is_after(search, start) and (old self).is_due(hit, start) {
      covers(@ranges, start, hit.end)
    }
  }

  end = start + size
  if end >= @resume_at and edit @seeds is some(finder) {
    @credit = min(@credit + size * sieve.cost_of_symbol(@allowance, size), most_credit)
    if finder.find(start, chunk, @credit / cost_of_check, edit @ranges, search, @since)
        is some(checks) {
      cost = checks * cost_of_check + length_before(@ranges, end) * cost_of_scanning
      @credit = @credit.saturating_sub(cost)
      proof last_reaches_furthest(@ranges)
      return
    }

    (@resume_at, @credit) = (end + rest_size, most_credit)
  }

  // This range runs on past the chunk, to cover the hits whose seeds will have been missed.
  longest_hit = @pattern_size + @allowance
  sieve.add_range(edit @ranges, Range { from: max(start - longest_hit, 0), to: end + longest_hit })
  @since = proof_only(end)
  proof last_reaches_furthest(@ranges)
}

// The number of positions before `end` that the ranges have.
fn length_before(ranges: [Range], end: Size) -> Size {
  proved require are_apart(ranges) and every range in ranges { range.from <= end }
  claim never panics

  var length: Size = 0
  for done, range in ranges {
    invariant length <= if done == 0 { 0 } else { ranges[done - 1].to }

    length += min(range.to, end) - range.from
  }

  length
}
