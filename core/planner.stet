// Decides which ranges of a stream have to be scanned: those around its seeds, or all of it while
// looking for seeds doesn't pay.

import ./gram { CodeSet }
import ./marker { Coded }
import ./search { Search }
import ./seeds { Seeds }
import ./sieve { Range }

// Making the seeds' tables takes about as long as scanning this many symbols for each piece.
const symbols_for_tables = 384

// Seeds earn credit for each symbol, and spend it on the work that they cause. The unit is roughly
// a nanosecond.
const cost_of_check = 8
const cost_of_scanning = 3
const most_credit = 32_768

// Once the credit has run out, this many symbols are scanned before seeds get another try.
const rest_size = 262_144

pub type Planner {
  // What to scan for the latest chunk, in order and apart. The first range may begin before the
  // chunk, and the last may end after it.
  pub readonly ranges: List<Range> = [],
  pattern_size: Size,
  allowance: Size,
  seeds: Box<Seeds>? = none,
  // Seeds aren't looked for in a chunk that ends before this position.
  resume_at: Size,
  credit: Int = most_credit,
  since: ProofOnly<Size> = proof_only(0),
}

pub fn Planner.new(pattern_size: Size, allowance: Size) -> Planner {
  require seeds.is_suited(pattern_size, allowance)

  Planner { pattern_size, allowance, resume_at: symbols_for_tables * (allowance + 2) }
}

// Sets `ranges` for the next chunk, so that they cover every hit that ends in it. The chunk
// begins at position `start`.
pub inline fn Planner.plan(
  edit self,
  start: Size,
  chunk: Coded,
  codes_at: fn(Size) -> CodeSet,
  search: ProofOnly<Search>,
) {
  size = chunk.size()
  unfinished_to = @ranges.last()?.to else 0
  @ranges.clear()
  if unfinished_to > start { @ranges.push(Range { from: start, to: unfinished_to }) }

  end = start + size
  if end >= @resume_at {
    if @seeds is none {
      sets = List.filled_by(seeds.span(@pattern_size, @allowance), at => codes_at(at))
      @seeds = Box.of(Seeds(@pattern_size, @allowance, sets))
    }

    edit finder = @seeds else panic("the seeds were just made")
    @credit = min(@credit + size * sieve.cost_of_symbol(@allowance, size), most_credit)
    if finder.find(start, chunk, @credit / cost_of_check, edit @ranges, search, @since)
        is some(checks) {
      covered = @ranges.sum(range => min(range.to, end) - range.from)
      @credit -= checks * cost_of_check + covered * cost_of_scanning
      return
    }

    (@resume_at, @credit) = (end + rest_size, most_credit)
  }

  // This range runs on past the chunk, to cover the hits whose seeds will have been missed.
  longest_hit = @pattern_size + @allowance
  sieve.add_range(edit @ranges, Range { from: max(start - longest_hit, 0), to: end + longest_hit })
}
