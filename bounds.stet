// Where a hit may start, going by its length alone. That's within its errors of its pattern's, and
// at least one symbol. Finding a start is costly, and these bounds usually save asking for it.

import ./search { Ending }

internal fn earliest_start(ending: Ending, pattern_size: Size) -> Int {
  ending.end - pattern_size - ending.errors
}

internal fn latest_start(ending: Ending, pattern_size: Size) -> Int {
  ending.end - max(pattern_size - ending.errors, 1)
}
