// Counts time in the controller's periods, and keeps the limit on how many a motion can have.

import ./request { Request }

// A motion's samples times its joints can't be more, so that a slip of units can't fill the memory.
const max_numbers = 100_000_000

// Says that a motion of this many periods is within that. It has one more sample than periods.
pub spec fn fits(periods: Int, joint_count: Int) -> Bool {
  0 <= periods < 100_000_000 and (periods + 1) * joint_count <= 100_000_000
}

// Returns a number of periods, or none if they're too many. Every count of them passes through
// here.
pub fn periods_within_limit(periods: Int, request: Request) -> Size? {
  require request.limits.size > 0
  claim result == if fits(periods, request.limits.size) { periods } else { none }

  if 0 <= periods < max_numbers / request.limits.size { periods } else { none }
}

// Returns the fewest periods that last as long as a leg does, which is at least one.
pub fn periods_covering(seconds: F64, request: Request) -> Size? {
  require request.limits.size > 0

  periods_within_limit(try max((seconds / request.period).ceil(), 1.0).to_int(), request)
}

// Returns the whole number of periods that's nearest to a duration.
pub fn periods_nearest(seconds: F64, request: Request) -> Size? {
  require request.limits.size > 0

  periods_within_limit(try (seconds / request.period).round().to_int(), request)
}
