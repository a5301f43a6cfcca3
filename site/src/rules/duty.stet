// How long a crew may work, and what happens when it runs out of hours.
import ./flights { Flight }
import ./itinerary { Minute }
import ./weather { Cause }

// The viewer chooses the limit from this range.
pub const shortest_limit = 9 * 60
pub const longest_limit = 14 * 60

// A crew may only leave on a flight that would land this many minutes into its duty, or sooner.
pub type DutyLimit = Int where shortest_limit <= it <= longest_limit

pub const usual_limit: DutyLimit = 11 * 60 + 30
pub const relief_minutes = 90

// A crew whose flight was still held at `leave_by`, the last minute when it could leave. `began` is
// when its duty did, and `cause` is what that last minute was lost to.
pub data Timeout { began: Minute, leave_by: Minute, cause: Cause }

pub fn Timeout.at(self) -> Minute { @leave_by + 1 }

// This is also when the relief's duty begins.
pub fn Timeout.relief_ready(self) -> Minute {
  claim result == @leave_by + last_minute_to_relief

  @at() + relief_minutes
}

// The rest of this file is for claims, and never runs.

// A crew times out as its last minute to leave ends, and a relief is ready 90 minutes after that.
// The claims spell this out, so that they would catch a slip in `relief_minutes`.
pub const last_minute_to_relief = 1 + 90

// For a flight that's still at the gate, when the duty began of the crew that has it by now.
// `first` is when that of its first crew did.
pub spec fn duty_at(flight: Flight, first: Int, limit: DutyLimit, at: Int) -> Int {
  decreases max(at - flight.departs, 0)

  if at <= flight.departs { return first }
  before = duty_at(flight, first, limit, at - 1)
  if at - 1 + flight.duration == before + limit { at - 1 + last_minute_to_relief } else { before }
}

pub spec fn is_last_minute(flight: Flight, first: Int, limit: DutyLimit, at: Int) -> Bool {
  at + flight.duration == duty_at(flight, first, limit, at) + limit
}
