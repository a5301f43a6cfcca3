// What every part of a frame is drawn from.
import ../rules/itinerary { Minute }
import ./lens { Lens }

// `now` is the airline's clock, in minutes. `seconds` is real time, for the animations.
pub data Stage { lens: Lens, now: F32, seconds: F32 = 0 }

pub fn Stage.minute(self) -> Minute { @now.floor().to_int_clamped() }
