// What the viewer is asking about, and the flights that light up in answer.
import ./rules/airports { Airport }
import ./rules/ancestry { Link }
import ./rules/itinerary { FlightId }
import ./rules/weather { Cause }
import ./world { Backup }

pub type Subject = whole_day | flight(FlightId) | cause(Cause) | airport(Airport)

pub var subject = Subject.whole_day

// Only the whole day's panel asks where to place something, so showing anything else calls that
// off.
pub var placing: Backup? = none

pub live lit: List<Link> = match @subject {
  :whole_day => []
  :flight(id) => ancestry.of(world.day.log, [id])
  :cause(cause) => ancestry.descendants(world.day.log, cause)
  :airport(airport) => ancestry.of(world.day.log, world.departures_from(airport))
}

pub live lit_causes = Set.of(@lit.flat_map(link => link.minutes.map(minute => minute.cause)))

pub fn show(chosen: Subject) {
  @subject = chosen
  @placing = none
}

pub fn toggle_placing(kind: Backup) {
  @placing = if @placing == kind { none } else { kind }
}
