// What the viewer is asking about, and the flights that light up in answer.
import ./rules/ancestry { Link }
import ./rules/itinerary { FlightId }
import ./rules/weather { Cause }
import ./world

pub type Subject = whole_day | flight(FlightId) | cause(Cause)

pub var subject = Subject.whole_day

pub live lit: List<Link> = match @subject {
  :whole_day => []
  :flight(id) => ancestry.of(world.day.log, [id])
  :cause(cause) => ancestry.descendants(world.day.log, cause)
}

pub live lit_causes = Set.of(@lit.flat_map(link => link.minutes.map(minute => minute.cause)))

pub fn show(chosen: Subject) { @subject = chosen }
