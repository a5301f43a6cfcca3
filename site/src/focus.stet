// What the viewer is asking about, and the flights that light up in answer.
import ./rules/ancestry { Link }
import ./rules/itinerary { FlightId }
import ./world

pub type Subject = whole_day | flight(FlightId)

pub var subject = Subject.whole_day

pub live lit: List<Link> = match @subject {
  :whole_day => []
  :flight(id) => ancestry.of(world.day.log, [id])
}

pub fn show(chosen: Subject) { @subject = chosen }
