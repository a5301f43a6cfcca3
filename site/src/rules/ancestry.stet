// Follows late minutes back, through the aircraft and crews that carried them, to where they began.
// It goes minute by minute, so a delay that slack soaked up on the way is left out.
import ./airports { Airport }
import ./blame { Blame }
import ./flights { rest_minutes, turn_minutes }
import ./itinerary { FlightId, Minute }
import ./logbook { Logbook }
import ./trips { LateMinute }
import ./weather { Cause }

// One of a flight's late minutes.
data Clue { flight: FlightId, minute: LateMinute }

spec fn Clue.is_in(self, log: Logbook) -> Bool {
  log.entries.get(@flight) is some(entry) and entry.trip.late.has(@minute)
}

spec fn Clue.is_first_hand(self) -> Bool {
  @minute.reason is :baggage | :storm_here | :storm_ahead | :circling
}

// What `parent` has to find: for the nth minute overdue, the awaited flight's nth late minute.
spec fn Clue.source(self, log: Logbook) -> Clue? {
  match @minute.reason {
    :aircraft(id) => overdue(log, id, @minute.at - 35)
    :crew(id) => overdue(log, id, @minute.at - 30)
    else => none
  }
}

// The late minute that kept a flight from having landed by `at`.
spec fn overdue(log: Logbook, flight: FlightId, at: Int) -> Clue? {
  trip = (try log.entries.get(flight)).trip
  nth = at - trip.flight.departs - trip.flight.duration
  if 0 <= nth < trip.late.size { Clue { flight, minute: trip.late[nth] } } else { none }
}

// The minute of an earlier flight that this one was passed on from, if it was.
fn Clue.parent(self, log: Logbook) -> Clue? {
  proved require @is_in(log)
  claim result == @source(log)
  claim if result is some(parent) {
    parent.is_in(log) and parent.minute.cause == @minute.cause and parent.minute.at < @minute.at
  } else {
    @is_first_hand()
  }

  claim never panics

  (flight, pause) = match @minute.reason {
    :aircraft(id) => (id, turn_minutes)
    :crew(id) => (id, rest_minutes)
    else => return none
  }

  inbound = log.trip(flight)
  Clue { flight, minute: inbound.late[@minute.at - (inbound.flight.arrives() + pause)] }
}

// Any late minute leads back to one that was lost to the same cause at first hand.
fn Clue.root(self, log: Logbook) -> Clue {
  proved require @is_in(log)
  claim result.is_in(log) and result.is_first_hand() and result.minute.cause == @minute.cause
  claim terminates
  decreases @minute.at - Int.min_value()

  if @parent(log) is some(parent) { parent.root(log) } else { self }
}

// A flight in a family tree, with those of its minutes that matter to it. `is_by_crew` means that
// only its crew passed them on.
pub data Link { key flight: FlightId, minutes: List<LateMinute> = [], is_by_crew: Bool = false }

// Those of these flights that are late, and all their ancestors, in the order that they left.
pub fn of(log: Logbook, traced: [FlightId]) -> List<Link> {
  var links = Map<FlightId, Link>(), seen = Set<(FlightId, Minute)>()
  for flight in traced {
    for minute in log.trip(flight).late {
      var clue = Clue { flight, minute }, is_by_crew = false
      loop {
        invariant clue.is_in(log)

        edit link = links.get_or_insert(clue.flight, Link { flight: clue.flight, is_by_crew })
        link.is_by_crew = link.is_by_crew and is_by_crew
        if not seen.add((clue.flight, clue.minute.at)) { break }
        link.minutes.push(clue.minute)
        is_by_crew = clue.minute.reason is :crew(_)
        clue = clue.parent(log) else break
      }
    }
  }

  links.values().sorted_by(link => log.trip(link.flight).left)
}

// Every flight that a cause has delayed.
pub fn descendants(log: Logbook, cause: Cause) -> List<Link> {
  all = log.entries.map((flight, entry) => Link {
    flight,
    minutes: entry.trip.late.filter(minute => minute.cause == cause),
  })

  all.filter(link => not link.minutes.is_empty())
}

pub data Origin { cause: Cause, airport: Airport, at: Minute }

// Where a flight's main cause struck, and when it first cost a minute that reached this flight.
pub fn origin(log: Logbook, flight: FlightId) -> Origin? {
  claim (result is none) == log.trip(flight).late.is_empty()
  claim if result is some(found) {
    every other: Cause {
      log.trip(flight).late.count(minute => minute.cause == other)
        <= log.trip(flight).late.count(minute => minute.cause == found.cause)
    }
  }

  late = log.trip(flight).late
  cause = try Blame(late).worst()
  roots =
    late.filter(minute => minute.cause == cause).map(minute => Clue { flight, minute }.root(log))
  first = try roots.min_by(root => root.minute.at)
  struck = log.trip(first.flight).flight
  airport = if first.minute.reason is :storm_ahead | :circling { struck.to } else { struck.from }
  Origin { cause, airport, at: first.minute.at }
}
