// Follows late minutes back, through the aircraft and crews that carried them, to where they began.
// It goes minute by minute, so a delay that slack soaked up on the way is left out.
import ./airports { Airport }
import ./blame { Blame }
import ./flights { rest_minutes, turn_minutes }
import ./itinerary { FlightId, Minute }
import ./logbook { Logbook }
import ./trips { LateMinute }
import ./weather { Cause }

// One of a flight's late minutes.
data Clue { flight: FlightId, minute: LateMinute }

// The minute that this one was passed on from, if it was. That's an earlier flight's, or for a wait
// for a relief, the same flight's last before its crew timed out.
fn Clue.parent(self, log: Logbook) -> Clue? {
  proved require @is_in(log)
  claim result == @source(log)
  claim if result is some(parent) {
    parent.is_in(log) and parent.minute.cause == @minute.cause and parent.minute.at < @minute.at
  } else {
    @is_first_hand()
  }

  claim never panics

  if @minute.reason is :relief(last) {
    trip = log.trip(@flight)
    return Clue { flight: @flight, minute: trip.late[last - trip.flight.departs] }
  }

  (flight, pause) = match @minute.reason {
    :aircraft(id) => (id, turn_minutes)
    :crew(id) => (id, rest_minutes)
    else => return none
  }

  inbound = log.trip(flight)
  Clue { flight, minute: inbound.late[@minute.at - (inbound.flight.arrives() + pause)] }
}

// Any late minute leads back to one that was lost to the same cause at first hand.
fn Clue.root(self, log: Logbook) -> Clue {
  proved require @is_in(log)
  claim result.is_in(log) and result.is_first_hand() and result.minute.cause == @minute.cause
  claim terminates
  decreases @minute.at - Int.min_value()

  if @parent(log) is some(parent) { parent.root(log) } else { self }
}

// A flight in a family tree, with those of its minutes that matter to it. `is_by_crew` means that
// only its crew passed them on.
pub data Link { key flight: FlightId, minutes: List<LateMinute> = [], is_by_crew: Bool = false }

// Those of these flights that are late, and all their ancestors, in the order that they were due
// out. They may leave in another, since a rescued flight can go before the one that made it late.
pub fn of(log: Logbook, traced: [FlightId]) -> List<Link> {
  claim has_all_of(result, traced, log) and has_every_source(result, log)
  claim has_nothing_extra(result, traced, log)
  claim has_no_repeats(result)
  claim has_sources_first(result, log)
  claim is_in_due_order(result, log)

  var tree = Tree {}
  for i, flight in traced {
    invariant has_every_source(tree.lit(), log) and has_nothing_extra(tree.lit(), traced, log)
    invariant has_all_of(tree.lit(), traced[..i], log)

    late = log.trip(flight).late
    for j, minute in late {
      invariant has_all_of(tree.lit(), traced[..i], log)
      invariant every done in late[..j] { Clue { flight, minute: done }.is_lit(tree.lit()) }

      tree.follow(Clue { flight, minute }, log, proof_only(traced))
    }
  }

  links = tree.links.values().sorted_by(link => log.trip(link.flight).flight.departs)
  proof sources_are_due_first(links, log)
  links
}

// `seen` is an index of the minutes that are in `links`.
type Tree { links: Map<FlightId, Link> = Map(), seen: Set<(FlightId, Minute)> = Set() }
  claim every flight, link in @links { link.flight == flight and link.is_tidy() }
  claim every pair: (FlightId, Minute) {
    @seen.has(pair)
      == (@links.get(pair.0) is some(link) and any minute in link.minutes { minute.at == pair.1 })
  }

spec fn Tree.lit(self) -> [Link] { @links.values() }

// Adds a minute and its ancestors, as far back as one that's there already.
fn Tree.follow(edit self, start: Clue, log: Logbook, traced: ProofOnly<[FlightId]>) {
  proved require start.is_in(log) and traced.has(start.flight)
  proved require has_every_source(@lit(), log) and has_nothing_extra(@lit(), traced, log)
  claim has_every_source(@lit(), log) and has_nothing_extra(@lit(), traced, log)
  claim every other: Clue {
    if other == start or other.is_lit((old self).lit()) { other.is_lit(@lit()) }
  }

  var clue = start, is_by_crew = false
  loop {
    invariant clue.belongs(@lit(), traced, log) and has_nothing_extra(@lit(), traced, log)
    invariant every child: Clue {
      if child.is_lit(@lit()) and child.source(log) is some(source) {
        source == clue or source.is_lit(@lit())
      }
    }

    invariant every other: Clue {
      if other.is_lit((old self).lit()) { other.is_lit(@lit()) }
    }

    invariant clue == start or start.is_lit(@lit())

    if not @add(clue, is_by_crew) { break }
    if clue.minute.reason is not :relief(_) { is_by_crew = clue.minute.reason is :crew(_) }
    clue = clue.parent(log) else break
  }
}

// Returns false if the minute was there already.
fn Tree.add(edit self, clue: Clue, is_by_crew: Bool) -> Bool {
  proved require every other: Clue {
    if other.is_lit(@lit()) and other.flight == clue.flight and other.minute.at == clue.minute.at {
      other == clue
    }
  }

  claim result == not clue.is_lit((old self).lit())
  claim every other: Clue {
    other.is_lit(@lit()) == (other == clue or other.is_lit((old self).lit()))
  }

  prove if @links.get(clue.flight) is some(known) {
    every minute in known.minutes { Clue { flight: clue.flight, minute }.is_lit(@lit()) }
  }

  edit link = @links.get_or_insert(clue.flight, Link { flight: clue.flight, is_by_crew })
  link.is_by_crew = link.is_by_crew and is_by_crew
  if not @seen.add((clue.flight, clue.minute.at)) { return false }
  link.minutes.push(clue.minute)
  true
}

// Every flight that a cause has delayed.
pub fn descendants(log: Logbook, cause: Cause) -> List<Link> {
  claim every clue: Clue {
    clue.is_lit(result) == (clue.is_in(log) and clue.minute.cause == cause)
  }

  claim has_no_repeats(result)

  prove every _, entry in log.entries {
    are_distinct(entry.trip.late.filter(minute => minute.cause == cause))
  } by {
    prove are_distinct(entry.trip.late)
    stay_distinct(entry.trip.late, cause)
  }

  all = log.entries.map((flight, entry) => Link {
    flight,
    minutes: entry.trip.late.filter(minute => minute.cause == cause),
  })

  all.filter(link => not link.minutes.is_empty())
}

// `minutes` of a flight's delay were first lost to this cause at this airport, and `at` is the
// earliest time that one was.
pub data Origin { cause: Cause, airport: Airport, at: Minute, minutes: Size }

// Where the most of a flight's minutes of its main cause began.
pub fn origin(log: Logbook, flight: FlightId) -> Origin? {
  claim (result is none) == log.trip(flight).late.is_empty()
  claim if result is some(found) {
    every other: Cause {
      log.trip(flight).late.count(minute => minute.cause == other)
        <= log.trip(flight).late.count(minute => minute.cause == found.cause)
    }
  }

  claim if result is some(found) { found.leads(onsets_of(log, flight, found.cause)) }

  late = log.trip(flight).late
  cause = try Blame(late).worst()
  onsets =
    late.filter(minute => minute.cause == cause).map(minute => Clue { flight, minute }.onset(log))
  largest(onsets, cause)
}

// Where and when a late minute began, before any flight passed it on.
data Onset { airport: Airport, at: Minute }

// Circling or being held back for a storm counts at the storm's airport, since a story tells where
// the trouble was. On purpose, losses.stet puts a minute that's held back at the gate instead.
fn Clue.onset(self, log: Logbook) -> Onset {
  proved require @is_in(log)

  root = @root(log)
  struck = log.trip(root.flight).flight
  airport = if root.minute.reason is :storm_ahead | :circling { struck.to } else { struck.from }
  Onset { airport, at: root.minute.at }
}

// The city with the most. A tie goes to the earlier time, and then by the city's name.
fn largest(onsets: [Onset], cause: Cause) -> Origin? {
  claim (result is none) == onsets.is_empty()
  claim if result is some(found) { found.cause == cause and found.leads(onsets) }

  first =
    try onsets.min_by(onset => (-begun_in(onset.airport, onsets), onset.at, onset.airport.city))
  Origin { cause, airport: first.airport, at: first.at, minutes: begun_in(first.airport, onsets) }
}

fn begun_in(airport: Airport, onsets: [Onset]) -> Size {
  onsets.count(onset => onset.airport == airport)
}

// The rest of this file is for the claims above, and never runs.

spec fn Clue.is_in(self, log: Logbook) -> Bool {
  log.entries.get(@flight) is some(entry) and entry.trip.late.has(@minute)
}

spec fn Clue.is_first_hand(self) -> Bool {
  @minute.reason is :baggage | :storm_here | :storm_ahead | :circling
}

// What `parent` has to find: for the nth minute overdue, the awaited flight's nth late minute. For
// a relief, it's the last minute when the old crew could have left.
spec fn Clue.source(self, log: Logbook) -> Clue? {
  match @minute.reason {
    :aircraft(id) => overdue(log, id, @minute.at - 35)
    :crew(id) => overdue(log, id, @minute.at - 30)
    :relief(last) => lost_at(log, @flight, last)
    else => none
  }
}

// The late minute that kept a flight from having landed by `at`.
spec fn overdue(log: Logbook, flight: FlightId, at: Int) -> Clue? {
  trip = (try log.entries.get(flight)).trip
  nth = at - trip.flight.departs - trip.flight.duration
  if 0 <= nth < trip.late.size { Clue { flight, minute: trip.late[nth] } } else { none }
}

spec fn lost_at(log: Logbook, flight: FlightId, at: Int) -> Clue? {
  trip = (try log.entries.get(flight)).trip
  nth = at - trip.flight.departs
  if 0 <= nth < trip.late.size and trip.late[nth].at == at {
    Clue { flight, minute: trip.late[nth] }
  } else {
    none
  }
}

spec fn onsets_of(log: Logbook, flight: FlightId, cause: Cause) -> [Onset] {
  log.trip(flight).late
    .filter(minute => minute.cause == cause)
    .map(minute => Clue { flight, minute }.onset(log))
}

// Its count is exact, no city began more, and no city that began as many did so earlier.
spec fn Origin.leads(self, onsets: [Onset]) -> Bool {
  onsets.has(Onset { airport: @airport, at: @at })
    and @minutes == onsets.count(onset => onset.airport == @airport)
    and (every city: Airport { onsets.count(onset => onset.airport == city) <= @minutes })
    and every rival in onsets {
      if onsets.count(onset => onset.airport == rival.airport) == @minutes {
        @at < rival.at or (@at == rival.at and @airport.city <= rival.airport.city)
      }
    }
}

spec fn Clue.is_lit(self, links: [Link]) -> Bool {
  any link in links { link.flight == @flight and link.minutes.has(@minute) }
}

spec fn has_all_of(links: [Link], traced: [FlightId], log: Logbook) -> Bool {
  every clue: Clue {
    if traced.has(clue.flight) and clue.is_in(log) { clue.is_lit(links) }
  }
}

spec fn has_every_source(links: [Link], log: Logbook) -> Bool {
  every clue: Clue {
    if clue.is_lit(links) and clue.source(log) is some(source) { source.is_lit(links) }
  }
}

spec fn is_in_due_order(links: [Link], log: Logbook) -> Bool {
  every later in 0..links.size {
    every earlier in 0..later {
      log.trip(links[earlier].flight).flight.departs <= log.trip(links[later].flight).flight.departs
    }
  }
}

// No flight comes before one that made it late. A wait for a relief has its source in its own
// flight.
spec fn has_sources_first(links: [Link], log: Logbook) -> Bool {
  every i, link in links {
    every minute in link.minutes {
      if minute.reason is not :relief(_)
          and (Clue { flight: link.flight, minute }).source(log) is some(source) {
        every later in i..links.size { links[later].flight != source.flight }
      }
    }
  }
}

// A source is always earlier than its minute, so stray minutes can't vouch for each other in a
// ring.
spec fn has_nothing_extra(links: [Link], traced: [FlightId], log: Logbook) -> Bool {
  every clue: Clue {
    if clue.is_lit(links) { clue.belongs(links, traced, log) }
  }
}

spec fn Clue.belongs(self, links: [Link], traced: [FlightId], log: Logbook) -> Bool {
  @is_in(log)
    and (traced.has(@flight)
      or any child: Clue { child.is_lit(links) and child.source(log) == self })
}

spec fn has_no_repeats(links: [Link]) -> Bool {
  every i, link in links {
    link.is_tidy() and every other in links[..i] { other.flight != link.flight }
  }
}

spec fn Link.is_tidy(self) -> Bool { not @minutes.is_empty() and are_distinct(@minutes) }

spec fn are_distinct(minutes: [LateMinute]) -> Bool {
  every later in 0..minutes.size {
    every earlier in 0..later { minutes[earlier].at != minutes[later].at }
  }
}

proof fn stay_distinct(minutes: [LateMinute], cause: Cause) {
  require are_distinct(minutes)
  claim are_distinct(minutes.filter(minute => minute.cause == cause))
}

proof fn sources_are_due_first(links: [Link], log: Logbook) {
  require is_in_due_order(links, log)
  require every clue: Clue {
    if clue.is_lit(links) { clue.is_in(log) }
  }

  claim has_sources_first(links, log)

  prove every link in links {
    every minute in link.minutes { Clue { flight: link.flight, minute }.is_lit(links) }
  }
}
