// Tells a traveler why one flight is late, from the first cause on.
import ../focus
import ../rules/ancestry { Link, Origin }
import ../rules/dispatch { Rescue }
import ../rules/duty { Timeout }
import ../rules/itinerary { FlightId }
import ../rules/trips { LateMinute, Reason, Trip }
import ../rules/weather { Cause, Weather }
import ../world
import ./words { clock, number, route, tint }

pub view Story(id: FlightId) {
  trip = world.day.log.trip(id)

  <hgroup>
    <p class="muted">"Flight {number(id)}, due out at {clock(trip.flight.departs)}"</p>
    <h2>{route(trip.flight)}</h2>
  </hgroup>
  if ancestry.origin(world.day.log, id) is some(origin) {
    <p class="verdict {tint(origin.cause)}">"{trip.delay().with_noun("minute", "minutes")} late"</p>
    <p class="origin">{explain(trip, origin, world.conditions)}</p>
    <ol>
      for step, link in focus.lit { <Step step={step + 1} link={link} touched={id}/> }
    </ol>
  } else {
    <p class="verdict">"On time"</p>
    <Reserve id={id}/>
    <Rescues id={id}/>
  }
}

fn explain(trip: Trip, origin: Origin, sky: Weather) -> Text {
  home = trip.flight.from
  lead = goes_back(origin.minutes, trip.delay())
  source = "{lead} to {words.cause(origin.cause)} in {origin.airport.city} at {clock(origin.at)}"
  clear = if trip.waits_in_clear(sky) { "The sky over {home.city} is clear. " } else { "" }
  if origin.airport == home { return "{clear}{source}." }
  "{clear}{source}, {home.kilometers_to(origin.airport).with_commas()} km away."
}

fn goes_back(minutes: Int, delay: Int) -> Text {
  if minutes == delay { return "It goes back" }
  "{minutes} of the {delay} late minutes {if minutes == 1 { "goes" } else { "go" }} back"
}

view Step(step: Int, link: Link, touched: FlightId) {
  trip = world.day.log.trip(link.flight)
  share = link.minutes.size

  <li>
    <span class="step">"{step}"</span>
    <button class="plain" on.click={focus.show(:flight(link.flight))}>{route(trip.flight)}</button>
    <p class="muted">
      "Flight {number(link.flight)}, {clock(trip.left)}–{clock(trip.landed)}, {trip.delay()} min late"
    </p>
    if share < trip.delay() {
      verb = if share == 1 { "leads" } else { "lead" }
      <p class="share">
        "{share} of its {trip.delay()} late minutes {verb} to flight {number(touched)}."
      </p>
    }
    for i, (reason, cause, count) in tally(link.minutes) key i {
      <p class="reason {tint(cause)}"><b>"{count} min"</b>" {describe(reason, cause, trip)}"</p>
    }
    <Reserve id={link.flight}/>
    for i, timeout in trip.timeouts key i {
      <p class="timeout">{recount(timeout, is_relief: i > 0)}</p>
    }
    <Rescues id={link.flight}/>
  </li>
}

// An ancestry finds a wait for a relief before the minute that led to it, so this goes by the
// clock.
fn tally(minutes: [LateMinute]) -> List<(Reason, Cause, Int)> {
  var counts = Map<(Reason, Cause), Int>()
  for minute in minutes.sorted_by(minute => minute.at) {
    counts.get_or_insert((minute.reason, minute.cause), 0) += 1
  }

  counts.map((kind, count) => (kind.0, kind.1, count))
}

fn describe(reason: Reason, cause: Cause, trip: Trip) -> Text {
  source = "which goes back to {words.cause(cause)}"
  match reason {
    :aircraft(id) => "waiting for an aircraft, as flight {number(id)} was late, {source}"
    :crew(id) => "waiting for its crew to come off flight {number(id)} and rest, {source}"
    :relief(_) => "waiting for a relief crew, {source}"
    :baggage => "waiting for a baggage jam to clear"
    :storm_here => "grounded by {words.cause(cause)} in {trip.flight.from.city}"
    :storm_ahead => "held back, with {words.cause(cause)} over {trip.flight.to.city}"
    :circling => "circling {words.cause(cause)} over {trip.flight.to.city}"
  }
}

// The saving is after any lender's cost, so it may not be just what this flight gained.
view Reserve(id: FlightId) {
  saved = world.day.log.entries[id].assigned.reserve_saved else return

  <p class="reserve">"A reserve crew took it over, which saved {saved} min."</p>
}

fn recount(timeout: Timeout, is_relief: Bool) -> Text {
  whose = if is_relief { "That relief's" } else { "Its crew's" }
  "{whose} duty began at {clock(timeout.began)}, so it had to leave by {clock(timeout.leave_by)}. "
    + "The crew timed out, and a relief was ready at {clock(timeout.relief_ready())}."
}

view Rescues(id: FlightId) {
  for rescue in world.day.rescues key rescue.flight {
    if rescue.lender == id { <Lending rescue={rescue}/> }
    if rescue.flight == id { <Borrowing rescue={rescue}/> }
  }
}

view Lending(rescue: Rescue) {
  cost = if rescue.cost == 0 { "nothing" } else { "{rescue.cost} min" }

  <p class="rescue">
    "It lent its aircraft to " <Mention id={rescue.flight}/>
    ", which cost it {cost} and saved that flight {rescue.gain()} min."
  </p>
}

view Borrowing(rescue: Rescue) {
  <p class="rescue">
    "It got "
    if rescue.lender is some(lender) { <Mention id={lender}/> "'s" } else { "a spare" }
    " aircraft, which saved it {rescue.gain()} min."
    if world.day.log.awaited_aircraft(rescue.flight) is some(stand_in) {
      late = stand_in.causes.size
      " That aircraft came in on " <Mention id={stand_in.flight}/>
      if late == 0 { ", on time" } else { ", {late} min late" }
      ", and was ready at {clock(stand_in.ready)}."
    }
  </p>
}

view Mention(id: FlightId) {
  <button class="link" on.click={focus.show(:flight(id))}>"flight {number(id)}"</button>
}
