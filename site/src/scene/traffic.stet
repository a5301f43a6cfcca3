// Works out where each aircraft is on the screen: on its route, circling, or parked round an
// airport.
import math { tau }
import shading { Vec2, direction, saturate, smoothstep, vec2 }
import ../rules/airports { Airport }
import ../rules/blame { Blame }
import ../rules/gates { Gate }
import ../rules/logbook { Logbook }
import ../rules/trips { Trip }
import ../storms
import ./arcs { Arc }
import ./planes { Plane }
import ./stage { Stage }

const stands_in_a_ring = 9

// There's one for each aircraft, and an outline for each overdue flight whose aircraft is
// elsewhere.
pub fn planes_of(log: Logbook, stage: Stage) -> List<Plane> {
  var found = List<Plane>(), apron = Apron { stage }
  for gate in gates.in_use(log, stage.minute()) {
    found.push(apron.board(gate, log.trip(gate.flight)))
  }

  for route in log.aircraft {
    if route.current_flight(stage.minute()) is none {
      found.push(apron.park(route.airport(), vec2(0, -1)))
    }
  }

  for _, entry in log.entries {
    if entry.trip.leg().is_airborne(stage.minute()) { found.push(in_the_air(entry.trip, stage)) }
  }

  found
}

// How much of its route a flight has covered, from 0 to 1.
pub fn progress(trip: Trip, now: F32) -> F32 {
  saturate((now - F32(trip.left)) / F32(trip.flight.duration))
}

fn in_the_air(trip: Trip, stage: Stage) -> Plane {
  center = position(trip, stage, stage.now)
  ahead = position(trip, stage, stage.now + 0.1) - center
  blame = Blame(trip.late_by(stage.minute()))
  climb = smoothstep(0, 10, min(stage.now - F32(trip.left), F32(trip.landed) - stage.now))
  Plane {
    flight: trip.flight.id,
    cause: blame.worst(),
    center,
    heading: ahead.normalize() else vec2(1, 0),
    size: stage.lens.mark_scale() * (5 + climb * (1.5 + 4 * saturate(F32(blame.total()) / 90))),
    has_crew: true,
  }
}

// A flight that can't land spirals out to the edge of the storm, and back in when its turn comes.
fn position(trip: Trip, stage: Stage, now: F32) -> Vec2 {
  arc = Arc(trip.flight, stage.lens)
  circled = now - F32(trip.left + trip.flight.duration)
  if circled <= 0 { return arc.point(progress(trip, now)) }
  orbit = storms.radius * stage.lens.scale() * (0.85 + 0.15 * F32(trip.flight.id % 3))
  reach = smoothstep(0, 12, circled) * smoothstep(0, 12, F32(trip.landed) - now)
  arc.to + arc.heading(1).rotate(direction(circled * -0.09)) * (orbit * reach)
}

// Hands out the stands, which lie in rings round each airport.
type Apron { stage: Stage, taken: Set<(Airport, Int)> = Set() }

fn Apron.board(edit self, gate: Gate, trip: Trip) -> Plane {
  Plane {
    ..@park(trip.flight.from, Arc(trip.flight, @stage.lens).heading(0)),
    flight: gate.flight,
    cause: Blame(trip.late_by(@stage.minute())).worst(),
    is_here: gate.has_aircraft,
    has_crew: gate.has_crew,
  }
}

// An aircraft gets the stand that faces the way it will leave, or else the next free one.
fn Apron.park(edit self, airport: Airport, facing: Vec2) -> Plane {
  wanted = (facing.y.atan2(facing.x) / tau * stands_in_a_ring).round().to_int_clamped()
  var tries = 0
  while @taken.has((airport, stand_after(wanted, tries))) { tries += 1 }
  stand = stand_after(wanted, tries)
  @taken.add((airport, stand))

  (heading, scale) = (direction(F32(stand) * tau / stands_in_a_ring), @stage.lens.mark_scale())
  reach = (18 + 14 * F32(stand / stands_in_a_ring)) * scale
  Plane { center: @stage.lens.airport(airport) + heading * reach, heading, size: 6 * scale }
}

fn stand_after(wanted: Int, tries: Int) -> Int {
  tries / stands_in_a_ring * stands_in_a_ring + (wanted + tries).floor_mod(stands_in_a_ring)
}
