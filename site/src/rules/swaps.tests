import ./duty { usual_limit }
import ./weather { Cause }

// The aircraft was due at 540, and Ada has made it late.
fn departure(id: Size, departs: Int, aircraft_ready: Int) -> Departure {
  causes = List.filled(aircraft_ready - 540, Cause.storm(:ada))
  Departure {
    flight: Flight { id, from: :ord, to: :den, departs, duration: 100, line: id, crew: id },
    needs: Needs {
      aircraft: Inbound { flight: 10 + id, ready: aircraft_ready, causes },
      limit: usual_limit,
    },
  }
}

test "a flight takes the waiting aircraft of one that leaves later" {
  swap = consider(departure(0, 600, 720), departure(1, 690, 630), Weather {}) else panic("no swap")
  expect (swap.first.left, swap.second.left, swap.saved) == (630, 720, 60)
  expect (swap.first.late + swap.second.late).all(minute => minute.reason == :aircraft(10))
}

test "a swap that only moves the delay from one flight to the other is refused" {
  expect consider(departure(0, 600, 720), departure(1, 630, 630), Weather {}) is none
}

test "a swap is made for ten minutes, but not for nine" {
  expect consider(departure(0, 600, 720), departure(1, 639, 630), Weather {}) is none
  expect consider(departure(0, 600, 720), departure(1, 640, 630), Weather {})?.saved == 10
}

test "another aircraft is no help to a flight whose crew is just as late" {
  late = departure(0, 600, 720)
  no_crew = Departure { ..late, needs: Needs { ..late.needs, crew: late.needs.aircraft } }
  expect consider(no_crew, departure(1, 800, 600), Weather {}) is none
}

test "flights at different airports can't swap" {
  other = departure(1, 690, 630)
  elsewhere = Departure { ..other, flight: Flight { ..other.flight, from: :atl } }
  expect consider(departure(0, 600, 720), elsewhere, Weather {}) is none
}

test "what's left of a wait keeps the first causes of the aircraft that was given up" {
  causes = List.filled(70, Cause.storm(:ada)) + List.filled(110, Cause.baggage)
  stuck = Departure {
    ..departure(0, 600, 720),
    needs: Needs { aircraft: Inbound { flight: 10, ready: 720, causes }, limit: usual_limit },
  }

  stand_in = Inbound { flight: 11, ready: 615, causes: List.filled(50, Cause.storm(:cleo)) }
  trip = stuck.with_earlier(stand_in, Weather {}) else panic("it's ready sooner")
  expect trip.late.all(minute => minute.reason == :aircraft(10))
  expect trip.late.map(minute => minute.cause)
    == List.filled(10, Cause.storm(:ada)) + List.filled(5, Cause.baggage)
}

test "a flight doesn't lend its aircraft if its crew would then time out, even if it would anyway" {
  // The late aircraft is ready at 720, which is the last minute for a duty that began at 130.
  (stuck, lender) = (departure(0, 600, 720), departure(1, 715, 600))
  rested = Departure { ..lender, needs: Needs { ..lender.needs, duty: 130 } }
  tired = Departure { ..lender, needs: Needs { ..lender.needs, duty: 129 } }
  expect consider(stuck, rested, Weather {})?.saved == 115
  expect consider(stuck, tired, each(Weather {}, Weather { jams: Map.of([1], id => (id, 60)) }))
    is none
}

test "a swap's saving counts the time-out that it prevents" {
  late = departure(0, 600, 720)
  tired = Departure { ..late, needs: Needs { ..late.needs, duty: 110 } }
  expect consider(tired, departure(1, 720, 600), Weather {})?.saved == 191
}
