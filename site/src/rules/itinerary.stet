// Where one aircraft or one crew has been. Other modules can only add to an Itinerary by `fly`, so
// its rules hold whatever they do.
import ./airports { Airport }

// Minutes since midnight, on the airline's one clock.
pub type Minute = Int
pub type FlightId = Size

// A flight as it was really flown.
pub data Leg { flight: FlightId, from: Airport, to: Airport, left: Minute, landed: Minute }

pub fn Leg.is_airborne(self, minute: Minute) -> Bool { @left <= minute < @landed }

// `pause` is the time that it needs on the ground between flights, to be serviced or to rest.
pub type Itinerary {
  pub readonly home: Airport,
  pub readonly pause: Size,
  pub readonly legs: List<Leg>,
}
  claim every leg in @legs { leg.left < leg.landed }
  // It only ever leaves from the airport where it is.
  claim if @legs.size > 0 { @legs[0].from == @home }
  claim every i in 1..@legs.size { @legs[i].from == @legs[i - 1].to }
  // It never leaves until it has landed from every earlier flight, and had its pause.
  claim every later in 0..@legs.size {
    every earlier in 0..later { @legs[earlier].landed + @pause <= @legs[later].left }
  }

pub fn Itinerary.new(home: Airport, pause: Size) -> Itinerary {
  Itinerary { home, pause, legs: [] }
}

// The airport where its flights so far have left it.
pub fn Itinerary.airport(self) -> Airport { @legs.last()?.to else @home }

// The flight that it's on at this minute, or else the one that it's waiting for.
pub fn Itinerary.current_flight(self, minute: Minute) -> FlightId? {
  @legs.first_where(leg => minute < leg.landed)?.flight
}

pub fn Itinerary.can_fly(self, leg: Leg) -> Bool {
  spec is_there_and_ready = if @legs.last() is some(inbound) {
    leg.from == inbound.to and leg.left >= inbound.landed + @pause
  } else {
    leg.from == @home
  }

  claim result == (is_there_and_ready and leg.left < leg.landed)

  if @legs.last() is some(last) and leg.left < i128(last.landed) + @pause { return false }
  leg.from == @airport() and leg.left < leg.landed
}

pub fn Itinerary.fly(edit self, leg: Leg) {
  proved require @can_fly(leg)
  claim @legs == old @legs + [leg] and @home == old @home and @pause == old @pause

  @legs.push(leg)
}

// Whether it's on the ground at this airport, before its first flight or after any other.
spec fn Itinerary.is_at(self, airport: Airport, minute: Minute, flown: Int) -> Bool {
  0 <= flown <= @legs.size
    and (flown == 0 or (@legs[flown - 1].landed <= minute and @legs[flown - 1].to == airport))
    and (flown > 0 or @home == airport)
    and (flown == @legs.size or minute < @legs[flown].left)
}

// It's never on two flights, at two airports, or both on a flight and at an airport.
pub proof fn is_never_in_two_places(
  route: Itinerary,
  minute: Minute,
  a: Airport,
  b: Airport,
  i: Size,
  j: Size,
) {
  spec is_on_i = i < route.legs.size and route.legs[i].is_airborne(minute)
  spec is_on_j = j < route.legs.size and route.legs[j].is_airborne(minute)
  claim if is_on_i and is_on_j { i == j }
  claim if route.is_at(a, minute, i) and route.is_at(b, minute, j) { a == b }
  claim not (is_on_i and route.is_at(a, minute, j))
}
