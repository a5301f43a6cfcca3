const to_denver = Leg { flight: 0, from: :ord, to: :den, left: 400, landed: 520 }

test "the first flight has to leave from home" {
  expect Itinerary(:ord, 30).can_fly(to_denver)
  expect not Itinerary(:atl, 30).can_fly(to_denver)
}

test "the next flight leaves from where the last one landed, after the whole pause" {
  var route = Itinerary(:ord, 30)
  route.fly(to_denver)
  onward = Leg { flight: 1, from: :den, to: :lax, left: 550, landed: 670 }
  expect route.can_fly(onward)
  expect not route.can_fly(Leg { ..onward, left: 549 })
  expect not route.can_fly(Leg { ..onward, from: :ord })
}
