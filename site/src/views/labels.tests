import ../rules/samples { Scenario }

// A number is 19 pixels across, and a notice is less than that high.
fn are_apart(places: [Vec2]) -> Bool {
  places.all(place => places.count(other => (other - place).length() < 19) == 1)
}

test "no number in a story covers another, and nor does a notice at one airport" (seed: u32) {
  set_time_limit(2m)
  day = Scenario(seed).fly()
  for lens in [Lens { size: vec2(860, 590) }, Lens { size: vec2(390, 336) }] {
    for rescue in day.rescues {
      now = day.log.trip(rescue.flight).left
      expect are_apart(notice_places(recent_rescues(day, now), day, now, lens))
    }

    for flight, _ in day.log.entries {
      expect are_apart(step_places(ancestry.of(day.log, [flight]), day, lens))
    }
  }
}
