import ../rules/duty { usual_limit }
import ../rules/samples { Scenario }
import ../rules/weather { StormName }
import ../scene/geography { place_of }
import ./news { notices, recent }

// A number is 19 pixels across, and a notice is less than that high.
fn are_apart(places: [Vec2]) -> Bool {
  places.all(place => places.count(other => (other - place).length() < 19) == 1)
}

test "no number in a story covers another, and nor does a notice at one airport" (seed: u32) {
  set_time_limit(2m)
  day = Scenario(seed, usual_limit).fly()
  for lens in [Lens { size: vec2(860, 590) }, Lens { size: vec2(390, 336) }] {
    all = notices(day)
    for notice in all {
      expect are_apart(notice_places(recent(all, notice.at), day, notice.at, lens))
    }

    for flight, _ in day.log.entries {
      expect are_apart(step_places(ancestry.of(day.log, [flight]), day, lens))
    }
  }
}

// page_tests/labels.tests measures real labels at a few sizes. This goes by their estimates, and
// tries the rest.
test "on a map of any size, a storm on a hub has its label near it and clear of every airport" (
  width: u16,
  height: u16,
  choices: [u8; 3],
) {
  lens = Lens { size: vec2(F32(320 + width % 1600), F32(220 + height % 900)) }
  hubs = Airport.all.filter(airport => airport.is_hub)
  sky = StormName.all.map(name => Storm {
    name,
    place: place_of(hubs[choices[Int(name)] % hubs.size]),
    from: 600,
  })

  suns = Airport.all.map(airport => Patch { center: lens.airport(airport), size: vec2(10, 10) })
  names = Airport.all.map(airport => Patch {
    center: city_place(airport, lens),
    size: size_of(city_text(airport, lens)),
  })

  for i, center in storm_places(sky, lens) {
    label = Patch { center, size: size_of(storm_text(sky[i], lens)) }
    expect label.is_clear_of(suns + names) and label.is_on_screen(lens)
    if sky.count(storm => storm.place == sky[i].place) == 1 {
      expect (center - lens.to_screen(sky[i].place)).length() <= storms.radius * lens.scale() + 50
    }
  }
}

// A storm is some sixteenths of the way across the screen and down it, so that it's often on an
// edge.
test "at any size and zoom, storms in sight have their whole labels on the map, and none on another" (
  width: u16,
  height: u16,
  zoom: u8,
  toward: Airport,
  spots: [(u8, u8); 3],
  is_huddled: Bool,
  is_crowded: Bool,
) {
  var lens = Lens { size: vec2(F32(280 + width % 1600), F32(140 + height % 900)) }
  lens.follow(lens.airport(toward), 1 + F32(zoom % 9) / 4, Vec2.zero())
  sky = StormName.all.map(name => {
    (across, down) = spots[if is_huddled { 0 } else { Int(name) }]
    point = vec2(lens.size.x * F32(across % 17), lens.size.y * F32(down % 17)) / 16
    Storm { name, place: lens.to_map(point), from: 600 }
  })

  // A badge that covers the whole map stands for a crowd that leaves no free place.
  badges: List<Patch> = if is_crowded {
    [Patch { center: lens.size / 2, size: lens.size }]
  } else {
    []
  }

  var labels = List<Patch>()
  for i, center in storm_places(sky, lens, badges: badges) {
    label = Patch { center, size: size_of(storm_text(sky[i], lens)) + storm_padding }
    expect label.is_on_screen(lens) and label.is_clear_of(labels)
    labels.push(label)
  }
}
