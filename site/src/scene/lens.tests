test "zooming keeps a city under the pointer, and zooming out brings back the whole map" {
  whole = Lens { size: vec2(900, 600) }
  var lens = copy whole
  lens.follow(whole.airport(:ord), 2, Vec2.zero())
  expect lens.zoom == 2 and (lens.airport(:ord) - whole.airport(:ord)).length() < 0.01
  lens.follow(Vec2.zero(), 0, vec2(5000, 5000))
  expect lens == whole
}

type Arrow = left | right | up | down

table way_of(arrow: Arrow) -> Vec2 {
  :left  => vec2(-1, 0)
  :right => vec2(1, 0)
  :up    => vec2(0, -1)
  :down  => vec2(0, 1)
}

// A storm can start beyond the edge, since the window may have shrunk since it was put there.
test "at any zoom, a step goes the arrow's way, and stops short only at the whole map's edge" (
  width: u16,
  height: u16,
  zoom: u8,
  toward: Airport,
  start: (i8, i8),
  arrow: Arrow,
) {
  whole = Lens { size: vec2(F32(320 + width % 1600), F32(220 + height % 900)) }
  var lens = copy whole
  lens.follow(whole.airport(toward), 1 + F32(zoom % 9) / 4, Vec2.zero())
  way = way_of(arrow)
  edge = max(whole.to_map(Vec2.zero()).dot(way), whole.to_map(whole.size).dot(way))
  var place = vec2(F32(start.0), F32(start.1)) / 4
  for _ in 0..100 {
    room = clamp(edge - place.dot(way), 0, 1)
    next = lens.stepped(place, way)
    expect (next - (place + way * room)).length() < 0.001
    place = next
  }
}
