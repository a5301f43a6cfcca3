test "zooming keeps a city under the pointer, and zooming out brings back the whole map" {
  whole = Lens { size: vec2(900, 600) }
  var lens = copy whole
  lens.follow(whole.airport(:ord), 2, Vec2.zero())
  expect lens.zoom == 2 and (lens.airport(:ord) - whole.airport(:ord)).length() < 0.01
  lens.follow(Vec2.zero(), 0, vec2(5000, 5000))
  expect lens == whole
}
