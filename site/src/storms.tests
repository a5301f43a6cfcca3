test "a storm closes the airports under it for three hours" {
  over_denver = Storm { name: :cleo, place: place_of(:den), from: 600 }
  at_sea = Storm { name: :ada, place: geography.project(25, 92), from: 600 }
  expect weather_under([over_denver, at_sea], 1, 100).closures
    == [Closure { storm: :cleo, airport: :den, from: 600, until: 780 }]
}

test "a storm that's centered on an airport closes no other" (airport: Airport) {
  expect Storm { name: :ada, place: place_of(airport), from: 0 }.airports() == [airport]
}
