test "a place on the map gives back its latitude and longitude" (airport: Airport) {
  expect (latitude_at(place_of(airport)) - airport.latitude).abs() < 0.01
  expect (longitude_at(place_of(airport)) - airport.longitude).abs() < 0.01
}

test "Seattle is above and to the left of Miami" {
  expect place_of(:sea).x < place_of(:mia).x and place_of(:sea).y < place_of(:mia).y
}
