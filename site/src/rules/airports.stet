// The cities that the airline serves. Latitude is in degrees north, and longitude in degrees west.
pub table Airport | city: Str        | latitude: F32 | longitude: F32 | is_hub: Bool {
  abq             | "Albuquerque"    | 35.0          | 106.6          | false
  atl             | "Atlanta"        | 33.6          | 84.4           | true
  bil             | "Billings"       | 45.8          | 108.5          | false
  boi             | "Boise"          | 43.6          | 116.2          | false
  bos             | "Boston"         | 42.4          | 71.1           | false
  yyc             | "Calgary"        | 51.1          | 114.0          | false
  chs             | "Charleston"     | 32.9          | 80.0           | false
  ord             | "Chicago"        | 41.9          | 87.9           | true
  dfw             | "Dallas"         | 32.9          | 97.0           | true
  den             | "Denver"         | 39.9          | 104.7          | true
  mci             | "Kansas City"    | 39.3          | 94.7           | false
  las             | "Las Vegas"      | 36.1          | 115.2          | false
  lax             | "Los Angeles"    | 34.0          | 118.3          | true
  mia             | "Miami"          | 25.8          | 80.3           | false
  msp             | "Minneapolis"    | 44.9          | 93.2           | false
  yul             | "Montréal"       | 45.5          | 73.7           | false
  bna             | "Nashville"      | 36.1          | 86.7           | false
  msy             | "New Orleans"    | 30.0          | 90.3           | false
  jfk             | "New York"       | 40.7          | 73.9           | true
  phx             | "Phoenix"        | 33.4          | 112.0          | false
  slc             | "Salt Lake City" | 40.8          | 112.0          | false
  sat             | "San Antonio"    | 29.5          | 98.5           | false
  sfo             | "San Francisco"  | 37.6          | 122.3          | false
  sea             | "Seattle"        | 47.4          | 122.3          | false
  tpa             | "Tampa"          | 28.0          | 82.5           | false
  dca             | "Washington"     | 38.9          | 77.1           | false
}

pub fn Airport.code(self) -> Text { @name.upper_ascii() }

// The distance by the great circle.
pub fn Airport.kilometers_to(self, other: Airport) -> Int {
  (here, there) = (F64(@latitude).to_radians(), F64(other.latitude).to_radians())
  across = F64(@longitude - other.longitude).to_radians()
  cosine = here.sin() * there.sin() + here.cos() * there.cos() * across.cos()
  (min(cosine, 1.0).acos() * 6371.0).to_int_clamped()
}
