// The land and the sea, by day and by night. What never changes is painted once, on two textures.
import gpu
import graphics { RenderPass, Sampler, Texture }
import shading {
  Camera2d, Quad, Rgb, Rgba, Vec2, abs, cos, exp, fract, mix, modulo, noise, rgb, rgba, sin,
  smoothstep, srgb, transparent, vec2,
}
import ../rules/airports { Airport }
import ./geography { Ridge, Segment, degree }

const sheet = Camera2d { top_left: vec2(-38, -28), size: vec2(76, 52) }
const survey_detail: F32 = 8
const shore_reach: F32 = 2
const no_tiling = Sampler { repeats: false, mipmaps: false }

const deep_sea: Rgb = srgb(0x0d2238)
const shallows: Rgb = srgb(0x174560)
const forest: Rgb = srgb(0x27474c)
const desert: Rgb = srgb(0x444c5b)
const peaks: Rgb = srgb(0x566179)
const lamplight: Rgb = srgb(0xffd9a0)

// `survey` holds the distance inland, the height of the mountains and how built up a place is.
// `land` holds the land's color, and the lights of its towns as alpha.
pub type Terrain { survey: Texture, land: Texture }

// `detail` is how many pixels the land gets for each unit of the map.
pub fn Terrain.new(detail: F32) -> Terrain {
  survey = make_survey()
  land = make_sheet(detail, (edit pass) => {
    pass.fill_with_alpha(
      :replace,
      pixel => paint_land(pixel.position_2d(), survey.sample(pixel.uv)),
    )
  })

  Terrain { survey, land }
}

fn make_sheet(detail: F32, draw: fn(edit RenderPass)) -> Texture {
  size = sheet.size * detail
  (width, height) = (size.x.to_int_clamped(1, 4096), size.y.to_int_clamped(1, 4096))
  graphics.create_texture_by_drawing(width, height, transparent, (edit pass) => {
    pass.camera = sheet
    draw(edit pass)
  }, sampler: no_tiling)
}

fn make_survey() -> Texture {
  (coast, ridges) = (trace_shores(), gpu.Buffer.of(geography.ridges))
  cities = gpu.Buffer.of(Airport.all.map(geography.place_of))
  make_sheet(survey_detail, (edit pass) => {
    pass.fill_with_alpha(:replace, pixel => {
      (place, traced) = (pixel.position_2d(), coast.load(pixel.column(), pixel.row()))
      side: F32 = if modulo(traced.g, 2) > 0.5 { 1 } else { -1 }
      rgba(
        (shore_reach - traced.r) * side,
        uplift(place, ridges.items()),
        sprawl(place, cities.items()),
        1,
      )
    })
  })
}

// Red says how near the nearest shore is. Green counts the shores that lie due west, so it's odd on
// land.
fn trace_shores() -> Texture {
  shores = gpu.Buffer.of(geography.shores.flat_map(roughen))
  east = vec2(sheet.size.x, 0)
  make_sheet(survey_detail, (edit pass) => {
    pass.draw_quads(
      shores,
      :max,
      shore => Quad.stroke(shore.from, shore.to, shore_reach),
      (pixel, shore) => rgba(shore_reach - shore.distance_to(pixel.position_2d()), 0, 0, 0),
    )
    pass.draw_quads(
      shores,
      :sum,
      shore => Quad {
        center: shore.from.mix(shore.to, 0.5),
        across: east,
        down: vec2(0, abs(shore.to.y - shore.from.y) / 2 + 0.05),
      },
      (pixel, shore) => {
        // Every shore has to see the very same place, which a blended position doesn't promise.
        place = sheet.top_left + vec2(pixel.x, pixel.y) / survey_detail
        if is_due_east(place, shore) { rgba(0, 1, 0, 0) } else { transparent }
      },
    )
  })
}

fn is_due_east(place: Vec2, shore: Segment) -> Bool {
  if (shore.from.y > place.y) == (shore.to.y > place.y) { return false }
  place.x > mix(shore.from.x, shore.to.x, (place.y - shore.from.y) / (shore.to.y - shore.from.y))
}

// Breaks a straight shore into ragged pieces.
fn roughen(shore: Segment) -> List<Segment> {
  corners = [shore.from, shore.from.mix(shore.to, 0.33), shore.from.mix(shore.to, 0.67), shore.to]
  moved = corners.map(place => place + (vec2(lumps(place * 2), lumps(place * 2 + 40)) - 0.5) * 0.5)
  List.filled_by(3, i => Segment { from: moved[i], to: moved[i + 1] })
}

// Noise at four scales. Each is turned a little, which hides the grid that it's built on.
pub fn lumps(place: Vec2) -> F32 {
  noise(place) * 0.52
    + noise(place.rotate(vec2(1.7, 1.2))) * 0.27
    + noise(place.rotate(vec2(1.5, 4.1))) * 0.14
    + noise(place.rotate(vec2(-4.0, 8.1))) * 0.07
}

fn uplift(place: Vec2, ridges: [Ridge]) -> F32 {
  var height: F32 = 0.06
  for ridge in ridges {
    height += ridge.height * exp(-(ridge.spine.distance_to(place) / ridge.width).powi(2))
  }

  min(height, 1)
}

// Towns crowd round the big cities, and thin out in the west and the far north.
fn sprawl(place: Vec2, cities: [Vec2]) -> F32 {
  var density = mix(0.06, 0.3, smoothstep(-4, 3, place.x)) * smoothstep(-15, -7, place.y)
  for city in cities { density += exp(-(place - city).length() * 1.3) * 0.8 }
  min(density, 1)
}

fn paint_land(place: Vec2, survey: Rgba) -> Rgba {
  if survey.r < -0.3 { return transparent }
  height = crags(place) * survey.g
  slope = crags(place + vec2(0.04, 0.04)) * survey.g - height
  dryness =
    smoothstep(3, -7, place.x + (lumps(place * 0.3) - 0.5) * 12) * smoothstep(-17, -6, place.y)
  soil = forest.mix(desert, dryness).mix(peaks, smoothstep(0.55, 1.0, height))
  towns = smoothstep(
    0.93 - survey.b * 0.45,
    1.2,
    noise(place.rotate(vec2(9, 5))) * 0.65 + noise(place * 1.7) * 0.35,
  )
  (soil * max(1 + slope * 4.2, 0.3)).with_alpha(towns + survey.b.powi(3) * 0.1)
}

// Folding the noise gives it sharp crests.
fn crags(place: Vec2) -> F32 { 1 - abs(lumps(place * vec2(1.25, 0.8)) * 2 - 1) * 1.6 }

// How high the sun is on a day in spring, from -1 to 1. Noon on the airline's clock is Chicago's.
pub fn sun_height(place: Vec2, minute: F32) -> F32 {
  hour_angle = (minute / 4 - 180 + 88 - geography.longitude_at(place)) * degree
  latitude = geography.latitude_at(place) * degree
  sin(latitude) * 0.26 + cos(latitude) * 0.97 * cos(hour_angle)
}

// `pixel` is the width of a pixel in the map's units.
pub fn Terrain.color_at(self, place: Vec2, pixel: F32, minute: F32) -> Rgb {
  uv = (place - sheet.top_left) / sheet.size
  (inland, land) = (@survey.sample(uv).r, @land.sample(uv))
  is_dry = smoothstep(-pixel, pixel, inland)
  sea = deep_sea.mix(shallows, (1 - abs(inland) / shore_reach).powi(3) * 0.8)
    * (1 + graticule(place, pixel) * 0.45)
  surf = rgb(0.05, 0.08, 0.085) * smoothstep(pixel * 1.4, 0, abs(inland))

  // The map fades into the sea before its sheet runs out.
  on_sheet = smoothstep(0.5, 0.42, (uv - 0.5).max_abs_component())
  ground = deep_sea.mix(sea.mix(land.rgb(), is_dry) + surf, on_sheet)
  sun = sun_height(place, minute)
  ground * daylight(sun)
    + lamplight * (land.a * is_dry * on_sheet * smoothstep(0.02, -0.12, sun) * 0.7)
}

fn daylight(sun: F32) -> Rgb {
  (night, twilight, noon) = (rgb(0.17, 0.22, 0.42), rgb(0.95, 0.56, 0.72), rgb(1.1, 1.08, 1.0))
  night.mix(twilight, smoothstep(-0.14, 0.06, sun)).mix(noon, smoothstep(0.03, 0.36, sun))
}

// The lines of latitude and longitude, at every ten degrees.
fn graticule(place: Vec2, pixel: F32) -> F32 {
  lines = vec2(geography.latitude_at(place), geography.longitude_at(place)) / 10
  away = ((lines + 0.5).map(fract) - 0.5).abs() * 10
  smoothstep(pixel * 1.2, 0, min(away.x, away.y * 0.8))
}
