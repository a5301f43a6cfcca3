// The page's state. The day is worked out afresh from the storms whenever they change, and the
// clock only chooses which moment of it is shown.
import shading { Vec2 }
import ./rules/blame { Blame }
import ./rules/dispatch
import ./rules/itinerary { Minute }
import ./rules/losses
import ./rules/timetable { Timetable }
import ./rules/weather { StormName }
import ./storms

pub const day_start = 4 * 60
pub const latest_storm = day_start + 24 * 60 - storms.lifetime
const opening_minute = 760.0
const minutes_a_second = 6.0

pub const published = Timetable(1, 66)

pub var day_number = 1
pub var sky = storms.forecast(1)

pub var now = opening_minute
pub var prefers_stillness = Window.matches_media("(prefers-reduced-motion: reduce)")
pub var is_playing = not @prefers_stillness

pub live minute: Minute = @now.floor().to_int_clamped()
pub live conditions = storms.weather_under(@sky, @day_number, published.flights.size)
pub live day = dispatch.fly_day(published, @conditions)
pub live lost_at = losses.by_airport(@day.log)
pub live blame_for_day = Blame(@day.log.entries.values().flat_map(entry => entry.trip.late))
live last_landing = @day.log.entries.map((_, entry) => entry.trip.landed).max() else day_start
pub live day_end = max(day_start + 24 * 60, @last_landing)

pub fn pass_time(seconds: F64, may_end_day: Bool) {
  if not @is_playing { return }

  // The small hours go by quickly, since nothing flies in them.
  is_quiet = @minute < published.flights[0].departs or @minute > @last_landing
  @now += seconds * minutes_a_second * (if is_quiet { 4.0 } else { 1.0 })
  if @minute < @day_end { return }
  if may_end_day { start_next_day() } else { @now = F64(@day_end) }
}

fn start_next_day() {
  @day_number += 1
  for i, fresh in storms.forecast(@day_number) {
    @sky[i].from = fresh.from
    if not @sky[i].is_placed { @sky[i].place = fresh.place }
  }

  @now = F64(day_start)
}

// Someone who moves a storm wants to see it rage, so it starts afresh unless it has an hour to run.
pub fn move_storm(name: StormName, place: Vec2) {
  storm = @sky[Int(name)]
  has_time_left = storm.is_raging(@minute) and storm.is_raging(@minute + 60)
  from = if has_time_left { storm.from } else { min(@minute, latest_storm) }
  @sky[Int(name)] = storms.Storm { name, place, from, is_placed: true }
}
