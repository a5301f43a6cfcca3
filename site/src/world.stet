// The page's state. The day is worked out afresh whenever the storms, the remedies or the duty
// limit change, and the clock only chooses which moment of it is shown.
import shading { Vec2 }
import ./rules/airports { Airport }
import ./rules/blame { Blame }
import ./rules/dispatch
import ./rules/duty { DutyLimit, usual_limit }
import ./rules/itinerary { FlightId, Minute }
import ./rules/losses
import ./rules/timetable { Timetable }
import ./rules/weather { StormName }
import ./storms

pub const day_start = 4 * 60
const opening_minute = 760.0
const minutes_a_second = 6.0

// What the viewer can place at an airport, and how many of each there are.
pub table Backup | most: Int | singular: Str    | plural: Str {
  spare          | 6         | "spare aircraft" | "spare aircraft"
  reserve        | 6         | "reserve crew"   | "reserve crews"
}

pub const published = Timetable(1, 66)

pub var day_number = 1
pub var sky = storms.forecast(1)
var backups = List<(Backup, Airport)>()
var slack = Map<Airport, Size>()
pub var may_swap = true
pub var duty_limit: DutyLimit = usual_limit

pub var now = opening_minute
pub var prefers_stillness = Window.matches_media("(prefers-reduced-motion: reduce)")
pub var is_playing = not @prefers_stillness
pub var is_hurrying = false

pub live minute: Minute = @now.floor().to_int_clamped()
pub live conditions = storms.weather_under(@sky, @day_number, published.flights.size)
live padded = published.with_slack(@slack).staffed_for(@duty_limit)
live unpadded = published.staffed_for(@duty_limit)

pub live day = dispatch.fly_day(
  @padded,
  @conditions,
  spares: homes_of(:spare),
  reserves: homes_of(:reserve),
  may_swap: @may_swap,
)

pub live lost_at = losses.by_airport(@day.log)
pub live blame_for_day = Blame(@day.log.entries.values().flat_map(entry => entry.trip.late))
pub live timeouts = @day.log.timeouts()
live last_landing = @day.log.entries.map((_, entry) => entry.trip.landed).max() else day_start
live last_storm_end = @sky.map(storm => storm.until()).max() else day_start

// A day runs over by whole hours, while there's still a flight or a storm to see.
pub live day_end = max(day_start + 24 * 60, max(@last_landing, @last_storm_end).ceil_div(60) * 60)

pub live has_remedies = not @backups.is_empty() or @slack.any((_, minutes) => minutes > 0)
live unaided = dispatch.fly_day(@unpadded, @conditions, may_swap: @may_swap)
pub live minutes_saved = @unaided.late_minutes() - @day.late_minutes()

pub live minutes_postponed =
  @padded.flights.sum(flight => flight.departs - published.flights[flight.id].departs)

pub live crews_for_limit = @unpadded.crews.size - published.crews.size

// This can be negative, since putting a crew's first flight back may shorten its duty.
pub live crews_for_slack = @padded.crews.size - @unpadded.crews.size

pub fn departures_from(airport: Airport) -> List<FlightId> {
  published.flights.filter(flight => flight.from == airport).map(flight => flight.id)
}

pub fn pass_time(seconds: F64, may_end_day: Bool) {
  if not @is_playing { return }

  // The small hours go by quickly, since nothing flies in them.
  is_quiet = @minute < published.flights[0].departs or @minute > @last_landing
  @now += seconds * minutes_a_second * (if is_quiet or @is_hurrying { 3.0 } else { 1.0 })
  if @minute < @day_end { return }
  if may_end_day { start_next_day() } else { @now = F64(@day_end) }
}

pub fn set_clock(to: Minute) { @now = F64(to.clamp(day_start, @day_end)) }

pub fn toggle_playing() { @is_playing = not @is_playing }

pub fn toggle_hurrying() { @is_hurrying = not @is_hurrying }

// A new day brings new weather, but a storm keeps a place or hours that the viewer chose.
pub fn start_next_day() {
  @day_number += 1
  for i, fresh in storms.forecast(@day_number) {
    if not @sky[i].is_timed { @sky[i].from = fresh.from }
    if not @sky[i].is_placed { @sky[i].place = fresh.place }
  }

  @now = F64(day_start)
}

// Someone who moves a storm wants to see it rage, so it starts afresh unless it has an hour to run.
pub fn move_storm(name: StormName, place: Vec2) {
  storm = @sky[Int(name)]
  has_time_left = storm.is_raging(@minute) and storm.is_raging(@minute + 60)
  (from, is_timed) = if has_time_left { (storm.from, storm.is_timed) } else { (@minute, false) }
  @sky[Int(name)] = storms.Storm { name, place, from, is_placed: true, is_timed }
}

pub fn time_storm(name: StormName, from: Minute) {
  @sky[Int(name)].from = from
  @sky[Int(name)].is_timed = true
}

fn homes_of(kind: Backup) -> List<Airport> {
  @backups.filter(placed => placed.0 == kind).map(placed => placed.1)
}

pub fn placed_at(kind: Backup, airport: Airport) -> Size {
  @backups.count(placed => placed == (kind, airport))
}

pub fn unplaced(kind: Backup) -> Int { kind.most - homes_of(kind).size }

pub fn add_backup(kind: Backup, airport: Airport) {
  if unplaced(kind) > 0 { @backups.push((kind, airport)) }
}

pub fn remove_backup(kind: Backup, airport: Airport) {
  if @backups.find((kind, airport)) is some(at) { _ = @backups.remove(at) }
}

pub fn slack_at(airport: Airport) -> Size { @slack.get(airport) else 0 }

pub fn set_slack(places: [Airport], minutes: Size) {
  for airport in places { @slack[airport] = minutes }
}

pub fn allow_swaps(is_allowed: Bool) { @may_swap = is_allowed }

pub fn set_duty_limit(limit: DutyLimit) { @duty_limit = limit }
