import ../rules/dispatch { fly_day }
import ../rules/duty { usual_limit }
import ../rules/samples { small_roster, storm_in_chicago }
import ../rules/timetable { Timetable }
import ../rules/weather { Closure, Weather }
import ./lens { Lens }

test "at every minute of a stormy day, the map has as many aircraft as the airline does" {
  timetable = Timetable(1, 40)
  sky = storms.weather_under(storms.forecast(1), 1, timetable.flights.size)
  day = fly_day(timetable.staffed_for(usual_limit), sky, spares: [:den, :den, :atl])
  for minute in 240..1700 {
    shown = planes_of(day.log, Stage { lens: Lens { size: vec2(900, 600) }, now: F32(minute) })
    expect shown.count(plane => plane.is_here) == 43
    expect shown.all(plane => plane.center.is_finite())
  }
}

test "a late aircraft waits at its gate, and then crosses from one city to the other" {
  log = fly_day(small_roster(), storm_in_chicago()).log
  view = Lens { size: vec2(900, 600) }
  (minute, city) = each((470, Airport.ord), (482, Airport.ord), (578, Airport.den))
  shown = planes_of(log, Stage { lens: view, now: F32(minute) }).filter(plane => plane.flight == 0)
  expect shown.size == 1 and shown[0].cause == :storm(:ada)
  expect (shown[0].center - view.airport(city)).length() < 20 and shown[0].heading.x < 0
}

test "an aircraft that meets a storm circles near its edge, and takes on its color" {
  sky = Weather { closures: [Closure { storm: :cleo, airport: :den, from: 450, until: 630 }] }
  (log, view) = (fly_day(small_roster(), sky).log, Lens { size: vec2(900, 600) })
  before = planes_of(log, Stage { lens: view, now: 490 }).filter(plane => plane.flight == 0)[0]
  circling = planes_of(log, Stage { lens: view, now: 520 }).filter(plane => plane.flight == 0)[0]
  expect before.cause is none and circling.cause == :storm(:cleo)
  expect 0.8 < (circling.center - view.airport(:den)).length() / view.scale() / storms.radius < 1.2
}
