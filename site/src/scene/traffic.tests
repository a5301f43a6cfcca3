import ../rules/dispatch { fly_day }
import ../rules/timetable { Timetable }
import ./lens { Lens }

test "at every minute of a stormy day, the map has as many aircraft as the airline does" {
  timetable = Timetable(1, 40)
  sky = storms.weather_under(storms.forecast(1), 1, timetable.flights.size)
  day = fly_day(timetable, sky, spares: [:den, :den, :atl])
  for minute in 240..1700 {
    shown = planes_of(day.log, Stage { lens: Lens { size: vec2(900, 600) }, now: F32(minute) })
    expect shown.count(plane => plane.is_here) == 43
    expect shown.all(plane => plane.center.is_finite())
  }
}
