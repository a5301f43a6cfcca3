import ./rules/ancestry

test "a month of the page's own timetable can be flown and traced, with any slack, spares and limit" {
  set_time_limit(2m)
  for number in 1..=30 {
    limit = 9 * 60 + number % 11 * 30
    padding = Map.of(Airport.all, airport => (airport, Size(number % 10 * 5)))
    timetable = published.with_slack(padding, limit: limit)
    outlook = storms.weather_under(storms.forecast(number), number, published.flights.size)
    flown = dispatch.fly_day(
      timetable,
      outlook,
      spares: Airport.all[number % 20..][..number % 7],
      limit: limit,
    )
    expect flown.log.entries.size == 349
    links = ancestry.of(flown.log, flown.log.entries.keys())
    expect links.sum(link => link.minutes.size) == flown.late_minutes()
  }
}
