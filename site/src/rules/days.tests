// Days of the page's own, with the figures that its owner gave for them.
import ./airports { Airport }
import ./ancestry
import ./blame { Blame }
import ./dispatch { Day, Rescue }
import ./duty { Timeout }
import ./itinerary { Minute }
import ./logbook { Logbook }
import ./samples { Scenario, at, number_of, numbered, under_limit, untouched, untouched_day }
import ./trips { Reason }
import ./weather { Cause, Weather, causes }

fn first_day_with(reserves: List<Airport>, spares: List<Airport> = []) -> Day {
  Scenario { ..untouched(1), reserves, spares }.fly()
}

fn late_by_cause(day: Day) -> List<Int> {
  blame = Blame(day.log.entries.values().flat_map(entry => entry.trip.late))
  causes.map(cause => Int(blame.on(cause)))
}

fn timed_out(day: Day) -> List<(Int, Airport, Minute)> {
  day.log.entries.values()
    .flat_map(
      entry => entry.trip.timeouts.map(
        out => (number_of(entry.trip.flight.id), entry.trip.flight.from, out.at())
      )
    )
    .sorted_by(row => row.0)
}

fn reserves_used(day: Day) -> List<(Int, Int)> {
  day.log.entries.values().filter_map(
    entry => entry.assigned.reserve_saved.map(saved => (number_of(entry.trip.flight.id), saved))
  )
}

fn wait_of(log: Logbook, number: Int) -> List<(Reason, Cause)> {
  log.trip(numbered(number)).late.map(minute => (minute.reason, minute.cause))
}

fn minutes(count: Size, reason: Reason, cause: Cause) -> List<(Reason, Cause)> {
  List.filled(count, (reason, cause))
}

fn lit_by(log: Logbook, number: Int) -> List<Int> {
  ancestry.of(log, [numbered(number)]).map(link => number_of(link.flight)).sorted()
}

test "the first two days' late minutes add up to these, by cause" {
  (number, total, swaps, shares) =
    each((1, 4685, 14, [2385, 914, 1117, 269]), (2, 4667, 17, [1135, 1663, 1388, 481]))

  day = untouched_day(number)
  expect day.late_minutes() == total and day.rescues.size == swaps
  expect late_by_cause(day) == shares
}

test "a lender that a storm would have grounded anyway is that storm's, and so is its next flight" {
  day = untouched_day(6)
  (log, lender) = (day.log, day.log.trip(numbered(350)).flight)
  expect day.rescues.any(rescue => rescue.lender == lender.id)
  expect wait_of(log, 350) == minutes(172, :storm_here, :storm(:cleo)) and lit_by(log, 350) == [350]
  expect wait_of(log, 429).map(minute => minute.1) == List.filled(162, Cause.storm(:cleo))
}

test "a lender that would have waited for its crew anyway leads back to that crew alone" {
  log = untouched_day(1).log
  expect wait_of(log, 412) == minutes(23, :crew(numbered(346)), :baggage)
  expect lit_by(log, 412) == [346, 412]
}

test "a lender waits for its own aircraft and crew first, and only then for the one that it got" {
  log = untouched_day(4).log
  expect wait_of(log, 407)
    == minutes(30, :aircraft(numbered(335)), :storm(:ada))
      + minutes(65, :crew(numbered(313)), :storm(:bruno))
      + minutes(5, :aircraft(numbered(313)), :storm(:bruno))
  expect lit_by(log, 407) == [103, 150, 205, 236, 273, 313, 335, 407]
}

test "three crews time out on the first day, and four on the second" {
  expect timed_out(untouched_day(1))
    == [(344, :jfk, at(16, 31)), (362, :lax, at(17, 1)), (377, :jfk, at(18, 26))]
  expect timed_out(untouched_day(2)).map(row => row.0) == [286, 348, 357, 362]
}

test "a storm times flight 344's crew out, and takes the blame for the relief" {
  log = untouched_day(1).log
  trip = log.trip(numbered(344))
  expect (trip.flight.departs, trip.left, trip.delay()) == (at(15, 45), at(18, 39), 174)
  expect trip.timeouts == [Timeout { began: at(6, 35), leave_by: at(16, 30), cause: :storm(:cleo) }]
  expect trip.timeouts[0].relief_ready() == at(18, 1) and trip.duty == at(18, 1)
  expect wait_of(log, 344)
    == minutes(25, :baggage, :baggage)
      + minutes(21, :storm_here, :storm(:cleo))
      + minutes(90, :relief(at(16, 30)), :storm(:cleo))
      + minutes(38, :storm_here, :storm(:cleo))
}

test "flight 362's crew times out before it's ready, so that flight lends nothing, and passes it on" {
  day = untouched_day(1)
  expect wait_of(day.log, 362)
    == minutes(15, :aircraft(numbered(310)), :storm(:ada))
      + minutes(16, :crew(numbered(272)), :storm(:bruno))
      + minutes(90, :relief(at(17, 0)), :storm(:bruno))
  expect lit_by(day.log, 362) == [158, 266, 272, 310, 362]
  expect not day.rescues.any(rescue => rescue.lender == numbered(362))
  expect day.log.trip(numbered(353)).delay() == 68
  expect wait_of(day.log, 416)
    == minutes(5, :aircraft(numbered(362)), :storm(:ada))
      + minutes(106, :aircraft(numbered(362)), :storm(:bruno))
}

test "a crew may leave in its last minute, and circle past its limit" {
  last = untouched_day(1).log.trip(numbered(309))
  expect last.left == at(15, 10) and last.left + last.flight.duration == last.duty + 690
  expect last.timeouts.is_empty()

  circled = untouched_day(2).log.trip(numbered(299))
  expect circled.left == circled.flight.departs and circled.delay() == 44
  expect circled.landed == circled.duty + 690 + 9 and circled.timeouts.is_empty()
}

test "a late aircraft is blamed before a relief" {
  log = untouched_day(2).log
  expect log.trip(numbered(286)).timeouts.map(out => (out.leave_by, out.relief_ready()))
    == [(at(14, 20), at(15, 51))]
  expect wait_of(log, 286)
    == minutes(74, :aircraft(numbered(244)), :storm(:bruno))
      + minutes(57, :relief(at(14, 20)), :storm(:bruno))
      + minutes(19, :circling, :storm(:cleo))
}

test "a reserve in New York goes to flight 344, and a second to flight 377" {
  one = first_day_with([:jfk])
  expect one.late_minutes() == 4445 and reserves_used(one) == [(344, 120)]
  expect one.log.trip(numbered(344)).left == at(16, 39)
  expect timed_out(one).map(row => row.0) == [362, 377]

  two = first_day_with([:jfk, :jfk])
  expect two.late_minutes() == 4309 and reserves_used(two) == [(344, 120), (377, 68)]
}

test "a reserve in Salt Lake City is no use without a spare, and with one each saves 137 minutes" {
  alone = first_day_with([:slc])
  expect alone.late_minutes() == 4685 and reserves_used(alone).is_empty()

  both = first_day_with([:slc], spares: [:slc])
  expect both.late_minutes() == 4065 and both.log.trip(numbered(211)).delay() == 0
  expect reserves_used(both) == [(211, 137)]
  expect both.rescues.has(Rescue { flight: numbered(211), lender: none, saved: 137 })
}

test "slack calls in extra crews, and keeps others from timing out" {
  (slack, extra, late, flights): (Size, Int, Int, List<Int>) =
    each((15, 17, 3113, [377]), (45, 46, 1342, []))
  scenario = untouched(1).with_slack(slack)
  expect scenario.roster.crews.size - untouched(1).roster.crews.size == extra
  expect scenario.fly().late_minutes() == late
  expect timed_out(scenario.fly()).map(row => row.0) == flights
}

test "at 12 hours no crew times out on the first day, and flight 362 lends its aircraft" {
  day = under_limit(1, 12 * 60).fly()
  expect day.late_minutes() == 4020 and day.rescues.size == 15 and timed_out(day).is_empty()
  expect late_by_cause(day) == [2313, 712, 741, 254]

  entry = day.log.entries[numbered(344)]
  expect (entry.trip.left, entry.trip.delay()) == (at(16, 39), 54)
  expect entry.crew == entry.trip.flight.crew
  expect day.rescues.any(
    rescue => rescue.flight == numbered(353) and rescue.lender == numbered(362)
  )
  expect day.log.trip(numbered(353)).delay() == 30
}

test "on the second day one crew times out at 12 hours, and none at 14" {
  day = under_limit(2, 12 * 60).fly()
  expect day.late_minutes() == 4284 and day.rescues.size == 17
  expect timed_out(day) == [(348, :dfw, at(17, 56))]
  expect day.log.trip(numbered(348)).timeouts.map(out => (out.leave_by, out.relief_ready()))
    == [(at(17, 55), at(19, 26))]

  longest = under_limit(2, 14 * 60).fly()
  expect longest.late_minutes() == 4101 and longest.rescues.size == 16
  expect timed_out(longest).is_empty()
}

test "at 11 hours seven crews time out on the first day" {
  day = under_limit(1, 11 * 60).fly()
  expect day.late_minutes() == 5453 and day.rescues.size == 16
  expect late_by_cause(day) == [3425, 702, 900, 426]
  expect day.log.timeouts().map(((flight, out)) => (number_of(flight), out.at())) == [
    (286, at(13, 51)),
    (309, at(14, 41)),
    (326, at(15, 46)),
    (344, at(16, 1)),
    (312, at(16, 21)),
    (362, at(16, 31)),
    (377, at(17, 56)),
  ]
}

test "at 11 hours a baggage jam times flight 344's crew out, and takes the blame for the relief" {
  log = under_limit(1, 11 * 60).fly().log
  trip = log.trip(numbered(344))
  expect trip.timeouts == [Timeout { began: at(6, 35), leave_by: at(16, 0), cause: :baggage }]
  expect (trip.duty, trip.left, trip.delay()) == (at(17, 31), at(18, 39), 174)
  expect wait_of(log, 344)
    == minutes(16, :baggage, :baggage)
      + minutes(90, :relief(at(16, 0)), :baggage)
      + minutes(68, :storm_here, :storm(:cleo))
}

test "a reserve in New York goes to flight 344 at 11 hours, and is never used at 12" {
  (hours, late, flights): (Int, Int, List<Int>) = each((11, 5213, [344]), (12, 4020, []))
  day = Scenario { ..under_limit(1, hours * 60), reserves: [:jfk] }.fly()
  expect day.late_minutes() == late and reserves_used(day).map(used => used.0) == flights
}

test "a longer limit doesn't let slack plan longer duties" {
  scenario = under_limit(1, 14 * 60).with_slack(15)
  expect scenario.roster.crews.size - untouched(1).roster.crews.size == 17
  expect scenario.fly().late_minutes() == 2977 and timed_out(scenario.fly()).is_empty()
}

test "under any limit and slack, no due time changes, and a clear day runs on time" {
  set_time_limit(2m)
  (limit, slack) = (9 * 60 + 30 * each(0..11), 5 * each(0..10))
  scenario = Scenario { ..under_limit(1, limit).with_slack(slack), weather: Weather {} }
  expect scenario.roster.flights.map(flight => flight.departs)
    == untouched(1).with_slack(slack).roster.flights.map(flight => flight.departs)
  expect scenario.fly().late_minutes() == 0
}

test "a month of the page's own timetable can be flown and traced, with any slack, spares and limit" {
  set_time_limit(2m)
  for number in 1..=30 {
    padded = under_limit(number, 9 * 60 + number % 11 * 30).with_slack(number % 10 * 5)
    day = Scenario { ..padded, spares: Airport.all[number % 20..][..number % 7] }.fly()
    expect day.log.entries.size == 349
    links = ancestry.of(day.log, day.log.entries.keys())
    expect links.sum(link => link.minutes.size) == day.late_minutes()
  }
}
