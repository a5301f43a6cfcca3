import ../rules/duty { usual_limit }
import ../rules/samples { Scenario }
import ../rules/weather { causes }

test "every line of every story names its own first cause, and no other" (seed: u32) {
  set_time_limit(2m)
  for _, entry in Scenario(seed, usual_limit).fly().log.entries {
    for (reason, cause, _) in tally(entry.trip.late) {
      line = describe(reason, cause, entry.trip)
      expect causes.filter(named => line.contains(words.cause(named))) == [cause]
    }
  }
}

test "a second time-out is told as the relief's" {
  expect recount(Timeout { began: 721, leave_by: 1311, cause: :baggage }, is_relief: true)
    == "That relief's duty began at 12:01, so it had to leave by 21:51. "
      + "The crew timed out, and a relief was ready at 23:22."
}

test goes_back {
  28, 28 => "It goes back"
  1, 1   => "It goes back"
  26, 28 => "26 of the 28 late minutes go back"
  1, 2   => "1 of the 2 late minutes goes back"
}
