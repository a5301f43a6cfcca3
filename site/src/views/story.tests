import ../rules/samples { Scenario }
import ../rules/weather { causes }

test "every line of every story names its own first cause, and no other" (seed: u32) {
  set_time_limit(2m)
  for _, entry in Scenario(seed).fly().log.entries {
    for (reason, cause, _) in tally(entry.trip.late) {
      line = describe(reason, cause, entry.trip)
      expect causes.filter(named => line.contains(words.cause(named))) == [cause]
    }
  }
}
