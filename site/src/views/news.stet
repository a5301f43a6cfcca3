// What the map announces as the day goes by.
import ../rules/dispatch { Day }
import ../rules/itinerary { FlightId, Minute }

pub type News = rescue | reserve | timeout

// Something that happened to a flight at its gate.
pub data Notice { flight: FlightId, at: Minute, news: News, text: Text }

// A swap, a spare or a reserve is announced as its flight leaves, and a time-out as it happens.
pub fn notices(day: Day) -> List<Notice> {
  var found = List<Notice>()
  for rescue in day.rescues {
    means = if rescue.lender is none { "Spare" } else { "Swap" }
    at = day.log.trip(rescue.flight).left
    found.push(Notice {
      flight: rescue.flight,
      at,
      news: :rescue,
      text: "{means} saves {rescue.saved} min",
    })
  }

  for flight, entry in day.log.entries {
    saved = entry.assigned.reserve_saved else continue
    found.push(Notice {
      flight,
      at: entry.trip.left,
      news: :reserve,
      text: "Reserve saves {saved} min",
    })
  }

  for (flight, timeout) in day.log.timeouts() {
    found.push(Notice { flight, at: timeout.at(), news: :timeout, text: "Crew times out" })
  }

  found
}

// Each is shown for half an hour. The newest is first.
pub fn recent(all: [Notice], now: Minute) -> List<Notice> {
  all.filter(notice => 0 <= now - notice.at < 30).sorted_by(notice => -notice.at)
}
