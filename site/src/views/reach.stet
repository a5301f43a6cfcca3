// How far one cause's delays travel over the whole day.
import ../focus
import ../rules/airports { Airport }
import ../rules/weather { Cause }
import ../storms { Storm }
import ../world
import ./words { clock, tint }

data Toll { key airport: Airport, minutes: Int }

pub view Reach(cause: Cause) {
  live tolls = world.lost_at
    .map((airport, lost) => Toll { airport, minutes: lost.count(minute => minute.cause == cause) })
    .filter(toll => toll.minutes > 0)
    .sorted_by(toll => -toll.minutes)

  <hgroup>
    if cause is :storm(name) { <p class="muted">{whereabouts(world.sky[Int(name)])}</p> }
    <h2>{words.title(cause)}</h2>
  </hgroup>
  <p class="verdict {tint(cause)}">
    "{@tolls.sum(toll => toll.minutes).with_noun("late minute", "late minutes")}"
  </p>
  <p class="spread">
    "Over the whole day, that's {focus.lit.size.with_noun("flight", "flights")} "
    "in {@tolls.size.with_noun("city", "cities")}."
  </p>
  <ul class={tint(cause)}>
    for toll in @tolls {
      <li>
        <span>{toll.airport.city}</span>
        <span class="bar" style.width="{toll.minutes * 100 / @tolls[0].minutes}%"></span>
        <span class="number">{toll.minutes.with_commas()}</span>
      </li>
    }
  </ul>
}

fn whereabouts(storm: Storm) -> Text {
  cities = storm.airports().map(airport => airport.city)
  place = if cities.is_empty() { "no airport" } else { cities.join(" and ") }
  "Over {place}, {clock(storm.from)}–{clock(storm.until())}"
}
