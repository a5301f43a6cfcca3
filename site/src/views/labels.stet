// The words that lie over the map.
import math { tau }
import page
import shading { Vec2, direction, vec2 }
import ../focus
import ../rules/airports { Airport }
import ../rules/ancestry { Link }
import ../rules/dispatch { Day }
import ../rules/itinerary { FlightId, Minute }
import ../rules/weather { StormName }
import ../scene/arcs { Arc }
import ../scene/lens { Lens }
import ../storms { Storm }
import ../world { Backup }
import ./words { clock, tint }

const label_spacing: F32 = 20
const notice_half_width: F32 = 66
const storm_padding: Vec2 = vec2(8, 0)
const buttons_size: Vec2 = vec2(116, 44)

// The map's size is known only to the pixel, and a storm that's dragged to its edge may come out a
// hair beyond it.
const rounding: F32 = 1

pub view Labels(lens: Lens) {
  live storm_labels = storm_places(world.sky, lens, badges: badge_patches(lens))

  <div class="labels">
    for airport in Airport.all {
      <Label at={city_place(airport, lens)} class="city" class.hub={airport.is_hub}>
        {city_text(airport, lens)}
        <span class="backups">
          for (kind, text) in badges_at(airport) key kind {
            <span class="{kind.name}s">{text}</span>
          }
        </span>
      </Label>
    }
    for i, storm in world.sky {
      <Label
        at={@storm_labels[i]}
        class="storm {tint(:storm(storm.name))}"
        class.raging={storm.is_raging(world.minute)}
        class.faded={not focus.lit.is_empty() and not focus.lit_causes.has(:storm(storm.name))}
      >
        {storm_text(storm, lens)}
      </Label>
    }
    if focus.lit.is_empty() { <Notices lens={lens}/> }
    if focus.subject is :flight(_) {
      for step, at in step_places(focus.lit, world.day, lens) key step {
        <Label at={at} class="step">"{step + 1}"</Label>
      }
    }
  </div>
}

// The storm whose label is drawn at this point of the window. A later label covers an earlier one.
pub fn storm_labeled_at(x: F64, y: F64) -> StormName? {
  StormName.all.last_where(name => {
    box = page.rect(".labels .storm.{tint(:storm(name))}") else return false
    box.x <= x <= box.x + box.width and box.y <= y <= box.y + box.height
  })
}

fn is_roomy(lens: Lens) -> Bool { lens.scale() > 15 }

fn city_text(airport: Airport, lens: Lens) -> Text {
  if is_roomy(lens) { airport.city } else { airport.code() }
}

fn city_place(airport: Airport, lens: Lens) -> Vec2 {
  lens.airport(airport) + vec2(0, 7 + 14 * lens.mark_scale())
}

fn badges_at(airport: Airport) -> List<(Backup, Text)> {
  Backup.all.filter_map(kind => {
    count = world.placed_at(kind, airport)
    if count > 0 { (kind, "+{count.with_noun(kind.name, "{kind.name}s")}") } else { none }
  })
}

// They hang under their city's name.
fn badge_patches(lens: Lens) -> List<Patch> {
  var found = List<Patch>()
  for airport in Airport.all {
    for i, (_, text) in badges_at(airport) {
      found.push(Patch {
        center: city_place(airport, lens) + vec2(0, 14 * F32(i + 1)),
        size: size_of(text),
      })
    }
  }

  found
}

fn storm_text(storm: Storm, lens: Lens) -> Text {
  if not is_roomy(lens) { return storm.name.title }
  "{storm.name.title} {clock(storm.from)}–{clock(storm.until())}"
}

// The part of the screen that a sun or a label takes up.
data Patch { center: Vec2, size: Vec2 }

fn Patch.is_clear_of(self, others: [Patch]) -> Bool {
  others.all(other => {
    (gap, reach) = (@center - other.center, (@size + other.size) / 2)
    gap.x.abs() >= reach.x or gap.y.abs() >= reach.y
  })
}

fn Patch.raised_over(self, others: [Patch]) -> Patch {
  var raised = self
  while not raised.is_clear_of(others) { raised.center.y -= 1 }
  raised
}

fn Patch.is_on_screen(self, lens: Lens, margin: F32 = 0) -> Bool {
  (near, far) = (@center - @size / 2, lens.size - @center - @size / 2)
  near.x >= margin and near.y >= margin and far.x >= margin and far.y >= margin
}

// This errs on the large side of what labels.css gives, since the font is the viewer's.
fn size_of(text: Str) -> Vec2 { vec2(6.5 * F32(text.char_count()) + 10, 16) }

// Each storm's label keeps clear of the airports, their names and badges, the zoom buttons and the
// others.
fn storm_places(sky: [Storm], lens: Lens, badges: [Patch] = []) -> List<Vec2> {
  var taken: List<Patch> = [buttons_patch(lens)]
  taken.extend(badges)
  for airport in Airport.all {
    taken.push(Patch { center: lens.airport(airport), size: vec2(20, 20) * lens.mark_scale() })
    taken.push(Patch { center: city_place(airport, lens), size: size_of(city_text(airport, lens)) })
  }

  var labels = List<Patch>()
  for storm in sky {
    label = storm_patch(storm, taken, labels, lens)
    labels.push(label)
  }

  labels.map(label => label.center)
}

// The label goes above its storm if it can, or else at the nearest free place on the screen. If
// there's none, it may hide an airport or a name. It isn't brought onto the screen without its
// storm, and it never covers another, which couldn't then be tapped.
fn storm_patch(storm: Storm, taken: [Patch], labels: [Patch], lens: Lens) -> Patch {
  (middle, reach) = (lens.to_screen(storm.place), storms.radius * lens.scale() + 10)
  size = size_of(storm_text(storm, lens)) + storm_padding
  above = Patch { center: middle - vec2(0, reach), size }
  is_in_sight = Patch { center: middle, size: Vec2.zero() }.is_on_screen(lens, margin: -rounding)
  if not is_in_sight { return above.raised_over(labels) }
  for others in [taken + labels, labels + [buttons_patch(lens)]] {
    for farther in 0..100 by 4 {
      for turn in 0..36 {
        way = direction(tau * (F32(turn) / 36 - 0.25))
        patch = Patch { center: middle + way * (reach + F32(farther)), size }
        if patch.is_on_screen(lens, margin: rounding) and patch.is_clear_of(others) { return patch }
      }
    }
  }

  above
}

fn buttons_patch(lens: Lens) -> Patch {
  Patch { center: lens.size - buttons_size / 2, size: buttons_size }
}

type News = rescue | reserve | timeout

// Something that happened to a flight at its gate.
data Notice { flight: FlightId, at: Minute, news: News, text: Text }

view Notices(lens: Lens) {
  live all = notices(world.day)
  shown = recent(@all, world.minute)
  places = notice_places(shown, world.day, world.minute, lens)

  for i, notice in shown key (notice.flight, notice.at, notice.news) {
    <Label at={places[i]} class="notice {notice.news.name}">{notice.text}</Label>
  }
}

// A swap, a spare or a reserve is announced as its flight leaves, and a time-out as it happens.
fn notices(day: Day) -> List<Notice> {
  var found = List<Notice>()
  for rescue in day.rescues {
    means = if rescue.lender is none { "Spare" } else { "Swap" }
    at = day.log.trip(rescue.flight).left
    found.push(Notice {
      flight: rescue.flight,
      at,
      news: :rescue,
      text: "{means} saves {rescue.saved} min",
    })
  }

  for flight, entry in day.log.entries {
    saved = entry.assigned.reserve_saved else continue
    found.push(Notice {
      flight,
      at: entry.trip.left,
      news: :reserve,
      text: "Reserve saves {saved} min",
    })
  }

  for (flight, timeout) in day.log.timeouts() {
    found.push(Notice { flight, at: timeout.at(), news: :timeout, text: "Crew times out" })
  }

  found
}

// Each is shown for half an hour. The newest is first.
fn recent(all: [Notice], now: Minute) -> List<Notice> {
  all.filter(notice => 0 <= now - notice.at < 30).sorted_by(notice => -notice.at)
}

// A notice floats up from its airport, and isn't cut off at the side while that's in sight.
fn notice_places(shown: [Notice], day: Day, now: Minute, lens: Lens) -> List<Vec2> {
  stacked(shown.map(notice => {
    from = lens.airport(day.log.trip(notice.flight).flight.from)
    inset = max(min(from.x, lens.size.x - notice_half_width), notice_half_width)
    vec2(
      if 0 <= from.x <= lens.size.x { inset } else { from.x },
      from.y - F32(20 + now - notice.at),
    )
  }))
}

fn step_places(story: [Link], day: Day, lens: Lens) -> List<Vec2> {
  stacked(story.map(link => beside(Arc(day.log.trip(link.flight).flight, lens))))
}

// Raises each label until it's clear of those before it.
fn stacked(wanted: [Vec2]) -> List<Vec2> {
  var placed = List<Vec2>()
  for place in wanted {
    var at = place
    while placed.any(other => (other - at).length() < label_spacing) { at.y -= 1 }
    placed.push(at)
  }

  placed
}

fn beside(arc: Arc) -> Vec2 { arc.point(0.5) - arc.heading(0.5).perpendicular() * 18 }

view Label(at: Vec2, children: view(), ...span) {
  <span style.left="{F64(at.x)}px" style.top="{F64(at.y)}px" ...>children()</span>
}
