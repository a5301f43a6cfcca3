// The words that lie over the map.
import shading { Vec2, vec2 }
import ../focus
import ../rules/airports { Airport }
import ../rules/ancestry { Link }
import ../rules/dispatch { Day, Rescue }
import ../rules/itinerary { Minute }
import ../scene/arcs { Arc }
import ../scene/lens { Lens }
import ../storms
import ../world
import ./words { clock, tint }

const label_spacing: F32 = 20

pub view Labels(lens: Lens) {
  is_roomy = lens.scale() > 15

  <div class="labels">
    for airport in Airport.all {
      <Label
        at={lens.airport(airport) + vec2(0, 7 + 14 * lens.mark_scale())}
        class="city"
        class.hub={airport.is_hub}
      >
        if is_roomy { {airport.city} } else { {airport.code()} }
        spares = world.spares.count(home => home == airport)
        if spares > 0 {
          <span class="spares">"+{spares.with_noun("spare", "spares")}"</span>
        }
      </Label>
    }
    for storm in world.sky {
      <Label
        at={lens.to_screen(storm.place - vec2(0, storms.radius)) - vec2(0, 10)}
        class="storm {tint(:storm(storm.name))}"
        class.raging={storm.is_raging(world.minute)}
        class.faded={not focus.lit.is_empty() and not focus.lit_causes.has(:storm(storm.name))}
      >
        {storm.name.title}
        if is_roomy { " {clock(storm.from)}–{clock(storm.until())}" }
      </Label>
    }
    if focus.lit.is_empty() { <Rescues lens={lens}/> }
    if focus.subject is :flight(_) {
      for step, at in step_places(focus.lit, world.day, lens) key step {
        <Label at={at} class="step">"{step + 1}"</Label>
      }
    }
  </div>
}

view Rescues(lens: Lens) {
  shown = recent_rescues(world.day, world.minute)
  places = notice_places(shown, world.day, world.minute, lens)

  for i, rescue in shown key rescue.flight {
    <Label at={places[i]} class="rescue">
      if rescue.lender is none { "Spare" } else { "Swap" }
      " saves {rescue.saved} min"
    </Label>
  }
}

// Each swap or spare is announced for half an hour after its flight leaves. The newest is first.
fn recent_rescues(day: Day, now: Minute) -> List<Rescue> {
  day.rescues
    .filter(rescue => 0 <= now - day.log.trip(rescue.flight).left < 30)
    .sorted_by(rescue => -day.log.trip(rescue.flight).left)
}

// A notice floats up from its airport.
fn notice_places(shown: [Rescue], day: Day, now: Minute, lens: Lens) -> List<Vec2> {
  trips = shown.map(rescue => day.log.trip(rescue.flight))
  stacked(trips.map(trip => lens.airport(trip.flight.from) - vec2(0, F32(20 + now - trip.left))))
}

fn step_places(story: [Link], day: Day, lens: Lens) -> List<Vec2> {
  stacked(story.map(link => beside(Arc(day.log.trip(link.flight).flight, lens))))
}

// Raises each label until it's clear of those before it.
fn stacked(wanted: [Vec2]) -> List<Vec2> {
  var placed = List<Vec2>()
  for place in wanted {
    var at = place
    while placed.any(other => (other - at).length() < label_spacing) { at.y -= 1 }
    placed.push(at)
  }

  placed
}

fn beside(arc: Arc) -> Vec2 { arc.point(0.5) - arc.heading(0.5).perpendicular() * 18 }

view Label(at: Vec2, children: view(), ...span) {
  <span style.left="{F64(at.x)}px" style.top="{F64(at.y)}px" ...>children()</span>
}
