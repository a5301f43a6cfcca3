// The day at a glance: its late minutes by cause, and some travelers who are wondering why.
import page
import ../focus
import ../rules/blame { Blame }
import ../rules/gates
import ../rules/weather { causes }
import ../world
import ./board { AirportPicker }
import ./remedies { Remedies }
import ./slider_hold
import ./words { clock, number, route, tint }

pub view Overview() {
  var least_height = 0.0

  // If the panel is scrolled to its end and gets shorter, a slider that's being held would move.
  action hold_height() {
    restart if running

    @least_height = page.rect(".overview")?.height else 0.0
    await slider_hold.until_released()
    @least_height = 0.0
  }

  // A press reaches a slider first and then bubbles up here, so a hold has begun by then.
  <div
    class="overview"
    style.min-height="{@least_height}px"
    on.pointerdown={if slider_hold.is_held() { hold_height() }}
  >
    <p class="muted">
      "Drag a storm onto an airport. Then touch any colored aircraft to find out why it's late."
    </p>
    <Totals blame={world.blame_for_day}/>
    <ClearSkies hour={world.minute / 60 * 60}/>
    <Remedies/>
    <Timeouts/>
    <AirportPicker/>
  </div>
}

view Totals(blame: Blame) {
  <section>
    <h3>"Day {world.day_number}, from first flight to last"</h3>
    <p class="verdict">"{blame.total().with_noun("late minute", "late minutes")}"</p>
    <div class="shares">
      for i, cause in causes key i {
        <span class={tint(cause)} style.flex-grow="{blame.on(cause)}"></span>
      }
    </div>
    <div class="causes">
      for i, cause in causes key i {
        <button class="plain entry {tint(cause)}" on.click={focus.show(:cause(cause))}>
          <span>"{words.title(cause)} "</span>
          <b>{blame.on(cause).with_commas()}</b>
        </button>
      }
    </div>
  </section>
}

// The list changes only on the hour, so that there's time to read it.
view ClearSkies(hour: Int) {
  live puzzled = gates.held_in_clear(world.day.log, world.conditions, hour, hour + 60)

  <section class="puzzled">
    <h3>"Late under a clear sky, {clock(hour)}–{clock(hour + 60)}"</h3>
    if @puzzled.is_empty() { <p class="muted">"Nobody, for now."</p> }
    for trip in @puzzled[..min(@puzzled.size, 4)] key trip.flight.id {
      cause = Blame(trip.late).worst() else continue
      <button class="plain entry {tint(cause)}" on.click={focus.show(:flight(trip.flight.id))}>
        <span>"{route(trip.flight)} "</span>
        <b>"{trip.delay()} min"</b>
      </button>
    }
  </section>
}

// This comes after the remedies, or a change in its length would move the slider that's being held.
view Timeouts() {
  <section class="timeouts">
    <h3>
      if world.timeouts.is_empty() {
        "No crew times out"
      } else {
        {world.timeouts.size.with_noun("crew times out", "crews time out")}
      }
    </h3>
    for (flight, timeout) in world.timeouts key (flight, timeout.leave_by) {
      <button class="plain entry {tint(timeout.cause)}" on.click={focus.show(:flight(flight))}>
        <span>"Flight {number(flight)}, {world.day.log.trip(flight).flight.from.city} "</span>
        <b>{clock(timeout.at())}</b>
      </button>
    }
  </section>
}
