// One airport: what can be changed there, and its departures.
import fields
import text_search { fold }
import extra/data_table
import widgets/combobox
import ../focus
import ../rules/airports { Airport }
import ../rules/blame { Blame }
import ../rules/itinerary { FlightId }
import ../rules/weather { StormName }
import ../scene/geography { place_of }
import ../world
import ./remedies { LocalRemedies }
import ./words { clock, number, tint }

data Row { flight: FlightId, due: Int, city: Text, late: Int }
Row is fields.Fields

pub view Board(airport: Airport) {
  lost = world.lost_at.get(airport)?.size else 0

  <hgroup>
    <p class="muted">"{airport.code()}, {lost.with_noun("minute", "minutes")} lost here today"</p>
    <h2>{airport.city}</h2>
  </hgroup>
  <div class="row">
    <span class="grow">"Bring a storm"</span>
    for name in StormName.all {
      <button
        class="small tinted {tint(:storm(name))}"
        on.click={world.move_storm(name, place_of(airport))}
      >
        {name.title}
      </button>
    }
  </div>
  <LocalRemedies airport={airport}/>
  <Departures airport={airport}/>
}

view Departures(airport: Airport) {
  live rows = world.departures_from(airport).map(row_for)
  live columns = [
    data_table.column("due", "Due", width: 58),
    data_table.column("flight", "Flight", width: 64),
    data_table.column("city", "To", width: 106),
    data_table.column("late", "Late", width: 68, numeric: true),
  ]
  live table =
    data_table.table(@rows, row => "{row.flight}", @columns, default_sort: "due", is_paged: false)

  <data_table.Table table={@table} label="Departures" cards={false} class="departures">
    view cell(row, field) {
      match field {
        "due" => "{clock(row.due)}"
        "flight" => "{number(row.flight)}"
        "city" => <button class="plain row-link" on.click={focus.show(:flight(row.flight))}>
          {row.city}
        </button>
        else => <Lateness flight={row.flight}/>
      }
    }
  </data_table.Table>
}

fn row_for(flight: FlightId) -> Row {
  trip = world.day.log.trip(flight)
  Row { flight, due: trip.flight.departs, city: trip.flight.to.city, late: trip.delay() }
}

view Lateness(flight: FlightId) {
  blame = Blame(world.day.log.trip(flight).late)

  if blame.worst() is some(cause) {
    <b class="tinted {tint(cause)}">"{blame.total()} min"</b>
  } else {
    <span class="muted">"On time"</span>
  }
}

// The way to an airport for someone who can't touch the map. The list is short enough to scroll, so
// a phone isn't asked for its keyboard.
pub view AirportPicker() {
  var typed = ""
  live matches = Airport.all.filter(airport => fold(airport.city).starts_with(fold(@typed.trim())))

  <combobox.Combobox
    aria-label="Look at an airport"
    placeholder="Look at an airport…"
    inputmode="none"
    mode={:auto_highlight}
    popup_label="Airports"
    text={@typed}
    options={@matches}
    on.input={@typed = value}
    on.pick={focus.show(:airport(value))}
  >
    view row(airport) { {airport.city} }
  </combobox.Combobox>
}
