// A key to the map.
import icons { Icon }
import widgets/dialog
import widgets/shortcuts
import ../rules/dispatch { least_reserve_saving }
import ../rules/duty { relief_minutes }
import ../rules/flights { rest_minutes, turn_minutes }
import ../scene/blooms { minutes_a_seed }
import ../world { published }
import ./keys
import ./words

pub view Guide(on.close) {
  limit = words.length(world.duty_limit, hour_unit: "hours", minute_unit: "minutes")

  <dialog.Dialog aria-label="How to read the map" on.close={on.close()}>
    <div class="stack">
      // The focus starts here, or a short window would open it scrolled down to its button.
      <h2 tabindex="-1" autofocus>"How to read the map"</h2>
      <p>
        "Elsewhere Air flies {published.flights.size} flights a day, with {published.lines.size} "
        "aircraft and {published.crews.size} crews. Between flights an aircraft needs "
        "{turn_minutes} minutes, and a crew {rest_minutes}. They part ways at the hubs, so one late "
        "arrival can hold up two departures."
      </p>
      <p>
        "A crew may leave only if it would land within {limit} of when its first flight was due out. "
        "If its flight is held too long for that, it times out, and a "
        "relief crew is ready {relief_minutes} minutes later. That wait has the color of the crew's "
        "last minute. A reserve crew that you place is ready all day, and is used once, if it saves "
        "{least_reserve_saving} minutes or more. Either one flies the rest of the old crew's flights. "
        "You can change the limit with its slider, and extra crews cover any duty planned past it."
      </p>
      <ul>
        <li class="ada">
          <Icon name={icons.plane} fill="currentColor"/>
          "A late aircraft has the color of its delay's main cause. The dot at its nose is its crew."
        </li>
        <li class="ada">
          <Icon name={icons.plane}/>
          "An outline is an aircraft or a crew that should be here, and isn't."
        </li>
        <li class="bruno">
          <Icon name={icons.spline}/>
          "A wider trail is a longer delay, with a stripe for each cause."
        </li>
        <li class="bruno">
          <Icon name={icons.ellipsis}/>"A dashed line is a delay that a crew carried on."
        </li>
        <li class="cleo">
          <Icon name={icons.grip}/>
          "Each seed round an airport is {minutes_a_seed} minutes lost there."
        </li>
        <li class="cleo">
          <Icon name={icons.circle_dashed}/>
          "A dashed ring is a storm outside its hours. Drag it, and it breaks now instead."
        </li>
      </ul>
      <shortcuts.Sheet commands={keys.commands} class="wide-only"/>
      <p class="muted wide-only">
        "Tab to the map, and the arrow keys pan it. With Shift, they move the storm in the panel."
      </p>
      <button class="primary" on.click={on.close()}>"Close"</button>
    </div>
  </dialog.Dialog>
}
