// The clock, and the whole day laid out from left to right: how many flights are being held up at
// each moment and by what, and a slider for when each storm breaks.
import icons { Icon }
import ../rules/blame { Blame }
import ../rules/losses
import ../rules/weather { causes }
import ../storms
import ../world { day_start }
import ./slider_hold
import ./words { clock, tint }

const period = 12

// The chart is at least this many flights high, so that a calmer day looks calmer.
const least_peak = 10

live length = world.day_end - day_start

pub view Timeline() {
  <footer>
    <Controls/>
    <div class="day" style.--hours="{@length / 60}" on.pointerdown={slider_hold.begin(event)}>
      <Chart/>
      for storm in world.sky {
        <input
          type="range"
          class="lane {tint(:storm(storm.name))}"
          aria-label="When {storm.name.title} breaks"
          aria-valuetext={clock(storm.from)}
          min={day_start}
          max={world.day_end - storms.lifetime}
          step="5"
          value={storm.from}
          on.input={world.time_storm(storm.name, value)}
        />
      }
      <div class="hours">
        for mark in 0..@length / 240 { <span>{clock(day_start + mark * 240)}</span> }
      </div>
    </div>
  </footer>
}

view Controls() {
  <div class="controls">
    <p class="clock" role="timer">{clock(world.minute)}</p>
    <p class="muted zone">"Chicago time"</p>
    <div class="row">
      <button
        class="icon small"
        aria-label={if world.is_playing { "Pause" } else { "Play" }}
        on.click={world.toggle_playing()}
      >
        <Icon name={if world.is_playing { icons.pause } else { icons.play }}/>
      </button>
      <button
        class="icon small"
        aria-label="Hurry"
        data-tip="Run three times as fast"
        aria-pressed={world.is_hurrying}
        on.click={world.toggle_hurrying()}
      >
        <Icon name={icons.fast_forward}/>
      </button>
      <button
        class="icon small"
        aria-label="Next day"
        data-tip="Skip to the next day"
        on.click={world.start_next_day()}
      >
        <Icon name={icons.sunrise}/>
      </button>
    </div>
  </div>
}

view Chart() {
  live bars = losses.by_period(world.day.log, day_start, period, @length / period)
  live peak = max(@bars.map(bar => bar.total()).max() else 0, least_peak * period)
  live layers = List.filled_by(causes.size, layer => outline(@bars, layer, @peak))

  <div class="chart">
    <svg
      viewBox="0 0 {@bars.size} 100"
      preserveAspectRatio="none"
      role="img"
      aria-label="Flights held up through the day, by cause"
    >
      for layer, cause in causes key layer {
        <polygon class={tint(cause)} points={@layers[layer]}/>
      }
    </svg>
    <div
      class="future"
      style.left="{min((world.now - day_start) * 100.0 / F64(@length), 100.0)}%"
    ></div>
    <span class="caption">"Flights held up"</span>
    <input
      type="range"
      aria-label="Time of day"
      aria-valuetext={clock(world.minute)}
      min={day_start}
      max={world.day_end - 1}
      value={world.minute}
      on.input={world.set_clock(value)}
    />
  </div>
}

// A layer is as high as its own cause and all the later ones, which are then drawn over it.
fn outline(bars: [Blame], layer: Size, peak: Int) -> Text {
  var points = "0,100"
  for at, bar in bars {
    height = causes[layer..].sum(cause => bar.on(cause))
    points.add(" {at}.5,{100 - height * 100 / peak}")
  }

  "{points} {bars.size},100"
}

expect outline([Blame { ada: 10, bruno: 20, baggage: 5 }, Blame { ada: 9 }], 1, 50)
  == "0,100 0.5,50 1.5,100 2,100"
