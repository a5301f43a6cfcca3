// A slider for the panel, which a finger can scroll over. A browser sets a slider as soon as it's
// touched, so this holds the value back until the touch has proved to be a tap or a sideways drag.
import browser
import shading { Vec2, vec2 }
import ./slider_hold

// How far a tap may wander, in pixels. By then the browser has chosen whether to scroll.
const tap_reach: F32 = 15

// An undecided touch has where it began, and the value that it would set if it's a tap.
type Touch = undecided(start: Vec2, wanted: Int?) | scrolling

// This runs while the panel is moving. Not every browser says when a scroll has ended.
action note_scroll() {
  restart if running

  await sleep(100ms)
}

// Only a finger sets the panel coasting, so this waits for one. That also lets the tests that have
// none run in the simulated browser, which can't scroll.
task watch_scrolls {
  await Window.wait_for(["touchstart"])
  document.on_scroll(_ => note_scroll(), capture: true)
  document.on_scrollend(_ => note_scroll.stop(), capture: true)
}

fn point_of(event: PointerEvent) -> Vec2 { vec2(F32(event.client_x), F32(event.client_y)) }

pub view Slider(label: Str, shown: Str, setting: Int, on.set: Int, ...input) {
  // It's none for a mouse, a key or a sideways drag, which set the slider at once.
  var touch: Touch? = none

  // A finger that stops the panel as it coasts isn't tapping.
  var may_tap = true

  fn press(event: PointerEvent) {
    slider_hold.begin(event)
    @touch = if event.touch or event.pen { :undecided(point_of(event), none) } else { none }
    @may_tap = not note_scroll.running
  }

  fn move(event: PointerEvent) {
    some(:undecided(start, _)) = @touch else return
    way = point_of(event) - start
    if way.length() <= tap_reach { return }

    // The browser rounds in its own way, so anything near a diagonal may be a scroll.
    @touch = if way.x.abs() > way.y.abs() + 2 { none } else { :scrolling }
  }

  fn slide(to: Int) {
    match @touch {
      none => on.set(to)
      some(:undecided(start, _)) => @touch = :undecided(start, to)
      some(:scrolling) => {}
    }
  }

  fn lift() {
    if @touch is some(:undecided(_, some(wanted))) and @may_tap { on.set(wanted) }
    @touch = none
  }

  // An element that hears both a press and its moves captures the pointer, which is the thumb's
  // job.
  <label on.pointermove={move(event)}>
    <span class="row">{label}<b class="end">{shown}</b></span>
    // Once the browser is scrolling, it sends no more pointer events, even for another finger, but
    // it may still move the slider until the touch ends.
    <input
      type="range"
      aria-label={label}
      value={setting}
      on.pointerdown={press(event)}
      on.input={slide(value)}
      on.pointerup={lift()}
      on.pointercancel={@touch = :scrolling}
      on.touchstart={if @touch is none { @touch = :scrolling }}
      on.touchend={@touch = none}
      on.touchcancel={@touch = none}
      on.keydown={@touch = none}
      ...
    />
  </label>
}
