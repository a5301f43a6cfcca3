// A slider for the panel, which a finger can scroll over. A browser sets a slider as soon as it's
// touched, so this holds the value back until the touch has proved to be a tap or a sideways drag.
import browser
import shading { Vec2, vec2 }
import ./slider_hold

// How far a tap may wander, in pixels. By then the browser has chosen whether to scroll.
const tap_reach: F32 = 15

// What's on a slider. The last four are a finger or a pen.
type Contact =
  | released
  | mouse
  | undecided(start: Vec2, wanted: Int?)  // If it lifts now it's a tap, which sets `wanted`.
  | braking(start: Vec2)  // It stopped the panel as that coasted, so it may drag but can't tap.
  | dragging
  | scrolling

// A slider that's released can still be moved by the keys.
fn Contact.sets_at_once(self) -> Bool { self is :released | :mouse | :dragging }

// This runs while the panel is moving. Not every browser says when a scroll has ended.
action note_scroll() {
  restart if running

  await sleep(100ms)
}

// Only a finger sets the panel coasting, so this waits for one. That also lets the tests that have
// none run in the simulated browser, which can't scroll.
task watch_scrolls {
  await Window.wait_for(["touchstart"])
  document.on_scroll(_ => note_scroll(), capture: true)
  document.on_scrollend(_ => note_scroll.stop(), capture: true)
}

fn point_in_window(event: PointerEvent) -> Vec2 { vec2(F32(event.client_x), F32(event.client_y)) }

pub view Slider(label: Str, shown: Str, setting: Int, on.set: Int, ...input) {
  var contact = Contact.released

  fn press(event: PointerEvent) {
    slider_hold.begin(event)
    @contact = if not event.touch and not event.pen {
      :mouse
    } else if note_scroll.running {
      :braking(point_in_window(event))
    } else {
      :undecided(point_in_window(event), none)
    }
  }

  fn move(event: PointerEvent) {
    if @contact is :undecided(start, _) | :braking(start) {
      way = point_in_window(event) - start
      if way.length() <= tap_reach { return }

      // The browser rounds in its own way, so anything near a diagonal may be a scroll.
      @contact = if way.x.abs() > way.y.abs() + 2 { :dragging } else { :scrolling }
    }
  }

  fn slide(to: Int) {
    if @contact.sets_at_once() {
      on.set(to)
    } else if @contact is :undecided(start, _) {
      @contact = :undecided(start, to)
    }
  }

  fn lift() {
    if @contact is :undecided(_, some(wanted)) { on.set(wanted) }
    @contact = :released
  }

  // An element that hears both a press and its moves captures the pointer, which is the thumb's
  // job.
  <label on.pointermove={move(event)}>
    <span class="row">{label}<b class="end">{shown}</b></span>
    // Once the browser is scrolling, it sends no more pointer events, even for another finger, but
    // it may still move the slider until the touch ends.
    <input
      type="range"
      aria-label={label}
      value={setting}
      on.pointerdown={press(event)}
      on.input={slide(value)}
      on.pointerup={lift()}
      on.pointercancel={@contact = :scrolling}
      on.touchstart={if @contact.sets_at_once() { @contact = :scrolling }}
      on.touchend={@contact = :released}
      on.touchcancel={@contact = :released}
      on.keydown={@contact = :released}
      ...
    />
  </label>
}
