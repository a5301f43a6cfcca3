// Whether a slider is being held, in the panel or on the timeline. The clock stands still while one
// is, and the overview keeps its height.

// A slider calls this when it's pressed.
pub action begin(press: PointerEvent) {
  skip if running

  if press.button == 0 { await until_released() }
}

pub fn is_held() -> Bool { begin.running }

// The pointer may lift anywhere, or the window may lose it.
pub fn until_released() {
  await Window.wait_for(["pointerup", "pointercancel", "blur"])
}
