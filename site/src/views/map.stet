// The map: a canvas that the GPU draws on at each frame.
import browser
import gpu
import graphics
import shading { clamp, vec2 }
import extra/zoomable/buttons
import ../focus
import ../rules/airports { Airport }
import ../scene/blooms
import ../scene/clouds { Cloud }
import ../scene/lens { most_zoom }
import ../scene/painter { Scene }
import ../scene/planes { Plane }
import ../scene/ribbons
import ../scene/stage { Stage }
import ../scene/suns { Sun }
import ../scene/terrain { Terrain }
import ../scene/traffic
import ../world
import ./labels { Labels }
import ./slider_hold
import ./touch

var screen: HTMLCanvasElement? = none
var has_gpu: Bool? = none

// A browser may take its GPU away, as after a long sleep, and then have none for a while.
task find_gpu {
  loop {
    @has_gpu = await gpu.start()
    if @has_gpu == true {
      await gpu.lost()
      @has_gpu = none
    }

    await sleep(2s)
  }
}

task draw {
  run while @has_gpu == true and @screen is some(canvas)

  graphics.resize_to_display(canvas)
  ground = Terrain(clamp(F32(canvas.width) / 36, 12, 48))
  var last_frame = await Window.next_frame(), seconds = 0.0, dimming = 0.0
  loop {
    frame = await Window.next_frame()

    // A hidden tab gets no frames, so the gap is limited.
    elapsed = min(frame - last_frame, 250.0) / 1000.0
    last_frame = frame

    // Time stands still until the pointer lifts, so that a day can't end in the middle of a drag.
    if not touch.is_dragging and not slider_hold.is_held() {
      // A new day would change a flight's story while it's being read.
      world.pass_time(elapsed, may_end_day: focus.subject is not :flight(_))
    }

    if world.is_playing or not world.prefers_stillness { seconds += elapsed }
    dimming = (dimming + elapsed * (if focus.lit.is_empty() { -4.0 } else { 4.0 })).clamp(0.0, 1.0)

    graphics.resize_to_display(canvas)
    touch.resize(vec2(F32(max(canvas.client_width, 1)), F32(max(canvas.client_height, 1))))
    stage = Stage { lens: touch.lens, now: F32(world.now), seconds: F32(seconds) }
    scene(stage, F32(dimming)).paint(canvas, ground)
  }
}

fn opacity_of(plane: Plane, dimming: F32) -> F32 {
  if focus.lit.any(link => plane.flight == link.flight) { 1 } else { 1 - 0.88 * dimming }
}

fn scene(stage: Stage, dimming: F32) -> Scene {
  Scene {
    stage,
    dimming,
    clouds: world.sky.map(
      storm => Cloud(
        storm,
        stage,
        if focus.lit_causes.has(:storm(storm.name)) { 1 } else { 1 - 0.75 * dimming },
      )
    ),
    seeds: blooms.seeds_of(world.lost_at, stage),
    trails: ribbons.trails(world.day.log, stage),
    highlights: focus.lit.map(link => ribbons.highlight(link, world.day.log, stage)),
    suns: Airport.all.map(
      airport => Sun(airport, world.conditions, world.slack_at(airport), stage)
    ),
    glyphs: traffic.planes_of(world.day.log, stage)
      .map(plane => plane.glyph(opacity_of(plane, dimming))),
  }
}

fn cursor() -> Literal {
  if touch.is_dragging { return "grabbing" }
  if focus.placing is not none { return "copy" }
  match touch.hovered {
    some(:cloud(_)) => "grab"
    some(_) => "pointer"
    none => "default"
  }
}

pub view RouteMap() {
  <div class="map">
    <canvas
      role="img"
      tabindex="0"
      style.cursor={cursor()}
      aria-label="A map of North America, with the airline's flights and the day's storms"
      on.mount={@screen = element}
      on.pointerdown={touch.press(event)}
      on.pointermove={touch.move(event)}
      on.pointerup={touch.lift(event)}
      on.pointercancel={touch.cancel(event)}
      on.keydown={touch.press_key(event)}
      on.wheel.prevent={touch.turn_wheel(event)}
    ></canvas>
    if @has_gpu == true {
      <Labels lens={touch.lens}/>
      <buttons.Buttons
        can_zoom_in={touch.lens.zoom < most_zoom}
        can_zoom_out={touch.lens.zoom > 1}
        on.zoom={touch.zoom(value)}
      />
    }
    if @has_gpu == false {
      <p class="no-gpu">"The map needs a browser that has WebGPU."</p>
    }
  </div>
}
