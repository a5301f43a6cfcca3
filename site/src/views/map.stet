// The map: a canvas that the GPU draws on at each frame.
import browser
import gpu
import graphics
import shading { clamp, vec2 }
import ../rules/airports { Airport }
import ../scene/blooms
import ../scene/clouds { Cloud }
import ../scene/lens { Lens }
import ../scene/painter { Scene }
import ../scene/ribbons
import ../scene/stage { Stage }
import ../scene/suns { Sun }
import ../scene/terrain { Terrain }
import ../scene/traffic
import ../world
import ./labels { Labels }

var screen: HTMLCanvasElement? = none
var lens = Lens { size: vec2(900, 600) }
var has_gpu: Bool? = none

// A browser may take its GPU away, as after a long sleep, and then have none for a while.
task find_gpu {
  loop {
    @has_gpu = await gpu.start()
    if @has_gpu == true {
      await gpu.lost()
      @has_gpu = none
    }

    await sleep(2s)
  }
}

task draw {
  run while @has_gpu == true and @screen is some(canvas)

  graphics.resize_to_display(canvas)
  ground = Terrain(clamp(F32(canvas.width) / 36, 12, 48))
  var last_frame = await Window.next_frame(), seconds = 0.0
  loop {
    frame = await Window.next_frame()

    // A hidden tab gets no frames, so the gap is limited.
    elapsed = min(frame - last_frame, 250.0) / 1000.0
    last_frame = frame
    if world.is_playing { seconds += elapsed }
    world.pass_time(elapsed)

    graphics.resize_to_display(canvas)
    @lens.size = vec2(F32(max(canvas.client_width, 1)), F32(max(canvas.client_height, 1)))
    scene(Stage { lens: @lens, now: F32(world.now), seconds: F32(seconds) }).paint(canvas, ground)
  }
}

fn scene(stage: Stage) -> Scene {
  Scene {
    stage,
    clouds: world.sky.map(storm => Cloud(storm, stage)),
    seeds: blooms.seeds_of(world.lost_at, stage),
    trails: ribbons.trails(world.day.log, stage),
    suns: Airport.all.map(airport => Sun(airport, world.weather, stage)),
    glyphs: traffic.planes_of(world.day.log, stage).map(plane => plane.glyph(1)),
  }
}

pub view RouteMap() {
  <div class="map">
    <canvas
      role="img"
      aria-label="A map of North America, with the airline's flights and the day's storms"
      on.mount={@screen = element}
    ></canvas>
    if @has_gpu == true { <Labels lens={@lens}/> }
    if @has_gpu == false {
      <p class="no-gpu">"The map needs a browser that has WebGPU."</p>
    }
  </div>
}
