// The map: a canvas that the GPU draws on at each frame.
import browser
import gpu
import graphics
import shading { clamp, vec2 }
import ../scene/lens { Lens }
import ../scene/painter
import ../scene/terrain { Terrain }

var screen: HTMLCanvasElement? = none
var has_gpu: Bool? = none

// A browser may take its GPU away, as after a long sleep, and then have none for a while.
task find_gpu {
  loop {
    @has_gpu = await gpu.start()
    if @has_gpu == true {
      await gpu.lost()
      @has_gpu = none
    }

    await sleep(2s)
  }
}

task draw {
  run while @has_gpu == true and @screen is some(canvas)

  graphics.resize_to_display(canvas)
  ground = Terrain(clamp(F32(canvas.width) / 36, 12, 48))
  loop {
    _ = await Window.next_frame()
    graphics.resize_to_display(canvas)
    size = vec2(F32(canvas.client_width), F32(canvas.client_height))
    painter.paint(canvas, ground, Lens { size }, 1130)
  }
}

pub view RouteMap() {
  <div class="map">
    <canvas
      role="img"
      aria-label="A map of North America, with the airline's flights and the day's storms"
      on.mount={@screen = element}
    ></canvas>
    if @has_gpu == false {
      <p class="no-gpu">"The map needs a browser that has WebGPU."</p>
    }
  </div>
}
