// Draws one frame, from the ground up.
import browser
import graphics
import shading { black }
import ./lens { Lens }
import ./terrain { Terrain }

pub fn paint(canvas: HTMLCanvasElement, terrain: Terrain, lens: Lens, minute: F32) {
  graphics.Frame.new(canvas).render_to_screen(black, (edit pass) => {
    pass.camera = lens.camera()
    pass.fill(pixel => terrain.color_at(lens.to_map(pixel.position_2d()), 1 / lens.scale(), minute))
  })
}
