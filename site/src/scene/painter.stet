// Draws one frame, from the ground up.
import browser
import gpu { Buffer }
import graphics { RenderPass }
import shading { black }
import ./blooms { Seed }
import ./clouds { Cloud }
import ./planes { Glyph }
import ./ribbons { Ribbon }
import ./stage { Stage }
import ./suns { Sun }
import ./terrain { Terrain }

// `dimming` runs from 0 to 1, and darkens the backdrop so that the highlights stand out.
pub data Scene {
  stage: Stage,
  clouds: List<Cloud>,
  trails: List<Ribbon>,
  seeds: List<Seed>,
  dimming: F32,
  highlights: List<Ribbon>,
  glyphs: List<Glyph>,
  suns: List<Sun>,
}

pub fn Scene.paint(self, canvas: HTMLCanvasElement, terrain: Terrain) {
  graphics.Frame.new(canvas).render_to_screen(black, (edit pass) => {
    pass.camera = @stage.lens.camera()
    @paint_backdrop(edit pass, terrain)
    @paint_delays(edit pass)
    @paint_airline(edit pass)
  })
}

fn Scene.paint_backdrop(self, edit pass: RenderPass, terrain: Terrain) {
  (lens, now, light) = (@stage.lens, @stage.now, 1 - 0.6 * @dimming)
  pass.fill(
    pixel => terrain.color_at(lens.to_map(pixel.position_2d()), 1 / lens.scale(), now) * light
  )
  pass.draw_quads(
    Buffer.of(@clouds),
    :premultiplied,
    cloud => cloud.quad(),
    (pixel, cloud) => cloud.color_at(pixel.position_2d()) * cloud.opacity,
  )
}

fn Scene.paint_delays(self, edit pass: RenderPass) {
  opacity = 1 - 0.9 * @dimming
  ribbons.draw(edit pass, @trails.map(trail => trail.faded(opacity)), @stage.seconds)
  pass.draw_quads(
    Buffer.of(@seeds),
    :premultiplied,
    seed => seed.quad(),
    (pixel, seed) => seed.color_at(pixel.position_2d()) * opacity,
  )
  ribbons.draw(edit pass, @highlights, @stage.seconds)
}

fn Scene.paint_airline(self, edit pass: RenderPass) {
  pass.draw_quads(
    Buffer.of(@glyphs),
    :premultiplied,
    glyph => glyph.quad,
    (pixel, glyph) => glyph.color_at(pixel.uv),
  )
  pass.draw_quads(
    Buffer.of(@suns),
    :alpha,
    sun => sun.quad(),
    (pixel, sun) => sun.color_at(pixel.position_2d()),
  )
}
