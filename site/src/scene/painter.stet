// Draws one frame, from the ground up.
import browser
import gpu { Buffer }
import graphics
import shading { black }
import ./blooms { Seed }
import ./clouds { Cloud }
import ./planes { Glyph }
import ./ribbons { Ribbon }
import ./stage { Stage }
import ./suns { Sun }
import ./terrain { Terrain }

pub data Scene {
  stage: Stage,
  clouds: List<Cloud>,
  seeds: List<Seed>,
  trails: List<Ribbon>,
  suns: List<Sun>,
  glyphs: List<Glyph>,
}

pub fn Scene.paint(self, canvas: HTMLCanvasElement, terrain: Terrain) {
  (lens, now) = (@stage.lens, @stage.now)
  graphics.Frame.new(canvas).render_to_screen(black, (edit pass) => {
    pass.camera = lens.camera()
    pass.fill(pixel => terrain.color_at(lens.to_map(pixel.position_2d()), 1 / lens.scale(), now))
    pass.draw_quads(
      Buffer.of(@clouds),
      :premultiplied,
      cloud => cloud.quad(),
      (pixel, cloud) => cloud.color_at(pixel.position_2d()),
    )
    ribbons.draw(edit pass, @trails)
    pass.draw_quads(
      Buffer.of(@seeds),
      :premultiplied,
      seed => seed.quad(),
      (pixel, seed) => seed.color_at(pixel.position_2d()),
    )
    pass.draw_quads(
      Buffer.of(@glyphs),
      :premultiplied,
      glyph => glyph.quad,
      (pixel, glyph) => glyph.color_at(pixel.uv),
    )
    pass.draw_quads(
      Buffer.of(@suns),
      :alpha,
      sun => sun.quad(),
      (pixel, sun) => sun.color_at(pixel.position_2d()),
    )
  })
}
