// Lanes, which turn into plank bridges where they cross the river.
import gpu
import graphics { RenderPass }
import shading { Quad, Rgba, Vec2, noise, sin, smoothstep, srgb }
import ../valley/land { river_half_width, to_line }
import ../valley/lanes { Stretch }
import ./paint { Shot, ink }

const half_width: F32 = 2.7
const dirt = srgb(0x6c6a62)
const planks = srgb(0x94785a)

// All the verges go down before any of the surfaces, so that lanes merge where they meet.
pub fn draw(edit pass: RenderPass, stretches: gpu.Buffer<Stretch>, shot: Shot) {
  pass.draw_quads(
    stretches,
    :alpha,
    stretch => Quad.stroke(stretch.from, stretch.to, 8),
    (pixel, stretch) => verge(pixel.position_2d(), stretch, shot),
  )
  pass.draw_quads(
    stretches,
    :alpha,
    stretch => Quad.stroke(stretch.from, stretch.to, 8),
    (pixel, stretch) => surface(pixel.position_2d(), stretch, shot),
  )
}

fn bridging(at: Vec2, shot: Shot) -> F32 {
  shot.cover(shot.land.river_distance(at) - river_half_width - 5)
}

fn verge(at: Vec2, stretch: Stretch, shot: Shot) -> Rgba {
  bridge = bridging(at, shot)
  edge = to_line(at, stretch.from, stretch.to) - half_width - 1.1 - bridge * 1.8
  (shot.foliage.pasture * 0.4).mix(ink, bridge).with_alpha(shot.cover(edge))
}

fn surface(at: Vec2, stretch: Stretch, shot: Shot) -> Rgba {
  bridge = bridging(at, shot)
  edge = to_line(at, stretch.from, stretch.to) - half_width - bridge * 1.6
  along = at.dot((stretch.to - stretch.from).normalize_or_zero())
  gaps = smoothstep(0.5, 1, sin(along * 2.6)) * smoothstep(1.5, 0.5, shot.pixel)
  color = (dirt * (0.8 + noise(at / 2) * 0.3)).mix(planks * (1 - gaps * 0.5), bridge)
  color.with_alpha(shot.cover(edge))
}
