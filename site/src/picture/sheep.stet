// A few sheep graze behind each barn, and crowd up to it when it's cold. They're only scenery, and
// the time alone says where each one is.
import gpu
import graphics { RenderPass, Texture }
import shading { Quad, Rgba, Vec2, direction, mix, noise, smoothstep, srgb, transparent, vec2 }
import ../valley/district { District }
import ../valley/land { to_line }
import ./paint { Shot, coat, ink }
import ./snow

const wool = srgb(0xc9c6b4)
const bales_per_sheep = 6
const length: F32 = 5.4

// A sheep stays between `shelter`, against its barn's wall, and `grazing`.
pub data Sheep { shelter: Vec2, grazing: Vec2, luck: F32 }

// Sheep keep to the side of the barn that's away from the lane, and out of the river.
pub fn flocks(district: District) -> List<Sheep> {
  var all = List<Sheep>()
  for number, farm in district.farms {
    away = (farm.at - district.lanes.place_of(farm.gate)).normalize_or_zero()
    count = farm.capacity / bales_per_sheep
    for k in 0..count {
      luck = shading.random(number * 8 + k)
      outward = away.rotate(direction((F32(k) - F32(count - 1) / 2) * 0.4))
      shelter = farm.at + outward * (farm.radius() + 3.2)
      grazing = shelter + outward * (5 + luck * 20)
      is_free = district.land.has_ground_for(grazing, 10)
        and district.lanes.junction_near(grazing, 13) is none
      if is_free { all.push(Sheep { shelter, grazing, luck }) }
    }
  }

  all
}

pub fn draw(edit pass: RenderPass, flocks: gpu.Buffer<Sheep>, cold: Texture, shot: Shot) {
  pass.draw_quads(
    flocks,
    :premultiplied,
    sheep => sheep.quad(snow.cold_at(cold, sheep.shelter, shot), shot),
    (pixel, _) => color_at((pixel.uv - 0.5) * length, shot),
  )
}

fn Sheep.quad(self, cold: F32, shot: Shot) -> Quad {
  whim = vec2(shot.time / 170 + @luck * 7, @luck * 300)
  wander = vec2(noise(whim), noise(whim + 50)) * 14 - 7
  huddle = smoothstep(0.15, 0.75, cold)
  inward = @shelter - @grazing
  angle = inward.y.atan2(inward.x) + mix(noise(whim * 1.5 + 9) * 12 - 6, 0, huddle)
  ahead = direction(angle) * length / 2
  Quad {
    center: (@grazing + wander).mix(@shelter, huddle),
    across: ahead,
    down: ahead.perpendicular(),
  }
}

// The sheep faces along x.
fn color_at(at: Vec2, shot: Shot) -> Rgba {
  to_body = to_line(at, vec2(-0.8, 0), vec2(0.3, 0)) - 1.2
  var layers = transparent
  coat(edit layers, ink, smoothstep(0.7, 0, to_body) * 0.6)
  coat(edit layers, wool * (0.85 - to_body * 0.2), shot.cover(to_body))
  coat(edit layers, ink, shot.cover(to_line(at, vec2(1.4, 0), vec2(1.9, 0)) - 0.55))

  // From far off they're faint, so that they don't crowd the barns.
  layers * (0.4 + 0.6 * smoothstep(1.3, 0.6, shot.pixel))
}
