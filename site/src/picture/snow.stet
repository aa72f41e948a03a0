// Cold weather: snow that lies on the ground, and the flakes and mist above it.
import gpu
import graphics { Frame, RenderPass, Texture }
import shading {
  Quad, Rgb, Vec2, direction, fract, gray, noise, sin, smoothstep, srgb, vec2, white,
}
import ../valley/weather { Spell, Weather }
import ./paint { Shot, hash }

pub const drifts = srgb(0xa6bedb)
const rime = srgb(0x6f8fae)
const mist = srgb(0xdce8f8)

// When there are many spells, they share the flakes.
const most_flakes_per_spell = 220
const most_flakes = 20_000

// A small picture of how cold it is all over the view, which the other shaders read by `cold_at`.
pub fn render_cold(edit frame: Frame, weather: Weather, shot: Shot) -> Texture {
  frame.render_to_texture(256, 160, gray(weather.background).opaque(), (edit pass) => {
    pass.camera = shot.view
    pass.draw_quads(
      gpu.Buffer.of(weather.spells),
      :add,
      spell => Quad.square(spell.at, spell.radius),
      (pixel, spell) => white.with_alpha(spell.cold_at(pixel.position_2d())),
    )
  })
}

pub fn cold_at(cold: Texture, at: Vec2, shot: Shot) -> F32 {
  min(cold.sample((at - shot.view.top_left) / shot.view.size).r, 1)
}

// A little cold only frosts a thing, and more covers it in patches that run together. Whatever
// stands out, by being dark, still shows through.
pub fn covered(color: Rgb, at: Vec2, cold: F32) -> Rgb {
  slant = at.rotate(direction(0.5))
  patches = noise(slant / vec2(40, 20)) * 0.52
    + noise(at.rotate(direction(0.9)) / vec2(11, 6)) * 0.38
    + noise(slant / 2.3) * 0.1
  depth = smoothstep(0, 0.4, cold * 1.35 - patches * 1.3 + 0.06)
  relief = smoothstep(0, 0.1, color.g) * 0.6 + 0.3 + patches * 0.15
  color.mix(rime * relief, cold * 0.5).mix(drifts * relief, depth * 0.82)
}

pub fn draw_mist(edit pass: RenderPass, cold: Texture, shot: Shot) {
  pass.fill_with_alpha(:alpha, pixel => {
    at = pixel.position_2d() - vec2(1.3, 0.3) * shot.time
    billows = noise(at / vec2(150, 80)) * 0.65 + noise(at / vec2(48, 26)) * 0.35
    mist.with_alpha(
      smoothstep(0.3, 1, pixel.sample(cold, pixel.uv).r) * smoothstep(0.4, 0.9, billows) * 0.2
    )
  })
}

data Flake { spell: Spell, number: F32 }

pub fn draw_flakes(edit pass: RenderPass, weather: Weather, shot: Shot) {
  spells = gpu.Buffer.of(weather.spells)
  flakes_per_spell = (most_flakes / max(weather.spells.size, 1)).clamp(1, most_flakes_per_spell)
  flakes = gpu.Buffer.filled_by(weather.spells.size * flakes_per_spell, k => {
    Flake { spell: spells.items()[k / flakes_per_spell], number: F32(k % flakes_per_spell) }
  })

  pass.draw_quads(
    flakes,
    :alpha,
    flake => flake.quad(shot),
    (pixel, _) => {
      white.with_alpha(smoothstep(0.5, 0.2, (pixel.uv - 0.5).length()) * 0.9)
    },
  )
}

// A flake swells, blows a little way and melts, and then starts again from the same place.
fn Flake.quad(self, shot: Shot) -> Quad {
  (x, y) = (hash(vec2(@number, 1)), hash(vec2(@number, 77)))
  life = fract(shot.time / 30 + x * 13 + @spell.at.y * 0.01)
  start = @spell.at + (vec2(x, y) * 2 - 1) * @spell.radius
  at = start + vec2(18 + sin(life * 6 + y * 40) * 5, 34) * (life - 0.5)
  size = smoothstep(0, 0.4, @spell.cold_at(start)) * sin(life * 3.14) * (1.1 + fract(y * 31) * 1.3)
  Quad.square(at, size)
}
