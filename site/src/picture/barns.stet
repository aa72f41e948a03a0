// Each barn is a circle that fills with gold from the bottom. Its rim says how it's doing, and a
// little roof that it has a loft.
import gpu
import graphics { RenderPass }
import shading {
  Quad, Rgb, Rgba, Vec2, abs, fract, noise, sin, smoothstep, srgb, transparent, vec2,
}
import ../valley/valley { Status }
import ../world { World }
import ./paint { Shot, coat, ember, gold, ink, mint, pale_gold, shadow_cast }

const hollow = srgb(0x1c1c1e)
const amber = srgb(0xe8951e)
const brass = srgb(0xb08a3c)
const whitewash = srgb(0xffffff)

// `alarm` is how strongly the barn pulses for attention, and `roof` is 1 if it has a loft, or 0.
data Circle { at: Vec2, radius: F32, level: F32, rim: Rgb, alarm: F32, roof: F32 }

table signal(status: Status) -> (Rgb, F32) {
  :stocked       => (brass, 0)
  :top_up_coming => (mint, 0)
  :urgent        => (ember, 0.4)
  :empty         => (ember, 1)
}

pub fn draw(edit pass: RenderPass, world: World, shot: Shot) {
  var circles = List<Circle>()
  for barn, status in world.valley.statuses() {
    farm = world.valley.district.farms[barn]
    (rim, alarm) = signal(status)
    circles.push(Circle {
      at: farm.at,
      radius: farm.radius(),
      level: world.level(barn),
      rim,
      alarm,
      roof: if world.valley.trade.ledger.barns[barn].has_loft { 1 } else { 0 },
    })
  }

  pass.draw_quads(
    gpu.Buffer.of(circles),
    :premultiplied,
    circle => Quad.square(circle.at, circle.radius + 7 + circle.alarm * 16),
    (pixel, circle) => circle.color_at(pixel.position_2d() - circle.at, shot),
  )
}

fn Circle.color_at(self, offset: Vec2, shot: Shot) -> Rgba {
  outside = offset.length() - @radius
  var layers = transparent
  coat(
    edit layers,
    ink,
    smoothstep(@radius + 2.5, @radius - 1, (offset - shadow_cast * 2.2).length()) * 0.6,
  )

  pulse = fract(shot.time / 16 + @at.x / 700)
  ripple = smoothstep(1.6, 0, abs(outside - pulse * (5 + @alarm * 15))) * (1 - pulse)
  coat(edit layers, ember, (ripple + smoothstep(8, 0, outside) * 0.3) * @alarm)

  coat(edit layers, ink, shot.cover(outside - 0.9) * 0.85)
  coat(edit layers, @rim, shot.cover(outside))
  coat(
    edit layers,
    hollow.mix(ember, smoothstep(0.5, 1, @alarm) * 0.35),
    shot.cover(outside + 1.15),
  )

  // The straw is a little heaped, and its surface is lighter than its depths.
  inner = @radius - 1.9
  heap = sin(offset.x * 0.6 + @at.y) * 0.3 * smoothstep(0, 0.1, @level)
  depth = offset.y - (1 - 2 * @level) * inner + heap
  coat(edit layers, @straw(offset, depth, shot), shot.cover(max(outside + 1.9, -depth)))

  gable = to_gable(offset + vec2(0, @radius))
  coat(edit layers, ink, shot.cover(gable - 1) * @roof)
  coat(edit layers, whitewash, shot.cover(gable) * @roof)
  layers
}

// The distance to a triangle that points up, and sits astride the top of the circle.
fn to_gable(from_top: Vec2) -> F32 {
  max(from_top.y - 2, (abs(from_top.x) - from_top.y - 3.5) * 0.707)
}

fn Circle.straw(self, offset: Vec2, depth: F32, shot: Shot) -> Rgb {
  stalks = noise(vec2(offset.x * 0.55 + offset.y * 0.3, offset.y * 2.4 + sin(offset.x) * 0.7) + @at)
  body = gold.mix(amber, smoothstep(-0.4, 1.1, offset.y / @radius))
  grain = (stalks - 0.5) * smoothstep(0.9, 0.3, shot.pixel) * 0.55
  body.mix(pale_gold, smoothstep(2, 0, depth) * 0.7) * (1 + grain)
}
