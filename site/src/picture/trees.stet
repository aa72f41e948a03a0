// Woods on the hills, and copses and willows in the valley. They're only scenery.
import gpu
import graphics { RenderPass, Texture }
import random
import shading { Quad, Rgba, Vec2, noise, saturate, sin, smoothstep, srgb, transparent, vec2 }
import ../valley/district { District, yard_radius }
import ../valley/land { Land, river_half_width }
import ./paint { Shot, coat, ink, shadow_cast }
import ./snow

const pine = srgb(0x1f4542)

pub data Tree { at: Vec2, radius: F32, luck: F32 }

// The same trees grow each time, apart from those that have been felled for a lane or a stack.
pub fn plant(district: District) -> List<Tree> {
  var rng = random.new(1), trees = List<Tree>()
  for _ in 0..26_000 {
    ((x, y), (size, luck)) = (rng.float32_pair(), rng.float32_pair())
    tree = Tree { at: (vec2(x, y) * 1.7 - 0.35) * land.size, radius: 5 + size * 5.5, luck }
    if rng.chance(F64(woodedness(tree.at, district.land))) and tree.is_clear_of(district) {
      trees.push(tree)
    }
  }

  // A tree's shadow falls to the south, so those in the south have to be drawn over it first.
  trees.sorted_by(tree => -tree.at.y.to_int_clamped())
}

fn woodedness(at: Vec2, land: Land) -> F32 {
  patch = noise(at / 105 + land.phase * 9)
  forest = smoothstep(0.97, 1.05, land.rim(at)) * smoothstep(1.65, 1.1, land.rim(at) - patch * 0.2)
  copse = smoothstep(0.72, 0.82, patch)
  willows = smoothstep(36, 22, land.river_distance(at)) * 0.3
  saturate(forest * smoothstep(0.15, 0.5, patch) + copse + willows + 0.02)
}

fn Tree.is_clear_of(self, district: District) -> Bool {
  if district.land.river_distance(@at) < river_half_width + @radius * 0.6 { return false }
  if district.land.rim(@at) > 1.4 { return true }

  district.stacks.all(stack => (stack - @at).length() > yard_radius + @radius)
    and district.lanes.junction_near(@at, @radius + 7) is none
    and district.farms.all(farm => (farm.at - @at).length() > farm.radius() + @radius + 8)
}

pub fn draw(edit pass: RenderPass, trees: gpu.Buffer<Tree>, cold: Texture, shot: Shot) {
  pass.draw_quads(
    trees,
    :premultiplied,
    tree => Quad.square(tree.at + shadow_cast * tree.radius * 0.4, tree.radius * 1.5 + shot.pixel),
    (pixel, tree) => tree.color_at(pixel.position_2d(), snow.cold_at(cold, tree.at, shot), shot),
  )
}

fn Tree.color_at(self, at: Vec2, cold: F32, shot: Shot) -> Rgba {
  offset = (at - @at) / @radius
  lobes = sin(offset.y.atan2(offset.x + 1e-6) * 7 + @luck * 40) * 0.06
  clumps = noise(offset * 2.6 + @luck * 50)
  light = 0.62 - offset.dot(shadow_cast) * 0.42 + clumps * 0.35

  // Pines take over as the ground rises.
  is_pine = shot.land.rim(@at) > 0.98 + @luck * @luck * 0.22
  broadleaf = shot.foliage.other_leaves.mix(shot.foliage.leaves, smoothstep(0.3, 0.8, @luck))
  leaves = if is_pine { pine * (0.7 + @luck * 0.7) } else { broadleaf }

  snowy =
    leaves.mix(snow.drifts, smoothstep(0, 0.3, cold * 0.75 + light - 1.25) * min(cold * 3, 0.9))

  var layers = transparent
  coat(edit layers, ink, smoothstep(1.1, 0.6, (offset - shadow_cast * 0.6).length()) * 0.5)
  coat(edit layers, snowy * light, shot.cover((offset.length() - 0.92 - lobes) * @radius))
  layers
}
