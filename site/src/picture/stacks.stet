// A stack is a block of bales in a round yard. It's built up in rows from the south.
import gpu
import graphics { RenderPass }
import shading { Quad, Rgba, Vec2, floor, noise, saturate, smoothstep, srgb, transparent, vec2 }
import ../rules/ledger { stack_capacity }
import ../valley/district { yard_radius }
import ../valley/valley { Valley }
import ./paint { Shot, coat, gold, hash, ink, pale_gold, shadow_cast, to_box }

const yard = srgb(0x4a443c)
const pallet = srgb(0x2b2522)

const columns_and_rows = vec2(4, 6)
const block = vec2(7.6, 4.9)

data Pile { at: Vec2, fullness: F32 }

pub fn draw(edit pass: RenderPass, valley: Valley, shot: Shot) {
  var piles = List<Pile>()
  for stack, at in valley.district.stacks {
    piles.push(Pile { at, fullness: F32(valley.trade.ledger.stacks[stack]) / stack_capacity })
  }

  pass.draw_quads(
    gpu.Buffer.of(piles),
    :premultiplied,
    pile => Quad.square(pile.at, yard_radius),
    (pixel, pile) => pile.color_at(pixel.position_2d() - pile.at, shot),
  )
}

fn Pile.color_at(self, offset: Vec2, shot: Shot) -> Rgba {
  half_size = block * columns_and_rows / 2
  var layers = transparent
  coat(
    edit layers,
    yard * (0.8 + noise(offset / 2) * 0.4),
    shot.cover(offset.length() - yard_radius + 3),
  )
  coat(edit layers, ink, smoothstep(3, -2, to_box(offset - shadow_cast * 3, half_size, 2)) * 0.6)
  coat(edit layers, pallet, shot.cover(to_box(offset, half_size + 0.8, 1.5)))

  cell = ((offset + half_size) / block).map(floor)
  within = offset + half_size - (cell + 0.5) * block
  blocks = columns_and_rows.x * columns_and_rows.y
  order = (columns_and_rows.y - 1 - cell.y) * columns_and_rows.x + cell.x
  presence = saturate(@fullness * blocks - order) * shot.cover(to_box(offset, half_size, 0))

  twine = smoothstep(0.45, 0.15, (within.x.abs() - 1.7).abs()) * smoothstep(0.9, 0.4, shot.pixel)
  light = 0.9 - within.y * 0.07 - twine * 0.35 + (noise(offset * vec2(0.6, 3)) - 0.5) * 0.2
  straw = gold.mix(pale_gold, 0.15 + hash(cell + @at) * 0.5) * light
  coat(edit layers, straw, shot.cover(to_box(within, block / 2 - 0.4, 1)) * presence)
  layers
}
