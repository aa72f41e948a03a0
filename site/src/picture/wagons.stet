// Blue wagons with gray horses, and the bales that are thrown from them.
import gpu
import graphics { RenderPass }
import math { pi }
import shading { Quad, Rgba, Vec2, floor, saturate, sin, smoothstep, srgb, transparent, vec2 }
import ../motion { Pose, Toss, toss_ticks }
import ../rules/ledger { wagon_capacity }
import ../valley/land { to_line }
import ../world { World }
import ./paint { Shot, coat, gold, ink, pale_gold, shadow_cast, to_box, turned }

const paintwork = srgb(0x2f8cf5)
const boards = srgb(0x1d3550)
const wheel = srgb(0x8c3424)
const dapple = srgb(0xf2ede2)
const mane = srgb(0x5a5048)

// The cart's bed is this far behind the hitch, and holds two rows of four blocks.
const bed_center = vec2(-7.5, 0)
const block = vec2(3.1, 3.4)
const columns_and_rows = vec2(4, 2)

// Wagons are drawn larger than life, to stand out among the barns.
const enlargement: F32 = 1.2

data Rig { pose: Pose, load: F32 }

pub fn draw(edit pass: RenderPass, world: World, shot: Shot) {
  cargoes = world.valley.trade.ledger.wagons
  rigs = List.filled_by(world.poses.size, k => Rig {
    pose: world.poses[k],
    load: F32(cargoes[k]) / wagon_capacity,
  })

  pass.draw_quads(
    gpu.Buffer.of(rigs),
    :premultiplied,
    rig => Quad.square(rig.pose.at, 24 * enlargement),
    (pixel, rig) => rig.color_at((pixel.position_2d() - rig.pose.at) / enlargement, shot),
  )
  pass.draw_quads(
    gpu.Buffer.of(world.tosses),
    :premultiplied,
    toss => flying_quad(toss, shot),
    (pixel, _) => flying_bale(pixel.uv),
  )
}

fn Rig.color_at(self, offset: Vec2, shot: Shot) -> Rgba {
  shadow = offset - shadow_cast * 1.2
  to_shadow = min(
    to_box(turned(shadow, @pose.cart) - bed_center, vec2(7.5, 4.7), 2),
    to_line(shadow, @pose.horse * 3, @pose.horse * 11) - 2,
  )

  var layers = transparent
  coat(edit layers, ink, smoothstep(5, 0.5, to_shadow) * 0.93)
  paint_horse(edit layers, turned(offset, @pose.horse), @pose.paces, shot)
  paint_cart(edit layers, turned(offset, @pose.cart) - bed_center, @load, shot)
  layers
}

// The horse faces along x, and nods from side to side as it walks.
fn paint_horse(edit layers: Rgba, at: Vec2, paces: F32, shot: Shot) {
  nod = sin(paces * 0.35) * 0.45
  shafts = to_line(vec2(at.x, at.y.abs()), vec2(-1, 2.4), vec2(7.5, 2.5)) - 0.35
  body = to_line(at, vec2(3.4, -nod * 0.4), vec2(7.4, 0)) - 2.15
  head = to_line(at, vec2(8, 0), vec2(12.6, nod)) - 1.15
  coat(edit layers, wheel, shot.cover(shafts))
  coat(edit layers, dapple * (1 - at.y * at.y * 0.06), shot.cover(min(body, head)))
  coat(edit layers, mane, shot.cover(to_line(at, vec2(7.4, 0), vec2(10.8, nod * 0.6)) - 0.42))
}

// The load is taken from the back first.
fn paint_cart(edit layers: Rgba, at: Vec2, load: F32, shot: Shot) {
  half_size = block * columns_and_rows / 2
  coat(edit layers, wheel, shot.cover(to_box(at.abs() - vec2(4, 5.4), vec2(2.3, 0.7), 0.5)))
  coat(edit layers, paintwork, shot.cover(to_box(at, half_size + 1.6, 1.3)))
  coat(edit layers, boards, shot.cover(to_box(at, half_size, 0.4)))

  cell = ((at + half_size) / block).map(floor)
  within = at + half_size - (cell + 0.5) * block
  order = (columns_and_rows.x - 1 - cell.x) * columns_and_rows.y + cell.y
  presence = saturate(load * columns_and_rows.x * columns_and_rows.y - order)
  to_bale = max(to_box(within, block / 2 - 0.15, 0.7), to_box(at, half_size, 0))
  coat(edit layers, gold.mix(pale_gold, 0.3 - within.y * 0.15), shot.cover(to_bale) * presence)
}

// A bale tumbles in an arc, and looks largest at the top of it. Outside its flight it has no size.
fn flying_quad(toss: Toss, shot: Shot) -> Quad {
  progress = saturate((shot.time - toss.thrown) / toss_ticks)
  height = max(sin(progress * pi), 0)
  at = toss.from.mix(toss.to, progress) - vec2(0, height * 13)
  Quad.rectangle(
    at,
    vec2(4.6, 3.2) * saturate(height * 5) * (0.7 + height * 0.4),
    toss.thrown * 9 + progress * 3,
  )
}

fn flying_bale(uv: Vec2) -> Rgba {
  inside = -to_box(uv - 0.5, vec2(0.5, 0.5), 0.2)
  (gold * 0.45).mix(pale_gold, smoothstep(0.08, 0.2, inside)).opaque() * smoothstep(0, 0.08, inside)
}
