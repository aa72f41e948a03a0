// The ground: a patchwork of fields, the river, and the hills all round. It's kept dusky, so that
// the straw is the brightest thing in the picture.
import shading { Rgb, Vec2, direction, floor, mix, noise, sin, smoothstep, srgb, vec2 }
import ../valley/calendar { Season }
import ../valley/land { river_half_width }
import ./paint { Foliage, Shot, hash, shadow_cast }
import ./snow

const hedge = srgb(0x14292a)
const moor = srgb(0x1d3138)
const reeds = srgb(0x2c4a45)
const deep_water = srgb(0x1b3e56)
const ice = srgb(0x7fb0cc)
const shallows = srgb(0x366a7e)

table foliage_of(season: Season) -> Foliage {
  :autumn => foliage(0x31504a, 0x4d5340, 0x443c40, 0x664232, 0x39553f)
  :winter => foliage(0x37505a, 0x4a5a64, 0x393d4c, 0x4a4c5c, 0x364a52)
  :spring => foliage(0x2d5c46, 0x436b42, 0x423f3e, 0x96707f, 0x3f7a4a)
  :summer => foliage(0x2a5640, 0x586238, 0x385a3a, 0x36683a, 0x27583e)
}

fn foliage(pasture: u32, crop: u32, soil: u32, leaves: u32, other_leaves: u32) -> Foliage {
  Foliage {
    pasture: srgb(pasture),
    crop: srgb(crop),
    soil: srgb(soil),
    leaves: srgb(leaves),
    other_leaves: srgb(other_leaves),
  }
}

pub fn foliage_at(tick: Int) -> Foliage {
  var blend = foliage_of(:autumn) * 0
  for season in Season.all { blend += foliage_of(season) * season.depth(tick) }
  blend
}

pub fn color_at(at: Vec2, cold: F32, shot: Shot) -> Rgb {
  field = field_under(at, shot)
  to_water = shot.land.river_distance(at) - river_half_width + (noise(at / 21) - 0.5) * 5
  meadow = smoothstep(30, 12, to_water + noise(at / 45) * 14)
  farmland = field_color(at, field, shot).mix(shot.foliage.pasture.mix(reeds, 0.5), meadow)

  // The fields give way to the hills one by one.
  wildness = smoothstep(0.95, 1.08, shot.land.rim(at) + (field.luck - 0.5) * 0.08)
  dry = farmland.mix(hill_color(at, shot), wildness)
  bank = snow.covered(dry, at, cold) * mix(0.55, 1, smoothstep(0, 4, to_water))

  // Ice grows out from the banks.
  frozen = smoothstep(0, 2, to_water + (cold - 0.2) * 11 + noise(at / 7) * 3 - 1)
  bank.mix(water_color(at, to_water, shot).mix(ice, frozen * 0.8), shot.cover(to_water))
}

// ## Fields

// `at` is a point's place on the plan of the fields, and `to_hedge` is how far in from the edge.
data Field { at: Vec2, to_hedge: F32, luck: F32 }

// The land is ruled into big plots, and each is divided three times, across its longer side. The
// whole plan is then bent a little, so that no hedge is quite straight.
fn field_under(place: Vec2, shot: Shot) -> Field {
  bend = vec2(noise(place / 260), noise(place / 260 + 31)) * 75
  at = (place + bend).rotate(direction(0.3 + shot.land.phase))
  plot = vec2(210, 170)
  stagger = vec2(hash(vec2(floor(at.y / plot.y), 7)) * plot.x, 0)
  var low = ((at + stagger) / plot).map(floor) * plot - stagger
  var high = low + plot, luck = hash(low.map(floor))
  for _ in 0..3 {
    cut = low.mix(high, 0.32 + luck * 0.36)
    if high.x - low.x > high.y - low.y {
      if at.x < cut.x { high.x = cut.x } else { low.x = cut.x }
    } else {
      if at.y < cut.y { high.y = cut.y } else { low.y = cut.y }
    }

    luck = hash((low + high).map(floor))
  }

  inside = (at - low).min(high - at)
  Field { at, to_hedge: min(inside.x, inside.y), luck }
}

fn field_color(at: Vec2, field: Field, shot: Shot) -> Rgb {
  other_luck = hash(vec2(field.luck * 900, 3))
  is_grazed = field.luck < 0.52
  sown = if field.luck < 0.8 { shot.foliage.crop } else { shot.foliage.soil }
  plain = if is_grazed { shot.foliage.pasture } else { sown.mix(shot.foliage.pasture, 0.2) }

  // Furrows fade out when they'd be too fine to see.
  across = if other_luck < 0.5 { field.at.x } else { field.at.y }
  furrows = sin(across * 1.25) * smoothstep(2.8, 0.8, shot.pixel) * smoothstep(2, 5, field.to_hedge)
  tufts = noise(at / 2.2) - 0.5
  texture = if is_grazed { tufts * 0.16 } else { furrows * 0.11 + tufts * 0.08 }
  color = plain * (0.72 + other_luck * 0.3 + noise(at / 70) * 0.26 + texture)

  shaded = color * mix(0.78, 1, smoothstep(0, 6, field.to_hedge))
  shaded.mix(hedge, shot.cover(field.to_hedge - noise(at / 3.5) * 1.9) * 0.75)
}

// ## Hills and water

fn height_at(at: Vec2, shot: Shot) -> F32 {
  smoothstep(0.98, 1.5, shot.land.rim(at)) * (60 + noise(at / 130) * 120 + noise(at / 45) * 26)
}

fn hill_color(at: Vec2, shot: Shot) -> Rgb {
  toward_sun = height_at(at + shadow_cast * 3, shot) - height_at(at, shot)
  moor.mix(shot.foliage.pasture, 0.2) * max(0.8 + toward_sun * 0.16 + noise(at / 4) * 0.14, 0.3)
}

fn water_color(at: Vec2, to_water: F32, shot: Shot) -> Rgb {
  flow = vec2(at.x / 16 - shot.time * 0.03, (at.y - shot.land.river_at(at.x).y) / 2.6)
  glints = smoothstep(0.68, 0.92, noise(flow)) * noise(flow * 0.4 + shot.time * 0.02)
  deep_water.mix(shallows, smoothstep(-7, 1, to_water) * 0.55 + glints * 0.9)
}
