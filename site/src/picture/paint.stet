// What all the shaders share: the moment that's being drawn, and ways to lay down color.
import shading { Camera2d, Rgb, Rgba, Vec2, fract, saturate, srgb, vec2, vec3 }
import ../valley/land { Land }

pub const gold = srgb(0xffc53d)
pub const pale_gold = srgb(0xffeaa6)
pub const ember = srgb(0xff5a3c)
pub const mint = srgb(0x6ff0d0)
pub const ink = srgb(0x0b1417)

// The sun is low in the northwest, so a thing one pace high throws its shadow this far.
pub const shadow_cast = vec2(0.55, 0.7)

// One frame's view of the valley. `pixel` is the width of one of the picture's pixels, in paces.
// `time` is the valley's, in ticks.
pub data Shot { land: Land, view: Camera2d, pixel: F32, time: F32, foliage: Foliage }

// The colors that change with the seasons.
pub data Foliage { pasture: Rgb, crop: Rgb, soil: Rgb, leaves: Rgb, other_leaves: Rgb }
pub Foliage is vector

// How much of a pixel a shape covers, given the distance to its edge, which is negative inside.
pub fn Shot.cover(self, distance: F32) -> F32 { saturate(0.5 - distance / @pixel) }

// Lays a coat of color over those so far, which are premultiplied by their alpha.
pub fn coat(edit layers: Rgba, color: Rgb, alpha: F32) {
  layers = layers * (1 - alpha) + color.opaque() * alpha
}

// A number from 0 to 1 that looks random, and depends only on the point.
pub fn hash(point: Vec2) -> F32 {
  start = (vec3(point.x, point.y, point.x) * 0.1031).map(fract)
  mixed = start + start.dot(vec3(start.y, start.z, start.x) + 33.33)
  fract((mixed.x + mixed.y) * mixed.z)
}

// ## Distances to shapes

// The box is centered on the origin, and reaches `half_size` each way.
pub fn to_box(at: Vec2, half_size: Vec2, rounding: F32) -> F32 {
  outside = at.abs() - half_size + rounding
  outside.max(Vec2.zero()).length() + min(max(outside.x, outside.y), 0) - rounding
}

// A point's offset from some origin, measured along this heading and across it.
pub fn turned(offset: Vec2, heading: Vec2) -> Vec2 {
  vec2(offset.dot(heading), offset.dot(heading.perpendicular()))
}
