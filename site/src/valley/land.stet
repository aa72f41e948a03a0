// The lie of the land. Distances are in paces, and the shaders use these same formulas.
import shading { Vec2, abs, cos, saturate, sin, sqrt, vec2 }

pub const size = vec2(1600, 1000)
pub const river_half_width: F32 = 11

// Each valley has its own `phase`, which bends its river and its hills differently.
pub data Land { phase: F32 }

// This is 0 in the middle of the valley and 1 at the foot of the hills, and goes on rising.
pub fn Land.rim(self, at: Vec2) -> F32 {
  offset = (at - size / 2) / (size / 2)
  ragged = sin(at.x / 90 + @phase) * sin(at.y / 70 - @phase) * 0.035
  sqrt(sqrt(offset.x.powi(4) + offset.y.powi(4)) * 0.7 + offset.length_squared() * 0.3) + ragged
}

// The river runs from west to east.
pub fn Land.river_at(self, x: F32) -> Vec2 {
  vec2(x, size.y / 2 + sin(x / 250 + @phase) * 120 + sin(x / 85 + @phase * 3) * 45)
}

// Roughly how far it is to the middle of the river.
pub fn Land.river_distance(self, at: Vec2) -> F32 {
  slope = cos(at.x / 250 + @phase) * 120 / 250 + cos(at.x / 85 + @phase * 3) * 45 / 85
  abs(at.y - @river_at(at.x).y) / sqrt(1 + slope * slope)
}

// Whether something of this radius would stand on the valley's floor, and clear of the water.
pub fn Land.has_ground_for(self, at: Vec2, radius: F32) -> Bool {
  @rim(at) < 1 and @river_distance(at) > river_half_width + radius
}

// How far a place is from the straight line between two others.
pub fn to_line(at: Vec2, from: Vec2, to: Vec2) -> F32 {
  along = saturate((at - from).dot(to - from) / max((to - from).length_squared(), 1e-6))
  (at - from.mix(to, along)).length()
}
