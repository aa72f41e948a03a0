// The network of lanes. A lane is a chain of junctions a few paces apart, so any lane that crosses
// or touches another joins it.
import shading { Vec2 }

// A lane that comes this close to a junction goes through it.
const reach: F32 = 12
const longest_stretch: F32 = 20

pub data Junction { at: Vec2, neighbors: List<Int> = [] }

// The piece of lane between two neighboring junctions.
pub data Stretch { from: Vec2, to: Vec2 }

pub type Lanes { pub readonly junctions: List<Junction>, pub readonly stretches: List<Stretch> }

pub fn Lanes.new() -> Lanes { Lanes { junctions: [], stretches: [] } }

pub fn Lanes.place_of(self, junction: Int) -> Vec2 { @junctions[junction].at }

// Lays a lane along a line through these points.
pub fn Lanes.lay(edit self, points: [Vec2]) {
  if points.size < 2 { return }

  // Both ends are fixed first, or the lane could stop at a junction of its own just short of
  // another.
  var last = @junction_at(points[0])
  finish = @junction_at(points[points.size - 1])
  for k in 1..points.size {
    (from, to) = (points[k - 1], points[k])
    steps = ((to - from).length() / 3).to_int_clamped() + 1
    for step in 1..=steps {
      next = @junction_at(from.mix(to, F32(step) / F32(steps)))
      @join(last, next)
      last = next
    }
  }

  @join(last, finish)
}

// Whether laying along these points would add any stretch. It wouldn't if they never leave one
// junction's reach, or only follow a lane that's there.
pub fn Lanes.would_grow(self, points: [Vec2]) -> Bool {
  var trial = copy self
  trial.lay(points)
  trial.stretches.size > @stretches.size
}

// The nearest junction within reach, or else a new one.
pub fn Lanes.junction_at(edit self, at: Vec2) -> Int { @junction_near(at, reach) else @add(at) }

pub fn Lanes.junction_near(self, at: Vec2, within: F32) -> Int? {
  var nearest: Int? = none, least = within * within
  for id, junction in @junctions {
    squared = (junction.at - at).length_squared()
    if squared < least { (nearest, least) = (id, squared) }
  }

  nearest
}

pub fn Lanes.add(edit self, at: Vec2) -> Int {
  @junctions.push(Junction { at })
  @junctions.size - 1
}

// A long stretch is halved, so that no later lane can slip between its ends.
pub fn Lanes.join(edit self, a: Int, b: Int) {
  if a == b or @are_near_neighbors(a, b) { return }

  (from, to) = (@place_of(a), @place_of(b))
  if (to - from).length() > longest_stretch {
    middle = @add(from.mix(to, 0.5))
    @join(a, middle)
    @join(middle, b)
    return
  }

  @junctions[a].neighbors.push(b)
  @junctions[b].neighbors.push(a)
  @stretches.push(Stretch { from, to })
}

// Whether there's a way already, in one or two stretches. Going over a lane again adds nothing.
fn Lanes.are_near_neighbors(self, a: Int, b: Int) -> Bool {
  @junctions[a].neighbors.any(next => next == b or @junctions[next].neighbors.has(b))
}
