// Where a wagon is at each moment of its round.
import shading { Vec2 }

// A wagon's pace, in paces for each tick.
pub const pace: F32 = 5.5

pub fn ticks_to_drive(paces: F32) -> Int { (paces / pace).ceil().to_int_clamped() }

// A moment between two ticks, so that the picture can move smoothly.
pub type Time = F64

pub data Waypoint { at: Vec2, time: Time }

pub type Journey { pub readonly waypoints: List<Waypoint> }
  claim @waypoints.size > 0

// A journey that goes nowhere yet.
pub fn Journey.new(at: Vec2, now: Int) -> Journey {
  Journey { waypoints: [Waypoint { at, time: F64(now) }] }
}

// Waits until `leaves`, and then drives steadily along the way so as to finish at `arrives`.
pub fn Journey.drive(edit self, way: [Vec2], leaves: Int, arrives: Int) {
  var total: F32 = 0, driven: F32 = 0
  for k in 1..way.size { total += (way[k] - way[k - 1]).length() }
  for k, at in way {
    if k > 0 { driven += (at - way[k - 1]).length() }
    share = if total > 0 { F64(driven / total) } else { 1.0 }
    @waypoints.push(Waypoint { at, time: F64(leaves) + F64(arrives - leaves) * share })
  }
}

pub fn Journey.place_at(self, time: Time) -> Vec2 {
  passed = @waypoints.partition_point(waypoint => waypoint.time <= time)
  if passed == 0 { return @waypoints[0].at }

  last = @waypoints[passed - 1]
  next = @waypoints.get(passed) else return last.at
  last.at.mix(next.at, F32((time - last.time) / (next.time - last.time)))
}

// The places that are still to be passed, beginning with where the wagon is.
pub fn Journey.way_after(self, time: Time) -> List<Vec2> {
  [@place_at(time)]
    + @waypoints.filter(waypoint => waypoint.time > time).map(waypoint => waypoint.at)
}
