// Movement that's only for show: how wagons turn, and how bales fly into a barn.
import shading { Vec2, direction, exp, vec2 }
import ./valley/journey { Time }
import ./valley/planner { stop_ticks }

// `at` is where the horse is hitched to the cart. Each has its own heading, of length 1.
pub data Pose { at: Vec2, horse: Vec2 = vec2(1, 0), cart: Vec2 = vec2(1, 0), paces: F32 = 0 }

// The horse turns toward the way it's going, and the cart swings round after it.
pub fn Pose.move_to(edit self, at: Vec2) {
  step = at - @at
  if step.length() < 0.001 { return }

  @horse = turned_toward(@horse, step, 1 - exp(-step.length() / 4))
  @cart = turned_toward(@cart, @horse, 1 - exp(-step.length() / 7))
  @paces = (@paces + step.length()) % 1000
  @at = at
}

fn turned_toward(heading: Vec2, goal: Vec2, share: F32) -> Vec2 {
  angle = heading.cross(goal).atan2(heading.dot(goal))
  heading.rotate(direction(angle * share)).normalize_or_zero()
}

pub const toss_ticks: F32 = 4

// One bale in the air.
pub data Toss { from: Vec2, to: Vec2, thrown: F32 }

// The bales of a delivery are thrown one after another, while the wagon stands at the gate.
pub fn tosses(bales: Int, from: Vec2, to: Vec2, now: Time) -> List<Toss> {
  List.filled_by(bales, k => {
    thrown = F32(now) + F32(k) / F32(bales) * (stop_ticks - 1)
    Toss { from, to: to + direction(F32(k) * 2.4) * 3, thrown }
  })
}
