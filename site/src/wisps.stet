// The wisps that wagons drop. They lie for a month, so the lanes that are used most turn gold. A
// wisp is too small to count as any part of a bale.
import math { tau }
import random { Rng }
import shading { Vec2, direction, vec2 }
import ./valley/calendar { ticks_per_day }

pub const wisp_life = 30 * ticks_per_day
const batch_size = 2048
const most_batches = 48

// A wisp flutters down from `from` to `at`. Its `tint`, from 0 to 1, tells which stack it came
// from.
pub data Wisp { from: Vec2, at: Vec2, heading: Vec2, dropped: F32, tint: F32 }

// A batch never changes once it's full, so the GPU can keep it under its number.
pub data Batch { number: Int, wisps: List<Wisp> = [] }

// The batches run from the oldest to the newest, which is still being filled.
pub type Wisps { pub readonly batches: List<Batch>, rng: Rng }

pub fn Wisps.new() -> Wisps { Wisps { batches: [Batch { number: 0 }], rng: random.new(1) } }

// Drops wisps along a wagon's last move. The fuller it is, the more it sheds.
pub fn Wisps.shed(edit self, from: Vec2, to: Vec2, load: F32, stack: Int, now: Int) {
  expected = (to - from).length() * (0.1 + load * 0.3)
  for _ in 0..(expected + F32(@rng.float())).to_int_clamped() {
    ((along, spin), (x, y)) = (@rng.float32_pair(), @rng.normal32_pair())
    start = from.mix(to, along)
    spread: F32 = if @rng.chance(0.12) { 6 } else { 2.2 }

    // Wheels comb most of the straw along the lane.
    heading = (to - from).normalize_or_zero().rotate(direction((spin - 0.5).powi(3) * 2 * tau))
    tint = F32(stack) * 0.382 % 1
    @add(Wisp {
      from: start,
      at: start + vec2(x, y) * spread,
      heading,
      dropped: F32(now) + along,
      tint,
    })
  }
}

fn Wisps.add(edit self, wisp: Wisp) {
  edit newest = @batches[@batches.size - 1]
  newest.wisps.push(wisp)
  if newest.wisps.size < batch_size { return }

  @batches.push(Batch { number: newest.number + 1 })
  @batches.retain(batch => not batch.has_rotted_by(wisp.dropped))
  if @batches.size > most_batches { _ = @batches.remove(0) }
}

fn Batch.has_rotted_by(self, now: F32) -> Bool {
  @wisps.last() is some(newest) and newest.dropped + wisp_life < now
}
