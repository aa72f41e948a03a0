// The valley as a person watches it: running in real time, and moving smoothly between its ticks.
import shading { exp, mix }
import ./motion { Pose, Toss, toss_ticks }
import ./rules/ledger { wagon_capacity }
import ./valley/calendar { ticks_per_day }
import ./valley/journey { Time }
import ./valley/settlement { farm_count }
import ./valley/valley { Valley }
import ./wisps { Wisps }

pub const ticks_per_second = 12.0

// `straw` has the bales that each barn looks to hold, which follows the truth smoothly, and `poses`
// has each wagon. `partial_tick` is how far the clock has got toward the next tick, from 0 to 1.
pub type World {
  pub valley: Valley,
  straw: List<F32>,
  pub readonly poses: List<Pose> = [],
  pub readonly tosses: List<Toss> = [],
  pub readonly wisps: Wisps = Wisps(),
  partial_tick: F64 = 0.0,
}

// The first day has already passed, so that there are wagons on the lanes from the start.
pub fn World.new(seed: Int, offers_top_ups: Bool = true) -> World {
  var world = World { valley: Valley(seed), straw: List.filled(farm_count, 0) }
  world.valley.offers_top_ups = offers_top_ups
  world.advance(ticks_per_day / ticks_per_second)
  world
}

pub fn World.time(self) -> Time { F64(@valley.trade.now) + @partial_tick }

// How full a barn looks, from 0 to 1. A new loft counts at once, even in a pause.
pub fn World.level(self, barn: Int) -> F32 {
  @straw[barn] / F32(@valley.trade.ledger.barns[barn].capacity)
}

pub fn World.advance(edit self, seconds: F64) {
  var ticks = @partial_tick + seconds * ticks_per_second
  @partial_tick = 0.0
  while ticks >= 1.0 {
    @tick()
    ticks -= 1.0
  }

  @partial_tick = ticks
  @move_wagons()
  @ease_straw(F32(seconds))
}

fn World.tick(edit self) {
  deliveries = @valley.tick()
  now = @time()
  @move_wagons()
  @shed_wisps()
  @tosses.retain(toss => toss.thrown + toss_ticks > F32(now))
  for made in deliveries {
    (pose, farm) = (@poses[made.wagon], @valley.district.farms[made.barn])
    @tosses.append(motion.tosses(made.bales, pose.at - pose.cart * 7, farm.at, now))
  }
}

// Wisps are dropped along the move that each wagon has just made, so they fall from its tail.
fn World.shed_wisps(edit self) {
  now = @valley.trade.now
  for number, wagon in @valley.wagons {
    (from, to) = (wagon.journey.place_at(F64(now - 1)), wagon.journey.place_at(F64(now)))
    load = F32(@valley.trade.ledger.wagons[number]) / wagon_capacity
    @wisps.shed(from, to, load, wagon.stack, now)
  }
}

fn World.move_wagons(edit self) {
  for number, wagon in @valley.wagons {
    at = wagon.journey.place_at(@time())
    if number < @poses.size {
      @poses[number].move_to(at)
    } else {
      // A new wagon faces along the lane that runs round its stack.
      heading = (at - @valley.district.stacks[wagon.stack]).normalize_or_zero().perpendicular()
      @poses.push(Pose { at, horse: heading, cart: heading })
    }
  }
}

fn World.ease_straw(edit self, seconds: F32) {
  for number, barn in @valley.trade.ledger.barns {
    bales = F32(barn.wear_left()) / F32(barn.bale_life)
    @straw[number] = mix(bales, @straw[number], exp(seconds * -4))
  }
}
