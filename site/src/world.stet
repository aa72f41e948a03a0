// The valley as a person watches it: running in real time.
import shading { exp, mix }
import ./valley/calendar { ticks_per_day }
import ./valley/journey { Time }
import ./valley/settlement { farm_count }
import ./valley/valley { Valley }

pub const ticks_per_second = 12.0

// `partial_tick` is how far the clock has got toward the valley's next tick, from 0 to 1.
// `levels` has how full each barn looks, which follows the truth smoothly.
pub type World { pub valley: Valley, pub readonly levels: List<F32>, partial_tick: F64 = 0.0 }

// The first day has already passed, so that there are wagons on the lanes from the start.
pub fn World.new(seed: Int) -> World {
  var world = World { valley: Valley(seed), levels: List.filled(farm_count, 0) }
  world.advance(ticks_per_day / ticks_per_second)
  world
}

pub fn World.time(self) -> Time { F64(@valley.trade.now) + @partial_tick }

pub fn World.advance(edit self, seconds: F64) {
  @partial_tick += seconds * ticks_per_second
  while @partial_tick >= 1.0 {
    @tick()
    @partial_tick -= 1.0
  }

  catching_up = 1 - exp(F32(seconds) * -5)
  for number, barn in @valley.trade.ledger.barns {
    level = F32(barn.wear_left()) / F32(barn.capacity * barn.bale_life)
    @levels[number] = mix(@levels[number], level, catching_up)
  }
}

fn World.tick(edit self) { _ = @valley.tick() }
