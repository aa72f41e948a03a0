// The valley as a person watches it: running in real time.
import ./valley/calendar { ticks_per_day }
import ./valley/journey { Time }
import ./valley/valley { Valley }

pub const ticks_per_second = 12.0

// `partial_tick` is how far the clock has got toward the valley's next tick, from 0 to 1.
pub type World { pub valley: Valley, partial_tick: F64 = 0.0 }

// The first day has already passed, so that there are wagons on the lanes from the start.
pub fn World.new(seed: Int) -> World {
  var world = World { valley: Valley(seed) }
  for _ in 0..ticks_per_day { world.tick() }
  world
}

pub fn World.time(self) -> Time { F64(@valley.trade.now) + @partial_tick }

pub fn World.advance(edit self, seconds: F64) {
  @partial_tick += seconds * ticks_per_second
  while @partial_tick >= 1.0 {
    @tick()
    @partial_tick -= 1.0
  }
}

fn World.tick(edit self) { _ = @valley.tick() }
