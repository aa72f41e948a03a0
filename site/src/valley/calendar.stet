// Days and seasons. A tick is a quarter of an hour, and the year begins in autumn.
import shading { abs, modulo, smoothstep }

pub const ticks_per_day = 96
const days_per_season = 10
pub const ticks_per_year = 4 * days_per_season * ticks_per_day

pub table Season | title: Str {
  autumn         | "Autumn"
  winter         | "Winter"
  spring         | "Spring"
  summer         | "Summer"
}

// The first day is day 1.
pub fn day_of(tick: Int) -> Int { tick / ticks_per_day + 1 }

pub fn season_of(tick: Int) -> Season { Season.all[tick / ticks_per_day / days_per_season % 4] }

// How much of a season there is in the air, from 0 to 1. Each fades into the next, so the four
// always add up to 1.
pub fn Season.depth(self, tick: Int) -> F32 {
  seasons = F32(tick % ticks_per_year) / (days_per_season * ticks_per_day)
  from_middle = abs(modulo(seasons - F32(Int(self)) + 1.5, 4) - 2)
  smoothstep(0.6, 0.4, from_middle)
}
