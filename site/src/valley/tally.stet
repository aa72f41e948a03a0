// Two running figures for the panels: the paces driven per bale, and when a barn last stood empty.
import ./calendar { ticks_per_day }

// Each day's work counts for a little less than the next day's, over about a week.
const fading = 1.0 - 1.0 / (7 * ticks_per_day)

// `last_empty_tick` is the latest tick at which any barn stood empty.
pub type Tally { paces: F64 = 0.0, bales: F64 = 0.0, pub readonly last_empty_tick: Int? = none }

pub fn Tally.new() -> Tally { Tally {} }

pub fn Tally.record(edit self, now: Int, paces: F64, bales: Int, has_empty_barn: Bool) {
  @paces = @paces * fading + paces
  @bales = @bales * fading + F64(bales)
  if has_empty_barn { @last_empty_tick = now }
}

// How far the wagons have lately driven for each bale that they delivered.
pub fn Tally.paces_per_bale(self) -> F64? {
  if @bales >= 1 { @paces / @bales } else { none }
}
