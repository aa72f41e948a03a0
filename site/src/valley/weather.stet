// Cold weather: the mild chill of winter, and spells of snow that drift east on the wind.
import random { Rng }
import shading { Vec2, saturate, smoothstep, vec2 }
import ../rules/barn { Chill }
import ./calendar { Season, ticks_per_day }
import ./land

const wind = vec2(0.45, 0.06)
const spell_ticks = 5 * ticks_per_day
pub const spell_radius: F32 = 130

pub data Spell { at: Vec2, radius: F32, strength: F32 = 0.3, age: u16 = 0 }

// How much this spell chills a place, from 0 to 1. The snow is drawn by the same formula.
pub fn Spell.cold_at(self, at: Vec2) -> F32 {
  @strength * smoothstep(@radius, @radius * 0.25, (at - @at).length())
}

// `background` is the cold that the season spreads everywhere, from 0 to 1.
pub type Weather { pub readonly spells: List<Spell> = [], pub readonly background: F32 = 0 }

pub fn Weather.new() -> Weather { Weather {} }

// Starts a spell here, unless one has only just begun nearby. That spacing limits their number.
pub fn Weather.bring_cold(edit self, at: Vec2, radius: F32 = spell_radius) {
  // New snow never takes away any that's lying.
  claim @spells.size >= old @spells.size
  claim every number, spell in old @spells { identical(@spells[number], spell) }

  if @spells.any(spell => spell.age < ticks_per_day and (spell.at - at).length() < radius * 0.4) {
    return
  }

  @spells.push(Spell { at, radius })
}

pub fn Weather.tick(edit self, now: Int, edit rng: Rng) {
  // Each spell lasts its five days.
  claim every spell in old @spells {
    spell.age + 1 >= 5 * 96 or any kept in @spells {
      kept.age == spell.age + 1 and identical(kept.at, spell.at + wind)
    }
  }

  for edit spell in @spells {
    spell.at += wind
    spell.age += 1
    gathering = 0.3 + 0.7 * smoothstep(0, 10, F32(spell.age))
    spell.strength = gathering * smoothstep(spell_ticks, spell_ticks * 0.6, F32(spell.age))
  }

  @spells.retain(spell => spell.age < spell_ticks)

  // Winter brings a snow shower of its own every few days.
  winter = Season.winter.depth(now)
  @background = winter * 0.15
  if rng.chance(F64(winter) * 0.5 / ticks_per_day) {
    (x, y) = rng.float32_pair()
    @bring_cold(vec2(x * 0.8, 0.15 + y * 0.7) * land.size, radius: 190)
  }
}

pub fn Weather.chill_at(self, at: Vec2) -> Chill {
  var cold = @background
  for spell in @spells { cold += spell.cold_at(at) }
  (saturate(cold) * 100).round().to_int_clamped(0, 100)
}
