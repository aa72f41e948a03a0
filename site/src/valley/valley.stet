// The whole simulation, with nothing of how it looks. This file makes a valley, and says what's
// always true of one. The rest is in parts, since no other module may change a valley's fields.
import random { Rng }
import shading { Vec2, vec2 }
import ../rules/barn { BaleLife, Bales, Barn, Chill, wear_per_tick }
import ../rules/books { Books, Shortage, Year }
import ../rules/ledger { Ledger, differ_only_at, stack_capacity, wagon_capacity }
import ../rules/round { feeds_each_top_up, is_set_aside_for_loft }
import ../rules/trade { Delivery, Trade, rounds_allow_loft, unloaded_from }
import ./calendar { day_of, ticks_per_day, ticks_per_year }
import ./dispatcher { Wagon }
import ./district { District }
import ./journey { Journey }
import ./land
import ./names
import ./settlement { Farm }
import ./tally { Tally }
import ./weather { Weather }

part buying, statuses, tick, records, money_proof

pub const most_stacks = 12
pub const wagons_per_stack = 3

const first_stacks: List<Vec2> = [
  vec2(330, 270), vec2(800, 200), vec2(1270, 270), vec2(330, 730), vec2(800, 800), vec2(1270, 730),
]

// `chills` has the weather at each barn.
pub type Valley {
  pub readonly district: District,
  pub readonly trade: Trade,
  pub readonly weather: Weather = Weather(),
  pub readonly wagons: List<Wagon> = [],
  pub readonly chills: List<Chill>,
  pub readonly tally: Tally = Tally(),
  pub readonly books: Books = Books(),
  pub offers_top_ups: Bool = true,
  rng: Rng,
}
  claim @chills.size == @district.farms.size == @trade.ledger.barns.size
  // There can be twelve stacks. Each has three wagons, which are numbered in the stacks' order.
  claim @district.stacks.size == @trade.ledger.stacks.size <= 12
  claim @wagons.size == @trade.ledger.wagons.size == 3 * @district.stacks.size
  claim every number, wagon in @wagons { wagon.stack == number / 3 }
  // No barn has two lofts, and only buying one changes which barns have them.
  claim every number, barn in @trade.ledger.barns {
    barn.capacity == @district.farms[number].capacity + (if barn.has_loft { 10 } else { 0 })
  }
  claim every method except [buy_loft] {
    every number, barn in old @trade.ledger.barns {
      @trade.ledger.barns[number].has_loft == barn.has_loft
    }
  }
  // All sales together are 4 for each bale used, and a year has forty days.
  claim @books.all_sales() == 4 * @trade.ledger.used
  claim @trade.now >= 0 and @books.this_year.number == @trade.now / (40 * 96) + 1
  // Of all that the player does, only a new stack or loft touches the trade.
  claim every method except [tick, buy_stack, place_stack, buy_loft] {
    identical(@trade, old @trade)
  }
  // Only buying builds anything, and nothing else that the player does costs a penny.
  claim every pub method except [buy_lane, buy_stack] {
    identical((@district.lanes, @district.stacks), (old @district.lanes, old @district.stacks))
  }
  claim every method except [tick, buy_lane, buy_stack, buy_loft] { identical(@books, old @books) }

pub fn Valley.new(seed: Int) -> Valley {
  claim result.district.stacks.size == 6
  claim result.books.purse == 4000 and result.books == Books()
  claim every barn in result.trade.ledger.barns { not barn.has_loft }

  var rng = random.new(seed)
  district = District(edit rng)
  trade = Trade(district.farms.map(farm => stock_barn(farm, edit rng)))
  var valley = Valley { chills: List.filled(district.farms.size, 0), district, trade, rng }
  for usual in first_stacks { place_first_stack(edit valley, usual) }

  valley
}

// If there's no room near its usual place, the stack stands closer to the middle of the valley.
fn place_first_stack(edit valley: Valley, usual: Vec2) {
  claim valley.district.stacks.size == old valley.district.stacks.size + 1

  for step in 0..10 {
    wanted = usual.mix(land.size / 2, F32(step) / 10)
    if valley.site_for_stack(wanted) is some(site) {
      return valley.place_stack(site, stack_capacity)
    }
  }

  panic("the valley has room for six stacks")
}

// A full barn lasts about three weeks in mild weather.
fn stock_barn(farm: Farm, edit rng: Rng) -> Barn {
  wear = rng.between(16, 23) * ticks_per_day * wear_per_tick(0)
  bales = rng.between(farm.capacity / 5 + 1, farm.capacity)
  Barn(farm.capacity, Bales(bales), BaleLife(wear / farm.capacity))
}

pub fn Valley.bring_cold(edit self, at: Vec2) { @weather.bring_cold(at) }
