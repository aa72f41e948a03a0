// The whole simulation, with nothing of how it looks.
import random { Rng }
import shading { Vec2, vec2 }
import ../rules/barn { BaleLife, Bales, Barn, Chill, wear_per_tick }
import ../rules/books { Books, Shortage, Year }
import ../rules/ledger { Ledger, differ_only_at, stack_capacity, wagon_capacity }
import ../rules/round { feeds_each_top_up, is_set_aside_for_loft }
import ../rules/trade { Delivery, Trade, can_fill_loft, unloaded_from }
import ./calendar { day_of, ticks_per_day, ticks_per_year }
import ./dispatcher { Wagon }
import ./district { District }
import ./journey { Journey }
import ./land
import ./names
import ./settlement { Farm }
import ./tally { Tally }
import ./weather { Weather }

pub const most_stacks = 12
pub const wagons_per_stack = 3

pub const stack_price = 1000
pub const loft_price = 80
const pence_per_pace = 2

const first_stacks: List<Vec2> = [
  vec2(330, 270), vec2(800, 200), vec2(1270, 270), vec2(330, 730), vec2(800, 800), vec2(1270, 730),
]

// What the fields send to each stack in a tick.
const bales_harvested = 1

// `chills` has the weather at each barn.
pub type Valley {
  pub readonly district: District,
  pub readonly trade: Trade,
  pub readonly weather: Weather = Weather(),
  pub readonly wagons: List<Wagon> = [],
  pub readonly chills: List<Chill>,
  pub readonly tally: Tally = Tally(),
  pub readonly books: Books = Books(),
  pub offers_top_ups: Bool = true,
  rng: Rng,
}
  claim @chills.size == @district.farms.size == @trade.ledger.barns.size
  // There can be twelve stacks. Each has three wagons, which are numbered in the stacks' order.
  claim @district.stacks.size == @trade.ledger.stacks.size <= 12
  claim @wagons.size == @trade.ledger.wagons.size == 3 * @district.stacks.size
  claim every number, wagon in @wagons { wagon.stack == number / 3 }
  // No barn has two lofts, and only buying one changes which barns have them.
  claim every number, barn in @trade.ledger.barns {
    barn.capacity == @district.farms[number].capacity + (if barn.has_loft { 10 } else { 0 })
  }
  claim every method except [buy_loft] {
    every number, barn in old @trade.ledger.barns {
      @trade.ledger.barns[number].has_loft == barn.has_loft
    }
  }
  // All sales together are 4 for each bale used, and a year has forty days.
  claim @books.all_sales() == 4 * @trade.ledger.used
  claim @trade.now >= 0 and @books.this_year.number == @trade.now / (40 * 96) + 1
  // Of all that the player does, only a new stack or loft touches the trade.
  claim every method except [tick, buy_stack, place_stack, buy_loft] {
    identical(@trade, old @trade)
  }
  // Only buying builds anything, and nothing else that the player does costs a penny.
  claim every pub method except [buy_lane, buy_stack] {
    identical((@district.lanes, @district.stacks), (old @district.lanes, old @district.stacks))
  }
  claim every method except [tick, buy_lane, buy_stack, buy_loft] { identical(@books, old @books) }

pub fn Valley.new(seed: Int) -> Valley {
  claim result.district.stacks.size == 6
  claim result.books.purse == 4000 and result.books == Books()
  claim every barn in result.trade.ledger.barns { not barn.has_loft }

  var rng = random.new(seed)
  district = District(edit rng)
  trade = Trade(district.farms.map(farm => stock_barn(farm, edit rng)))
  var valley = Valley { chills: List.filled(district.farms.size, 0), district, trade, rng }
  for usual in first_stacks { place_first_stack(edit valley, usual) }

  valley
}

// If there's no room near its usual place, the stack stands closer to the middle of the valley.
fn place_first_stack(edit valley: Valley, usual: Vec2) {
  claim valley.district.stacks.size == old valley.district.stacks.size + 1

  for step in 0..10 {
    wanted = usual.mix(land.size / 2, F32(step) / 10)
    if valley.place_stack(wanted, bales: stack_capacity) { return }
  }

  panic("the valley has room for six stacks")
}

// A full barn lasts about three weeks in mild weather.
fn stock_barn(farm: Farm, edit rng: Rng) -> Barn {
  wear = rng.between(16, 23) * ticks_per_day * wear_per_tick(0)
  bales = rng.between(farm.capacity / 5 + 1, farm.capacity)
  Barn(farm.capacity, Bales(bales), BaleLife(wear / farm.capacity))
}

// ## What the player can do

pub fn Valley.bring_cold(edit self, at: Vec2) { @weather.bring_cold(at) }

// Why something couldn't be built. The page finds `no_barn` and `behind_accounts` for itself,
// before it asks the valley.
pub type Refusal =
  | no_room
  | too_many_stacks
  | no_lane
  | no_barn
  | has_loft(farm: Text)
  | too_dear(price: Int)
  | wagon_short(horse: Text, farm: Text)
  | behind_accounts

// Only the total is rounded, so that the price doesn't depend on how many points a line has.
pub fn lane_price(points: [Vec2]) -> Size {
  claim if points.size < 2 { result == 0 }

  var paces = 0.0
  for k in 1..points.size { paces += F64((points[k] - points[k - 1]).length()) }
  Size((paces * pence_per_pace).round().to_int() else panic("a lane has a length"))
}

// Pays for a lane along these points and lays it, or fails with a `Refusal`.
pub fn Valley.buy_lane(edit self, points: [Vec2]) {
  spec price = lane_price(points)
  spec adds_lane = old @district.lanes.would_grow(points)
  claim fails == (price > 0 and (not adds_lane or price > old @books.purse))
  claim if fails or price == 0 { identical(self, old self) }
  claim if succeeds { @books.purse == old @books.purse - price }
  claim if succeeds and price > 0 { District.lay_lane(points: points) called }

  // The player never pays and gets no more lane.
  claim @books.purse == old @books.purse
    or @district.lanes.stretches.size > old @district.lanes.stretches.size

  cost = lane_price(points)
  if cost == 0 { return }
  if not @district.lanes.would_grow(points) { fail Refusal.no_lane }
  pay(edit @books, cost)
  @lay_lane(points)
}

// Pays for a stack and builds it, or fails with a `Refusal`.
pub fn Valley.buy_stack(edit self, wanted: Vec2) {
  spec has_site = old @district.stacks.size < 12 and old @district.site_near(wanted) is not none
  claim succeeds == (has_site and old @books.purse >= 1000)
  claim if fails { identical(self, old self) }
  claim if succeeds { @trade.ledger.stacks == old @trade.ledger.stacks + [450] }
  claim if succeeds { @trade.ledger.wagons == old @trade.ledger.wagons + [0, 0, 0] }
  claim identical(@trade.ledger.barns, old @trade.ledger.barns)
  claim every wagon, round in old @trade.rounds { @trade.rounds[wagon].stops == round.stops }
  claim if succeeds {
    @books.purse == old @books.purse - 1000
      and @district.stacks.size == old @district.stacks.size + 1
  }

  claim if succeeds {
    identical(@district.stacks.get(old @district.stacks.size), old @site_for_stack(wanted))
  }

  if @district.stacks.size >= most_stacks { fail Refusal.too_many_stacks }
  if @site_for_stack(wanted) is none { fail Refusal.no_room }
  pay(edit @books, stack_price)
  _ = @place_stack(wanted)
}

// Pays for a loft on this barn and builds it, or fails with a `Refusal`.
pub fn Valley.buy_loft(edit self, barn: Int) {
  spec before = old @trade.ledger
  spec was = before.barns[barn]
  claim succeeds
    == (not was.has_loft and old @books.purse >= 80 and can_fill_loft(barn, old @trade))
  claim if fails { identical(self, old self) }
  claim if succeeds {
    @books.purse == old @books.purse - 80
      and @books.this_year == Year { ..old @books.this_year, building: @books.this_year.building }
      and @books.this_year.building == old @books.this_year.building + 80
  }

  // The loft comes empty, and the barn's forecast stays as it was, in any weather.
  claim if succeeds {
    spec now = @trade.ledger.barns[barn]
    now.has_loft and now.capacity == was.capacity + 10 and now.bales == was.bales
  }

  claim every chill: Chill {
    @trade.ledger.barns[barn].ticks_left(chill) == was.ticks_left(chill)
  }

  // No bale moves, and every stop keeps its place and its time.
  claim differ_only_at(barn, @trade.ledger.barns, before.barns)
  claim (@trade.ledger.stacks, @trade.ledger.wagons) == (before.stacks, before.wagons)
  claim (@trade.ledger.used, @trade.ledger.baled) == (before.used, before.baled)
  claim if succeeds {
    every wagon, round in old @trade.rounds {
      is_set_aside_for_loft(barn, @trade.rounds[wagon].stops, round.stops)
    }
  }

  // No top-up is left with nothing: a round is either as it was, or still has a bale for each.
  claim every wagon, round in @trade.rounds {
    round.stops == old @trade.rounds[wagon].stops
      or feeds_each_top_up(@trade.ledger.wagons[wagon], round.stops)
  }

  claim identical(self, Valley { ..old self, trade: @trade, books: @books })

  farm = @district.farms[barn].name
  if @trade.ledger.barns[barn].has_loft { fail Refusal.has_loft(farm) }
  if not @books.can_pay(loft_price) { fail Refusal.too_dear(loft_price) }
  if @trade.wagon_short_for_loft(barn) is some(wagon) {
    fail Refusal.wagon_short(names.horse(wagon), farm)
  }

  @books.pay_for_building(loft_price)
  @trade.add_loft(barn)
}

fn pay(edit books: Books, price: Size) {
  if not books.can_pay(price) { fail Refusal.too_dear(price) }
  books.pay_for_building(price)
}

// This and `place_stack` are private, so that the player can't build for nothing.
fn Valley.lay_lane(edit self, points: [Vec2]) { @district.lay_lane(points) }

// Where a stack would stand if it were asked for here.
pub fn Valley.site_for_stack(self, wanted: Vec2) -> Vec2? {
  if @district.stacks.size < most_stacks { @district.site_near(wanted) } else { none }
}

// Builds a stack with its own wagons, and returns whether there was a site for it. It starts with
// enough to load them once.
fn Valley.place_stack(edit self, wanted: Vec2, bales: Size = 450) -> Bool {
  claim result == (old @district.stacks.size < 12 and old @district.site_near(wanted) is not none)
  claim if not result { identical(self, old self) }
  claim if result {
    @trade.ledger.stacks == old @trade.ledger.stacks + [min(bales, stack_capacity)]
  }

  claim if result { @trade.ledger.wagons == old @trade.ledger.wagons + [0, 0, 0] }
  claim identical(@trade.ledger.barns, old @trade.ledger.barns)
  claim if result {
    identical(@district.stacks.get(old @district.stacks.size), old @site_for_stack(wanted))
  }

  site = @site_for_stack(wanted) else return false
  stack = @trade.add_stack()
  @trade.harvest(stack, bales)
  for home in @district.build_yard(site, wagons_per_stack) {
    _ = @trade.add_wagon()
    journey = Journey(@district.lanes.place_of(home), @trade.now)
    @wagons.push(Wagon { stack, home, journey, returns: @trade.now })
  }

  true
}

// ## How the barns are doing

// The forecast: how many ticks until this barn is empty, in the weather that it has now.
pub fn Valley.ticks_left(self, barn: Int) -> Int {
  @trade.ledger.barns[barn].ticks_left(@chills[barn])
}

pub type Status = stocked | top_up_coming | urgent | empty

pub fn Valley.statuses(self) -> List<Status> {
  var statuses = List.filled(@chills.size, Status.stocked)
  for round in @trade.rounds {
    for stop in round.stops {
      statuses[stop.barn] = if stop.purpose == :urgent { :urgent } else { :top_up_coming }
    }
  }

  for number, barn in @trade.ledger.barns {
    if barn.bales == 0 {
      statuses[number] = :empty
    } else if statuses[number] == :stocked and @ticks_left(number) <= dispatcher.urgent_ticks {
      statuses[number] = :urgent
    }
  }

  statuses
}

// ## The passing of time

pub fn Valley.tick(edit self) -> List<Delivery> {
  spec before = old @trade.ledger
  claim @trade.now == old @trade.now + 1

  // The fields send one bale to each stack that isn't full.
  claim @trade.ledger.baled == before.baled + before.stacks.sum(sent_to)

  // A stack's bales go only to its own wagons, and theirs come only from it.
  claim every stack, bales in before.stacks {
    held_by(stack, @trade.ledger) + delivered_by(stack, result)
      == held_by(stack, before) + sent_to(bales)
  }

  // A wagon that's out takes on nothing, and one that's home is filled as far as its stack allows.
  claim every number, wagon in old @wagons {
    if wagon.returns > @trade.now {
      @trade.ledger.wagons[number] == before.wagons[number] - unloaded_from(number, result)
    } else {
      @trade.ledger.wagons[number] == wagon_capacity or @trade.ledger.stacks[wagon.stack] == 0
    }
  }

  // Each barn has the weather of the place where it stands.
  claim every barn, farm in old @district.farms { @chills[barn] == @weather.chill_at(farm.at) }
  claim every number, barn in before.barns {
    if result.all(made => made.barn != number) {
      @trade.ledger.barns[number].wear_left()
        == max(barn.wear_left() - wear_per_tick(@chills[number]), 0)
    }
  }

  // The dispatcher goes by that same weather.
  claim dispatcher.dispatch(chills: @chills) called and dispatcher.dispatch.calls.size == 1

  // The tick goes into the accounts of the year that it began in.
  spec was = old @books.this_year
  spec wagons_out = (old @wagons).count(wagon => wagon.returns > old @trade.now)
  claim {
    spec entered = if was.number == @books.this_year.number {
      @books.this_year
    } else {
      @books.finished[was.number - 1]
    }

    entered.sales == was.sales + 4 * (@trade.ledger.used - before.used)
      and entered.wages == was.wages + wagons_out
      and entered.forfeits
        == was.forfeits + 100 * (@books.shortages.size - old @books.shortages.size)
      and entered.building == was.building
  }

  // A barn costs one forfeit as its last bale goes, and no more while it stands empty.
  claim every number, barn in before.barns {
    spec has_run_out = barn.bales > 0 and @trade.ledger.barns[number].bales == 0
    @books.times_out(number) == old @books.times_out(number) + (if has_run_out { 1 } else { 0 })
  }

  opening = copy @trade.ledger
  @weather.tick(@trade.now, edit @rng)
  @chills = chills_at(@district.farms, @weather)
  deliveries = @trade.tick(@chills)
  keep_books(edit @books, opening, @trade, @wagons)
  keep_tally(edit @tally, deliveries, @trade, @wagons)

  bring_in_harvest(edit @trade)
  load_waiting_wagons(edit @trade, @wagons)
  dispatcher.dispatch(edit @trade, edit @district, edit @wagons, @chills, @offers_top_ups)
  deliveries
}

// Money never moves a bale or changes a round: two valleys that differ only in their books still
// do after a tick. The page never calls this.
pub fn money_changes_nothing_else(rich: Valley, poor: Valley) -> ProofOnly<Bool> {
  proved require differ_only_in_books(rich, poor)
  claim result

  var one = copy rich, other = copy poor
  _ = (one.tick(), other.tick())
  proof_only(differ_only_in_books(one, other))
}

spec fn differ_only_in_books(a: Valley, b: Valley) -> Bool {
  identical((a.district, a.trade, a.weather, a.wagons), (b.district, b.trade, b.weather, b.wagons))
    and identical(
      (a.chills, a.tally, a.offers_top_ups, a.rng),
      (b.chills, b.tally, b.offers_top_ups, b.rng),
    )
}

fn chills_at(farms: [Farm], weather: Weather) -> List<Chill> {
  farms.map(farm => weather.chill_at(farm.at))
}

// What the fields owe a stack that has this many bales.
spec fn sent_to(bales: Int) -> Int {
  if bales < stack_capacity { 1 } else { 0 }
}

// The bales in a stack and on its three wagons.
spec fn held_by(stack: Int, ledger: Ledger) -> Int {
  (first, cargoes) = (3 * stack, ledger.wagons)
  ledger.stacks[stack] + cargoes[first] + cargoes[first + 1] + cargoes[first + 2]
}

spec fn delivered_by(stack: Int, deliveries: [Delivery]) -> Int {
  unloaded_from(3 * stack, deliveries)
    + unloaded_from(3 * stack + 1, deliveries)
    + unloaded_from(3 * stack + 2, deliveries)
}

fn bring_in_harvest(edit trade: Trade) {
  spec before = old trade.ledger
  claim trade.ledger.stacks == before.stacks.map(bales => bales + sent_to(bales))
  claim trade.ledger.baled == before.baled + before.stacks.sum(sent_to)

  for stack in 0..trade.ledger.stacks.size { trade.harvest(stack, bales_harvested) }
}

fn load_waiting_wagons(edit trade: Trade, wagons: [Wagon]) {
  proved require wagons.size == trade.ledger.wagons.size == 3 * trade.ledger.stacks.size
  proved require every number, wagon in wagons { wagon.stack == number / 3 }
  claim every stack in 0..old trade.ledger.stacks.size {
    held_by(stack, trade.ledger) == held_by(stack, old trade.ledger)
  }

  claim every number, wagon in wagons {
    if wagon.returns > trade.now {
      trade.ledger.wagons[number] == old trade.ledger.wagons[number]
    } else {
      trade.ledger.wagons[number] == wagon_capacity or trade.ledger.stacks[wagon.stack] == 0
    }
  }

  for number, wagon in wagons {
    if wagon.returns <= trade.now { trade.load(number, wagon.stack) }
  }
}

// Enters the tick that the trade has just made. `before` is the ledger as that began.
fn keep_books(edit books: Books, before: Ledger, trade: Trade, wagons: [Wagon]) {
  began = trade.now - 1
  books.enter(
    trade.ledger.used - before.used,
    wagons.count(wagon => wagon.returns > began),
    shortages_between(before, trade.ledger, day_of(began)),
  )
  if trade.now % ticks_per_year == 0 { books.close_year() }
}

// The barns that had straw, and now have none.
fn shortages_between(before: Ledger, after: Ledger, day: Int) -> List<Shortage> {
  claim every shortage in result { shortage.day == day }
  claim every number, barn in before.barns {
    result.count(shortage => shortage.barn == number)
      == (if barn.bales > 0 and after.barns[number].bales == 0 { 1 } else { 0 })
  }

  var shortages = List<Shortage>()
  for number, barn in before.barns {
    invariant every other, was in before.barns {
      shortages.count(shortage => shortage.barn == other)
        == (if other < number and was.bales > 0 and after.barns[other].bales == 0 { 1 } else { 0 })
    }

    if barn.bales > 0 and after.barns[number].bales == 0 {
      shortages.push(Shortage { barn: number, day })
    }
  }

  shortages
}

fn keep_tally(edit tally: Tally, deliveries: [Delivery], trade: Trade, wagons: [Wagon]) {
  now = F64(trade.now)
  var paces: F32 = 0
  for wagon in wagons {
    paces += (wagon.journey.place_at(now) - wagon.journey.place_at(now - 1)).length()
  }

  has_shortage = trade.ledger.barns.any(barn => barn.bales == 0)
  tally.record(trade.now, F64(paces), deliveries.sum(made => made.bales), has_shortage)
}
