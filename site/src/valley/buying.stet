// Buying lanes, stacks and lofts. Each purchase finds its refusals, then pays, and then builds, so
// that a refusal leaves the valley as it was.
part of valley

pub const stack_price = 1000
pub const loft_price = 80
const pence_per_pace = 2

// A stack that's bought starts with enough to load its wagons once.
const new_stack_bales = wagons_per_stack * wagon_capacity

// Why something couldn't be built. The page finds `no_barn` and `behind_accounts` for itself,
// before it asks the valley.
pub type Refusal =
  | no_room
  | too_many_stacks
  | adds_no_lane
  | no_barn
  | has_loft(farm: Text)
  | too_dear(price: Int)
  | wagon_short(horse: Text, farm: Text)
  | behind_accounts

fn check_purse(books: Books, price: Size) {
  if not books.can_pay(price) { fail Refusal.too_dear(price) }
}

// ## Lanes

// Only the total is rounded, so that the price doesn't depend on how many points a line has.
pub fn lane_price(points: [Vec2]) -> Size {
  claim if points.size < 2 { result == 0 }

  var paces = 0.0
  for k in 1..points.size { paces += F64((points[k] - points[k - 1]).length()) }
  Size((paces * pence_per_pace).round().to_int() else panic("a lane has a length"))
}

// Pays for a lane along these points and lays it, or fails with a `Refusal`.
pub fn Valley.buy_lane(edit self, points: [Vec2]) {
  spec price = lane_price(points)
  spec adds_lane = old @district.lanes.would_grow(points)
  claim fails == (price > 0 and (not adds_lane or price > old @books.purse))
  claim if fails or price == 0 { identical(self, old self) }
  claim if succeeds { @books.purse == old @books.purse - price }
  claim if succeeds and price > 0 { District.lay_lane(points: points) called }

  // The player never pays and gets no more lane.
  claim @books.purse == old @books.purse
    or @district.lanes.stretches.size > old @district.lanes.stretches.size

  cost = lane_price(points)
  if cost == 0 { return }
  if not @district.lanes.would_grow(points) { fail Refusal.adds_no_lane }
  check_purse(@books, cost)

  @books.pay_for_building(cost)
  @lay_lane(points)
}

// This and `place_stack` are private, so that the player can't build for nothing.
fn Valley.lay_lane(edit self, points: [Vec2]) { @district.lay_lane(points) }

// ## Stacks

// Where a stack would stand if it were asked for here.
pub fn Valley.site_for_stack(self, wanted: Vec2) -> Vec2? {
  claim (result is not none)
    == (@district.stacks.size < 12 and @district.site_near(wanted) is not none)

  if @district.stacks.size < most_stacks { @district.site_near(wanted) } else { none }
}

// Pays for a stack and builds it, or fails with a `Refusal`.
pub fn Valley.buy_stack(edit self, wanted: Vec2) {
  spec has_site = old @district.stacks.size < 12 and old @district.site_near(wanted) is not none
  claim succeeds == (has_site and old @books.purse >= 1000)
  claim if fails { identical(self, old self) }
  claim if succeeds { @trade.ledger.stacks == old @trade.ledger.stacks + [450] }
  claim if succeeds { @trade.ledger.wagons == old @trade.ledger.wagons + [0, 0, 0] }
  claim identical(@trade.ledger.barns, old @trade.ledger.barns)
  claim every wagon, round in old @trade.rounds { @trade.rounds[wagon].stops == round.stops }
  claim if succeeds {
    @books.purse == old @books.purse - 1000
      and @district.stacks.size == old @district.stacks.size + 1
  }

  claim if succeeds {
    identical(@district.stacks.get(old @district.stacks.size), old @site_for_stack(wanted))
  }

  if @district.stacks.size >= most_stacks { fail Refusal.too_many_stacks }
  site = @site_for_stack(wanted) else fail Refusal.no_room
  check_purse(@books, stack_price)

  @books.pay_for_building(stack_price)
  @place_stack(site, new_stack_bales)
}

// Builds a stack with its own wagons, on a site that `site_for_stack` has found.
fn Valley.place_stack(edit self, site: Vec2, bales: Size) {
  proved require @district.stacks.size < most_stacks
  claim @trade.ledger.stacks == old @trade.ledger.stacks + [min(bales, stack_capacity)]
  claim @trade.ledger.wagons == old @trade.ledger.wagons + [0, 0, 0]
  claim identical(@trade.ledger.barns, old @trade.ledger.barns)
  claim identical(@district.stacks.get(old @district.stacks.size), some(site))

  stack = @trade.add_stack()
  @trade.harvest(stack, bales)
  for home in @district.build_yard(site, wagons_per_stack) {
    _ = @trade.add_wagon()
    journey = Journey(@district.lanes.place_of(home), @trade.now)
    @wagons.push(Wagon { stack, home, journey, returns: @trade.now })
  }
}

// ## Lofts

// Pays for a loft on this barn and builds it, or fails with a `Refusal`.
pub fn Valley.buy_loft(edit self, barn: Int) {
  spec before = old @trade.ledger
  spec was = before.barns[barn]
  claim succeeds
    == (not was.has_loft and old @books.purse >= 80 and rounds_allow_loft(barn, old @trade))
  claim if fails { identical(self, old self) }
  claim if succeeds {
    @books.purse == old @books.purse - 80
      and @books.this_year == Year { ..old @books.this_year, building: @books.this_year.building }
      and @books.this_year.building == old @books.this_year.building + 80
  }

  // The loft comes empty, and the barn's forecast stays as it was, in any weather.
  claim if succeeds {
    spec now = @trade.ledger.barns[barn]
    now.has_loft and now.capacity == was.capacity + 10 and now.bales == was.bales
  }

  claim every chill: Chill {
    @trade.ledger.barns[barn].ticks_left(chill) == was.ticks_left(chill)
  }

  // No bale moves, and every stop keeps its place and its time.
  claim differ_only_at(barn, @trade.ledger.barns, before.barns)
  claim (@trade.ledger.stacks, @trade.ledger.wagons) == (before.stacks, before.wagons)
  claim (@trade.ledger.used, @trade.ledger.baled) == (before.used, before.baled)
  claim if succeeds {
    every wagon, round in old @trade.rounds {
      is_set_aside_for_loft(barn, @trade.rounds[wagon].stops, round.stops)
    }
  }

  // No top-up is left with nothing: a round is either as it was, or still has a bale for each.
  claim every wagon, round in @trade.rounds {
    round.stops == old @trade.rounds[wagon].stops
      or feeds_each_top_up(@trade.ledger.wagons[wagon], round.stops)
  }

  claim identical(self, Valley { ..old self, trade: @trade, books: @books })

  farm = @district.farms[barn].name
  if @trade.ledger.barns[barn].has_loft { fail Refusal.has_loft(farm) }
  check_purse(@books, loft_price)
  if @trade.wagon_blocking_loft(barn) is some(wagon) {
    fail Refusal.wagon_short(names.horse(wagon), farm)
  }

  @books.pay_for_building(loft_price)
  @trade.add_loft(barn)
}
