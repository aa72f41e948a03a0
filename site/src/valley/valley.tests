import ./district { yard_radius }
import ./journey
import ./land { to_line }
import ./lanes { Lanes, Stretch }

const year = 40 * ticks_per_day

// Places a stack without paying, and returns whether there was a site for it.
fn place_free_stack(edit valley: Valley, wanted: Vec2, bales: Size = new_stack_bales) -> Bool {
  site = valley.site_for_stack(wanted) else return false
  valley.place_stack(site, bales)
  true
}

// Runs the valley, and returns how many barns were ever empty. A blizzard renews a band of cold
// across the north every two days.
fn barns_emptied(edit valley: Valley, ticks: Int, has_blizzard: Bool = false) -> Int {
  var emptied = Set<Int>()
  for tick in 0..ticks {
    if has_blizzard and tick % (2 * ticks_per_day) == 0 {
      for k in 0..24 {
        valley.bring_cold(vec2(F32(k % 12) * 130, 150 + F32(k / 12) * 170))
      }
    }

    _ = valley.tick()
    for number, barn in valley.trade.ledger.barns {
      if barn.bales == 0 { emptied.add(number) }
    }
  }

  emptied.size
}

test "left to itself, the merchant keeps the promise through a whole year" {
  set_time_limit(120s)
  var valley = Valley(each(1..=8))
  expect valley.district.stacks.size == 6
  expect barns_emptied(edit valley, year) == 0
}

test "a long blizzard empties barns, and more stacks save them" {
  set_time_limit(120s)
  var neglected = Valley(1), prepared = Valley(1)
  for k in 0..6 {
    expect place_free_stack(edit prepared, vec2(200 + F32(k) * 240, 290))
  }

  expect barns_emptied(edit neglected, year / 2, has_blizzard: true) > 10
  expect barns_emptied(edit prepared, year / 2, has_blizzard: true) == 0
}

test "top-ups save over a third of the driving" {
  set_time_limit(120s)
  var sharing = Valley(1), waiting = Valley(1)
  waiting.offers_top_ups = false
  _ = (barns_emptied(edit sharing, year), barns_emptied(edit waiting, year))
  (some(thrifty), some(wasteful)) = (sharing.tally.paces_per_bale(), waiting.tally.paces_per_bale())
    else panic("nothing was delivered")
  expect 8 < thrifty < wasteful * 2 / 3
}

test "wagons take a bridge once it's drawn, and never crossed there before" {
  var bridged = Valley(1), unbridged = Valley(1)

  // Rounds serve both banks here, and have had to go the long way round.
  crossing = bridged.district.land.river_at(900)
  banks = [crossing - vec2(0, 80), crossing + vec2(0, 80)].map(side => {
    lanes = bridged.district.lanes
    lanes.place_of(lanes.junction_near(side, 200) else panic("no lane is near"))
  })

  bridged.lay_lane([banks[0], crossing, banks[1]])
  expect is_passed(crossing, edit bridged) and not is_passed(crossing, edit unbridged)
}

// Whether any wagon comes by a place in the next ten days.
fn is_passed(place: Vec2, edit valley: Valley) -> Bool {
  for _ in 0..10 * ticks_per_day {
    _ = valley.tick()
    now = F64(valley.trade.now)
    if valley.wagons.any(wagon => (wagon.journey.place_at(now) - place).length() < 12) {
      return true
    }
  }

  false
}

test "stacks that are all asked for in one place stand apart, with no lane through a yard" {
  var valley = Valley(1)
  for _ in 0..6 { _ = place_free_stack(edit valley, vec2(560, 640)) }
  District { stacks, lanes, .. } = valley.district
  expect stacks.size > 7
  for number, at in stacks {
    expect stacks[..number].all(other => (other - at).length() > 2 * yard_radius + 14)
    expect lanes.junction_near(at, yard_radius - 1) is none
  }
}

// The barns that a lane runs into. It's drawn over two paces wide on each side.
fn barns_run_over(district: District) -> List<Text> {
  district.farms
    .filter(
      farm => district.lanes.stretches.any(
        stretch => to_line(farm.at, stretch.from, stretch.to) < farm.radius() + 2
      )
    )
    .map(farm => farm.name)
}

test "in the first valley, no stack's track runs through a barn" {
  expect barns_run_over(Valley(1).district) == []
}

test "in any valley and wherever stacks are placed, no lane runs through a barn or a yard" (
  seed: u8,
  places: [(u8, u8); 6],
) {
  set_time_limit(120s)
  var valley = Valley(Int(seed) + 1)
  for (x, y) in places {
    _ = place_free_stack(edit valley, vec2(F32(x) * 6.25, F32(y) * 3.9))
  }

  District { stacks, lanes, .. } = valley.district
  expect barns_run_over(valley.district) == []
  expect stacks.all(at => lanes.junction_near(at, yard_radius - 1) is none)
}

test "the player's lane goes where it's drawn, even through a barn and a stack" {
  var valley = Valley(1)
  (farm, stack) = (copy valley.district.farms[7], valley.district.stacks[0])
  for at in [farm.at, stack] { valley.lay_lane([at - vec2(60, 0), at, at + vec2(60, 0)]) }
  expect barns_run_over(valley.district).has(farm.name)
  expect valley.district.lanes.stretches.any(
    stretch => to_line(stack, stretch.from, stretch.to) < 2
  )
}

test "the paces per bale are those that were driven, with each day counting a little less" {
  var valley = Valley(1), paces = 0.0, bales = 0.0
  for tick in 0..10 * ticks_per_day {
    before = valley.wagons.map(wagon => wagon.journey.place_at(F64(tick)))
    delivered = valley.tick().sum(made => made.bales)

    // A week's age leaves a tick's work with 1/e of its weight.
    weight = (F64(tick) / (7 * 96)).exp()
    bales += F64(delivered) * weight
    for number, wagon in valley.wagons {
      paces += F64((wagon.journey.place_at(F64(tick + 1)) - before[number]).length()) * weight
    }
  }

  expect valley.tally.paces_per_bale() is some(shown) and (shown - paces / bales).abs() < 0.01
}

test "a barn that no wagon is coming to is shown as urgent just if it has five days or less" {
  var valley = Valley(1), waiting = 0
  for _ in 0..4 * ticks_per_day {
    _ = valley.tick()
    booked = Set.of(valley.trade.rounds.flat_map(round => round.stops.map(stop => stop.barn)))
    for number, status in valley.statuses() {
      if booked.has(number) { continue }
      is_urgent = valley.trade.ledger.barns[number].ticks_left(0) <= 5 * 96
      expect status == if is_urgent { Status.urgent } else { :stocked }
      if is_urgent { waiting += 1 }
    }
  }

  expect waiting > 0
}

test "a barn that turns urgent while it waits for a top-up is still shown as awaiting one" {
  var valley = Valley(1), turned_urgent = 0
  for _ in 0..4 * ticks_per_day {
    _ = valley.tick()
    statuses = valley.statuses()
    for stop in valley.trade.rounds.flat_map(round => round.stops) {
      if stop.purpose != :top_up { continue }
      expect statuses[stop.barn] == :top_up_coming
      if valley.ticks_left(stop.barn) <= 5 * 96 { turned_urgent += 1 }
    }
  }

  expect turned_urgent > 0
}

test "a valley has its six stacks, even if there's no room where one usually stands" {
  expect Valley(each(552, 1648, 1868, 1999)).district.stacks.size == 6
}

test "there's a limit to the stacks" {
  var valley = Valley(1)
  for k in 0..40 {
    _ = place_free_stack(edit valley, vec2(200 + F32(k % 10) * 130, 200 + F32(k / 10) * 200))
  }

  expect valley.district.stacks.size == 12 and valley.wagons.size == 36
}

test "the fields send each stack 96 bales a day, unless it's full" {
  var valley = Valley(1)
  expect place_free_stack(edit valley, vec2(560, 640), bales: 0)
  before = valley.trade.ledger.baled
  for _ in 0..96 { _ = valley.tick() }

  // The first six stacks are full for one tick, until their wagons have loaded.
  expect valley.trade.ledger.baled - before == 6 * 95 + 96
}

test "a new stack starts with just enough to load its three wagons" {
  var valley = Valley(1)
  valley.buy_stack(vec2(560, 640))
  _ = valley.tick()
  expect valley.trade.ledger.wagons[18..] == [150, 150, 150] and valley.trade.ledger.stacks[6] == 1
}

data Move { kind: MoveKind, x: u8, y: u8, then_ticks: u8 }
type MoveKind = lane | stack | cold | lofts | toggle_top_ups

fn Move.play(self, edit valley: Valley) {
  at = vec2(F32(@x) * 7 - 90, F32(@y) * 4.5 - 70)
  match @kind {
    :lane => valley.lay_lane([at, vec2(at.y, at.x / 2)])
    :stack => _ = place_free_stack(edit valley, at)
    :cold => valley.bring_cold(at)
    :lofts => for barn in Int(@x)..Int(@x) + 20 {
      valley.buy_loft(barn) catch _ {}
    }
    :toggle_top_ups => valley.offers_top_ups = not valley.offers_top_ups
  }
}

// The proofs take the timetable on trust, so this checks that the wagons can really keep to it.
fn tick_and_check(edit valley: Valley) {
  now = F64(valley.trade.now)
  before = valley.wagons.map(wagon => wagon.journey.place_at(now))
  ledger = copy valley.trade.ledger
  deliveries = valley.tick()
  check_loading(valley, ledger, deliveries)
  for made in deliveries {
    gate = valley.district.lanes.place_of(valley.district.farms[made.barn].gate)
    expect (before[made.wagon] - gate).length() < 0.01
  }

  for number, wagon in valley.wagons {
    at = wagon.journey.place_at(now + 1)
    expect (at - before[number]).length() < journey.pace + 0.01
    has_just_set_out = wagon.journey.waypoints[0].time == now + 1
    if has_just_set_out { expect keeps_to_lanes(wagon.journey, valley.district.lanes) }
    if wagon.returns <= valley.trade.now {
      expect (at - valley.district.lanes.place_of(wagon.home)).length() < 0.01
      expect valley.trade.rounds[number].stops.is_empty()
    }
  }

  booked = valley.trade.rounds.flat_map(round => round.stops.map(stop => stop.barn))
  expect Set.of(booked).size == booked.size
}

fn keeps_to_lanes(journey: Journey, lanes: Lanes) -> Bool {
  every k in 1..journey.waypoints.size {
    (from, to) = (journey.waypoints[k - 1].at, journey.waypoints[k].at)
    from == to
      or lanes.stretches.has(Stretch { from, to })
      or lanes.stretches.has(Stretch { from: to, to: from })
  }
}

// The proofs know a wagon's stack only by its number, so this goes by where things are on the map.
// Whatever has left a stack in the last tick is now on the wagons that stand in its yard.
fn check_loading(valley: Valley, before: Ledger, deliveries: [Delivery]) {
  after = valley.trade.ledger
  var taken = List.filled(before.stacks.size, 0)
  for number, wagon in valley.wagons {
    unloaded = deliveries.filter(made => made.wagon == number).sum(made => made.bales)
    loaded = after.wagons[number] + unloaded - before.wagons[number]
    if loaded == 0 { continue }

    at = wagon.journey.place_at(F64(valley.trade.now))
    yard = valley.district.stacks.find_where(stack => (stack - at).length() < yard_radius + 0.01)
      else panic("wagon {number} has loaded out on the lanes")
    taken[yard] += loaded
  }

  for stack, bales in before.stacks {
    expect after.stacks[stack] == min(bales + 1, 900) - taken[stack]
  }
}

test "wagons that come home load from the stack where they stand, even when it runs low" {
  set_time_limit(120s)
  var valley = Valley(each(1, 2))
  expect place_free_stack(edit valley, vec2(560, 640), bales: 100)
  for _ in 0..10 * ticks_per_day { tick_and_check(edit valley) }
}

test "whatever the player does, wagons drive the lanes at their pace from their stack to each gate" (
  seed: u8,
  moves: [Move; 5],
) {
  set_time_limit(120s)
  var valley = Valley(Int(seed) + 1)
  for move in moves {
    move.play(edit valley)
    for _ in 0..move.then_ticks { tick_and_check(edit valley) }
  }
}
