// The first valley's money over whole years. The player acts just as day 2 begins.
import shading { vec2 }
import ./rules/books { Year }
import ./subject { Subject }
import ./valley/names
import ./valley/valley { Refusal, Valley }

fn run_to_day(day: Int, edit valley: Valley) {
  while valley.trade.now < (day - 1) * 96 { _ = valley.tick() }
}

fn on_day_two() -> Valley {
  var valley = Valley(1)
  run_to_day(2, edit valley)
  valley
}

// The opening purse, sales, wages, forfeits, building, the closing purse and the profit.
fn column(year: Year) -> List<Int> {
  [
    year.opening,
    year.sales,
    year.wages,
    year.forfeits,
    year.building,
    year.closing(),
    year.profit(),
  ]
}

test "left alone, the merchant does better in the first year than in the second" {
  set_time_limit(120s)
  var valley = on_day_two()
  expect column(valley.books.this_year) == [4000, 624, 1484, 0, 0, 3140, -860]
  expect valley.books.purse == 3140 and valley.books.best_year() is none

  run_to_day(81, edit valley)
  expect valley.books.finished.map(column) == [
    [4000, 54_272, 40_740, 0, 0, 17_532, 13_532],
    [17_532, 55_676, 42_391, 0, 0, 30_817, 13_285],
  ]
  expect valley.books.best_year()?.number == 1
}

fn barn_of(name: Str, valley: Valley) -> Int {
  valley.district.farms.find_where(farm => farm.name == name) else panic("no such farm")
}

fn card_of(name: Str, valley: Valley) -> List<Text> {
  Subject.barn(barn_of(name, valley)).card(valley).lines
}

test "without top-ups, barns run out, their cards keep count, and the year makes a loss" {
  set_time_limit(120s)
  var valley = on_day_two()
  valley.offers_top_ups = false
  run_to_day(17, edit valley)
  expect valley.books.this_year.forfeits == 0
  expect not card_of("Birchfield", valley).any(line => line.contains("run out"))

  run_to_day(18, edit valley)
  expect valley.books.this_year.forfeits == 200
  for name in ["Birchfield", "Hazelwick"] {
    expect card_of(name, valley).has("It has run out once, on day 17.")
  }

  run_to_day(22, edit valley)
  expect valley.books.purse == -274
  expect valley.buy_stack(vec2(560, 400)) fails Refusal.too_dear(1000)
  expect valley.buy_lane([vec2(634, 530), vec2(634, 536)]) fails Refusal.no_lane
  expect valley.buy_lane([vec2(634, 530), vec2(634, 550)]) fails Refusal.too_dear(40)
  valley.buy_lane([vec2(634, 530)])

  run_to_day(41, edit valley)
  expect valley.books.best_year().map(column) == [4000, 54_204, 65_222, 1900, 0, -8918, -12_918]
  expect card_of("Birchfield", valley).filter(line => line.contains("run out"))
    == ["It has run out once, on day 17."]

  // This barn's last bale goes in the day's last quarter of an hour.
  run_to_day(96, edit valley)
  expect card_of("Fernfield", valley).any(line => line.ends_with("on day 95."))

  run_to_day(136, edit valley)
  expect card_of("Larkcote", valley).has("It has run out twice, last on day 135.")
}

test "cold is free, and sells more straw" {
  set_time_limit(120s)
  var valley = on_day_two()
  valley.bring_cold(vec2(1132, 417))
  expect valley.books.purse == 3140
  run_to_day(41, edit valley)
  expect valley.books.finished.map(column) == [[4000, 54_488, 40_830, 0, 0, 17_658, 13_658]]
}

test "a dead end lowers the closing purse, and not the profit" {
  set_time_limit(120s)
  var valley = on_day_two()
  valley.buy_lane([vec2(634, 530), vec2(634, 756)])
  expect valley.books.purse == 2688
  run_to_day(41, edit valley)
  expect valley.books.finished.map(column) == [[4000, 54_272, 40_740, 0, 452, 17_080, 13_532]]
}

test "three good lanes save wages, and make the second year the best" {
  set_time_limit(120s)
  var valley = on_day_two()
  for (from, to, price) in [
    (vec2(1284, 293), vec2(1342, 305), 118),
    (vec2(944, 770), vec2(867, 775), 154),
    (vec2(847, 283), vec2(739, 115), 399),
  ] {
    before = valley.books.purse
    valley.buy_lane([from, to])
    expect valley.books.purse == before - price
  }

  run_to_day(81, edit valley)
  expect column(valley.books.finished[0]) == [4000, 54_272, 38_705, 0, 671, 18_896, 15_567]
  expect valley.books.best_year().map(best => (best.number, best.profit())) == (2, 19_000)
}

test "exactly enough is enough, and a refusal changes nothing" {
  var valley = on_day_two()
  for at in [vec2(560, 400), vec2(1060, 400), vec2(560, 780)] { valley.buy_stack(at) }
  expect valley.books.purse == 140 and valley.district.stacks.size == 9

  before = copy valley
  expect valley.buy_stack(vec2(1060, 760)) fails Refusal.too_dear(1000)
  expect valley.buy_stack(vec2(20, 20)) fails Refusal.no_room
  expect valley.buy_lane([vec2(634, 530), vec2(634, 601)]) fails Refusal.too_dear(142)
  expect (valley.books, valley.trade) == (before.books, before.trade)
  expect valley.district.lanes == before.district.lanes

  valley.buy_lane([vec2(634, 530), vec2(634, 600)])
  expect valley.books.purse == 0 and valley.district.lanes != before.district.lanes
}

test "a lane that's too short to lay is refused, and a stack can then stand just there" {
  var valley = on_day_two()
  expect valley.buy_lane([vec2(634, 530), vec2(644, 530)]) fails Refusal.no_lane
  valley.buy_stack(vec2(634, 530))
  expect valley.district.stacks[6] == vec2(634, 530) and valley.books.purse == 2140
}

test "going over any stretch of the valley's own lanes is refused" {
  set_time_limit(120s)
  var valley = on_day_two()
  for stretch in copy valley.district.lanes.stretches {
    expect valley.buy_lane([stretch.from, stretch.to]) fails Refusal.no_lane
  }
}

// ## Lofts

fn buy_loft(name: Str, edit valley: Valley) { valley.buy_loft(barn_of(name, valley)) }

// Runs the valley until this day begins, and describes each call at one barn.
fn calls_at(name: Str, until_day: Int, edit valley: Valley) -> List<Text> {
  barn = barn_of(name, valley)
  var calls = List<Text>()
  while valley.trade.now < (until_day - 1) * 96 {
    day = valley.trade.now / 96 + 1
    for made in valley.tick().filter(made => made.barn == barn) {
      (horse, left) = (names.horse(made.wagon), valley.trade.ledger.barns[barn].bales)
      calls.push("day {day}: {horse}, {made.purpose.name}, {made.bales} to make {left}")
    }
  }

  calls
}

test "a loft keeps its barn's forecast, is filled by the wagons, and counts as building" {
  set_time_limit(120s)
  var valley = on_day_two()
  forecast = "It's forecast to be empty on day 19."
  expect card_of("Birchwick", valley)[..2] == ["It has 12 of 12 bales.", forecast]
  expect not card_of("Birchwick", valley).has("It has a loft.")
  buy_loft("Birchwick", edit valley)
  expect card_of("Birchwick", valley)[..3] == ["It has 12 of 22 bales.", forecast, "It has a loft."]
  expect valley.books.purse == 3060 and valley.trade.ledger.baled == 9731

  expect calls_at("Birchwick", 41, edit valley)
    == ["day 13: Clover, urgent, 18 to make 22", "day 25: Bess, top_up, 10 to make 22"]
  expect valley.books.finished.map(column) == [[4000, 54_272, 40_648, 0, 80, 17_544, 13_624]]
}

test "a top-up fills a loft too" {
  set_time_limit(120s)
  var valley = on_day_two()
  buy_loft("Bramfield", edit valley)
  expect calls_at("Bramfield", 5, edit valley) == ["day 4: Violet, top_up, 29 to make 37"]
  run_to_day(41, edit valley)
  expect valley.books.finished.map(year => (year.wages, year.profit())) == [(40_733, 13_539)]
}

test "a wagon that's on its way to an urgent barn fills its new loft too" {
  var valley = on_day_two()
  buy_loft("Rushshaw", edit valley)
  expect card_of("Rushshaw", valley) == [
    "It has 3 of 23 bales.",
    "It's forecast to be empty on day 4.",
    "It has a loft.",
    "It's urgent, so Bess is due on day 2.",
  ]
  expect calls_at("Rushshaw", 3, edit valley) == ["day 2: Bess, urgent, 20 to make 23"]
}

test "a loft that the wagon on its way couldn't fill is refused, until that has called" {
  set_time_limit(120s)
  var valley = on_day_two()
  run_to_day(14, edit valley)
  expect card_of("Bramhurst", valley).has("It's urgent, so Punch is due on day 15.")
  before = copy valley
  expect buy_loft("Bramhurst", edit valley) fails Refusal.wagon_short("Punch", "Bramhurst")
  expect (valley.books, valley.trade) == (before.books, before.trade)

  // The purse's refusal comes first, as its red price has said it would.
  var poor = copy valley
  poor.buy_lane([vec2(0, 0), vec2(F32(poor.books.purse - 79) / 2, 0)])
  expect buy_loft("Bramhurst", edit poor) fails Refusal.too_dear(80)

  run_to_day(16, edit valley)
  buy_loft("Bramhurst", edit valley)
  expect card_of("Bramhurst", valley).has("It has a loft.")
}

test "a loft that would leave another barn's top-up with nothing is refused" {
  set_time_limit(120s)
  var valley = on_day_two()
  while valley.trade.now < 12 * 96 + 48 { _ = valley.tick() }
  expect valley.books.purse == 6070 and card_of("Foxcote", valley)[0] == "It has 7 of 12 bales."
  before = copy valley
  expect buy_loft("Withycombe", edit valley) fails Refusal.wagon_short("Punch", "Withycombe")
  expect (valley.books, valley.trade) == (before.books, before.trade)
  expect calls_at("Foxcote", 14, edit valley) == ["day 13: Punch, top_up, 4 to make 11"]
}

test "one loft may make a top-up smaller, but a second can't take the rest of it" {
  set_time_limit(120s)
  var valley = Valley(2)
  run_to_day(20, edit valley)
  expect valley.books.purse == 9793
  var left_alone = copy valley
  expect calls_at("Coldbrook", 21, edit left_alone) == ["day 20: Dobbin, top_up, 8 to make 23"]

  buy_loft("Birchbank", edit valley)
  expect buy_loft("Rushley", edit valley) fails Refusal.wagon_short("Dobbin", "Rushley")
  expect valley.books.purse == 9713
  expect calls_at("Coldbrook", 21, edit valley) == ["day 20: Dobbin, top_up, 4 to make 19"]
}
