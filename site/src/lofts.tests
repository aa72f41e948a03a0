// Lofts: what the page shows of them, and what they do to the rounds.
import shading { Vec2, vec2 }
import test_tabs { css, wait }
import ./picture/camera { Camera }
import ./valley/settlement { Farm }
import ./valley/calendar { ticks_per_year }
import ./valley/valley { Refusal, Valley }
import ./valleys { accounts_of, barn_of, calls_at, card_of, on_day_two, run_to_day }
import ./viewer { Viewer, is_dark, is_gold, is_red, is_white }
import ./world { World }

with test_tabs

const birchwick = vec2(583, 476)
const coldbank = vec2(1013, 508)
const fernridge = vec2(606, 447)

// Clicks once any earlier toast has gone, and returns what the page then says.
fn answer_to_click(viewer: Viewer, at: Vec2) -> List<Text> {
  wait(6s)
  viewer.click(at)
  wait(500ms)
  viewer.toasts()
}

fn farm_at(at: Vec2, viewer: Viewer) -> Farm {
  viewer.world.valley.district.farms.first_where(farm => (farm.at - at).length() < 1)
    else panic("no barn stands there")
}

// A place on the ring that goes round the barn that stands here.
fn ring_of(at: Vec2, viewer: Viewer) -> Vec2 {
  farm = farm_at(at, viewer)
  farm.at - vec2(farm.radius() + 6, 0)
}

test "a click gives a barn its one loft, and a click that can't build one says why" {
  set_time_limit(5m)
  var viewer = Viewer.paused()
  tab = viewer.tab
  tab.click("Loft")
  expect tab.attribute("Loft", "data-tip") == "Give barns lofts"
  expect viewer.money() == ["3,140 pence", "This loft costs 80"]
  expect answer_to_click(viewer, birchwick) == []
  with_loft: List<Text> = [
    "Birchwick barn",
    "It has 12 of 22 bales.",
    "It's forecast to be empty on day 19.",
    "It has a loft.",
    "No wagon is coming yet.",
  ]
  expect viewer.card() == with_loft and viewer.money() == ["3,060 pence", "This loft costs 80"]
  expect tab.texts(css(".stock dd"))[4] == "9,731"

  expect answer_to_click(viewer, vec2(20, 20)) == ["There's no barn there."]
  expect answer_to_click(viewer, vec2(1270, 730)) == ["There's no barn there."]
  expect answer_to_click(viewer, birchwick) == ["Birchwick barn has a loft already."]
  expect viewer.card() == with_loft and viewer.money()[0] == "3,060 pence"
  tab.click("Accounts")
  expect viewer.column(2) == ["Year 1 so far", "4,000", "624", "1,484", "0", "80", "3,060", "-860"]
}

test "even in a pause, a new loft's circle keeps its size, gets a roof and shows the whole" {
  set_time_limit(5m)
  var viewer = Viewer.paused()
  farm = farm_at(birchwick, viewer)
  (up, right) = (vec2(0, -farm.radius()), vec2(farm.radius(), 0))
  edge = [0.9, 1.05, 1.3].map(out => farm.at + right * F32(out))
  viewer.close_in_on(farm.at)
  viewer.redraw()
  edge_before = edge.map(at => viewer.color_at(at))
  expect is_gold(viewer.color_at(farm.at + up * 0.25))
  expect not is_white(viewer.color_at(farm.at + up))

  viewer.tab.click("Loft")
  viewer.click(farm.at)
  viewer.tab.hover("Look")
  viewer.redraw()
  expect is_dark(viewer.color_at(farm.at + up * 0.25))
  expect is_gold(viewer.color_at(farm.at - up * 0.05))
  expect is_white(viewer.color_at(farm.at + up))
  expect edge.map(at => viewer.color_at(at)) == edge_before
}

test "Tab, 5 and Enter give the barn at the sight a loft" {
  set_time_limit(5m)
  var viewer = Viewer.paused()
  forecast = "It's forecast to be empty on day 11."
  expect viewer.card()[..3] == ["Bramfield barn", "It has 11 of 27 bales.", forecast]
  viewer.press("5 enter")
  expect viewer.card()[..4]
    == ["Bramfield barn", "It has 11 of 37 bales.", forecast, "It has a loft."]
}

test "the last 80 pence buy a loft, and then the ring and the price are red" {
  set_time_limit(5m)
  var viewer = Viewer.nearly_spent()
  tab = viewer.tab
  viewer.press("2")
  viewer.stroke(vec2(634, 530), vec2(634, 560))
  tab.pointer_up()
  viewer.press("5")
  viewer.point_at(fernridge)
  viewer.redraw()
  expect is_gold(viewer.color_at(ring_of(fernridge, viewer)))
  expect viewer.money() == ["80 pence", "This loft costs 80"]
  expect answer_to_click(viewer, coldbank) == []
  expect viewer.card()[..2] == ["Coldbank barn", "It has 14 of 24 bales."]

  viewer.point_at(fernridge)
  viewer.redraw()
  expect is_red(viewer.color_at(ring_of(fernridge, viewer)))
  expect viewer.money() == ["0 pence", "This loft costs 80!"]
  expect answer_to_click(viewer, fernridge) == ["The purse can't pay the 80 pence for that."]
  expect viewer.card()[..2] == ["Fernridge barn", "It has 15 of 15 bales."]
  expect answer_to_click(viewer, coldbank) == ["Coldbank barn has a loft already."]
  expect answer_to_click(viewer, vec2(20, 20)) == ["There's no barn there."]
  expect viewer.money()[0] == "0 pence"
}

test "the page says so if the wagon on its way couldn't fill a loft" {
  set_time_limit(5m)
  var viewer = Viewer.paused()

  // It's day 14, and Punch has yet to make the stop that will leave it bales to spare.
  viewer.press("5 h")
  wait(24s)
  viewer.press("p")
  before = viewer.money()
  expect answer_to_click(viewer, vec2(349, 312)) == [
    "Punch's wagon is on its way to Bramhurst barn, with too few bales to fill a loft too. Try again once it has called.",
  ]
  expect viewer.money() == before and not viewer.card().has("It has a loft.")
}

test "the page says the same if the loft would leave a top-up with nothing" {
  set_time_limit(5m)
  var viewer = Viewer.paused()
  viewer.press("5 h")
  wait(23s)
  viewer.press("p")
  expect answer_to_click(viewer, vec2(199, 366)) == [
    "Punch's wagon is on its way to Withycombe barn, with too few bales to fill a loft too. Try again once it has called.",
  ]
  expect viewer.money()[0] == "6,070 pence"
}

// ## On a phone

// Brings a barn to the middle of the window by the keys, and reads its card.
fn card_by_keys(name: Str, edit viewer: Viewer) -> List<Text> {
  farm = copy viewer.world.valley.district.farms.first_where(farm => farm.name == name)
    else panic("no such farm")
  viewer.tab.focus(css("canvas"))
  viewer.press("shift+left")
  loop {
    off = viewer.camera.pixel_of(farm.at) - viewer.camera.middle()
    if off.x.abs() > 3 {
      viewer.press(if off.x < 0 { "shift+left" } else { "shift+right" })
    } else if off.y.abs() > 3 {
      viewer.press(if off.y < 0 { "shift+up" } else { "shift+down" })
    } else {
      return viewer.card()
    }
  }
}

test "a tap builds a loft, and a new valley has none" {
  set_time_limit(5m)
  var viewer = Viewer.phone_with("Loft")
  tab = viewer.tab
  viewer.tap(vec2(180, 320))
  expect viewer.money()[0] == "3,060 pence"
  expect card_by_keys("Bramfield", edit viewer)[..2] == ["Bramfield barn", "It has 11 of 37 bales."]

  tab.tap("New valley")
  expect tab.has_text(css("dialog"), "The lanes, stacks and lofts that you've added here")
  tab.tap("Move")
  (viewer.world, viewer.camera) = (World(2), Camera.filling(vec2(360, 640)))
  lines = card_by_keys("Bramfield", edit viewer)
  expect lines[0] == "Bramfield barn" and not lines.has("It has a loft.")
  tab.tap("Accounts")
  expect viewer.column(2)[5] == "0"
}

// ## Without the page

fn buy_loft(name: Str, edit valley: Valley) { valley.buy_loft(barn_of(name, valley)) }

test "a loft keeps its barn's forecast, is filled by the wagons, and counts as building" {
  set_time_limit(120s)
  var valley = on_day_two()
  forecast = "It's forecast to be empty on day 19."
  expect card_of("Birchwick", valley)[..2] == ["It has 12 of 12 bales.", forecast]
  expect not card_of("Birchwick", valley).has("It has a loft.")
  buy_loft("Birchwick", edit valley)
  expect card_of("Birchwick", valley)[..3] == ["It has 12 of 22 bales.", forecast, "It has a loft."]
  expect valley.books.purse == 3060 and valley.trade.ledger.baled == 9731

  expect calls_at("Birchwick", 41, edit valley)
    == ["day 13: Clover, urgent, 18 to make 22", "day 25: Bess, top_up, 10 to make 22"]
  expect valley.books.finished.map(accounts_of) == [[4000, 54_272, 40_648, 0, 80, 17_544, 13_624]]
}

test "a top-up fills a loft too" {
  set_time_limit(120s)
  var valley = on_day_two()
  buy_loft("Bramfield", edit valley)
  expect calls_at("Bramfield", 5, edit valley) == ["day 4: Violet, top_up, 29 to make 37"]
  run_to_day(41, edit valley)
  expect valley.books.finished.map(year => (year.wages, year.profit())) == [(40_733, 13_539)]
}

test "a wagon that's on its way to an urgent barn fills its new loft too" {
  var valley = on_day_two()
  buy_loft("Rushshaw", edit valley)
  expect card_of("Rushshaw", valley) == [
    "It has 3 of 23 bales.",
    "It's forecast to be empty on day 4.",
    "It has a loft.",
    "It's urgent, so Bess is due on day 2.",
  ]
  expect calls_at("Rushshaw", 3, edit valley) == ["day 2: Bess, urgent, 20 to make 23"]
}

test "a loft that the wagon on its way couldn't fill is refused, until that has called" {
  set_time_limit(120s)
  var valley = on_day_two()
  run_to_day(14, edit valley)
  expect card_of("Bramhurst", valley).has("It's urgent, so Punch is due on day 15.")
  before = copy valley
  expect buy_loft("Bramhurst", edit valley) fails Refusal.wagon_short("Punch", "Bramhurst")
  expect (valley.books, valley.trade) == (before.books, before.trade)

  // The purse's refusal comes first, as its red price has said it would.
  var poor = copy valley
  poor.buy_lane([vec2(0, 0), vec2(F32(poor.books.purse - 79) / 2, 0)])
  expect buy_loft("Bramhurst", edit poor) fails Refusal.too_dear(80)

  run_to_day(16, edit valley)
  buy_loft("Bramhurst", edit valley)
  expect card_of("Bramhurst", valley).has("It has a loft.")
}

test "a loft that would leave another barn's top-up with nothing is refused" {
  set_time_limit(120s)
  var valley = on_day_two()
  while valley.trade.now < 12 * 96 + 48 { _ = valley.tick() }
  expect valley.books.purse == 6070 and card_of("Foxcote", valley)[0] == "It has 7 of 12 bales."
  before = copy valley
  expect buy_loft("Withycombe", edit valley) fails Refusal.wagon_short("Punch", "Withycombe")
  expect (valley.books, valley.trade) == (before.books, before.trade)
  expect calls_at("Foxcote", 14, edit valley) == ["day 13: Punch, top_up, 4 to make 11"]
}

test "one loft may make a top-up smaller, but a second can't take the rest of it" {
  set_time_limit(120s)
  var valley = Valley(2)
  run_to_day(20, edit valley)
  expect valley.books.purse == 9793
  var left_alone = copy valley
  expect calls_at("Coldbrook", 21, edit left_alone) == ["day 20: Dobbin, top_up, 8 to make 23"]

  buy_loft("Birchbank", edit valley)
  expect buy_loft("Rushley", edit valley) fails Refusal.wagon_short("Dobbin", "Rushley")
  expect valley.books.purse == 9713
  expect calls_at("Coldbrook", 21, edit valley) == ["day 20: Dobbin, top_up, 4 to make 19"]
}

test "every top-up brings straw, even if each urgent barn is given a loft whenever it can be" {
  set_time_limit(120s)
  var valley = Valley(each(1..=4)), top_ups = 0
  for tick in 0..ticks_per_year {
    if tick > ticks_per_year / 4 {
      for stop in valley.trade.rounds.flat_map(round => round.stops) {
        if stop.purpose == :urgent {
          valley.buy_loft(stop.barn) catch _ {}
        }
      }
    }

    for made in valley.tick().filter(made => made.purpose == :top_up) {
      expect made.bales > 0
      top_ups += 1
    }
  }

  expect top_ups > 100 and valley.trade.ledger.barns.count(barn => barn.has_loft) > 50
}
