import shading { vec2 }
import test_tabs { css }
import ./report { Report }
import ./subject { Subject }
import ./valley/names
import ./viewer { Viewer, is_white }

with test_tabs

test "the panels give the date, the promise and the ledger's own figures" {
  set_time_limit(5m)
  var viewer = Viewer()
  viewer.watch(40ms)
  (tab, valley) = (viewer.tab, viewer.world.valley)
  expect tab.texts(css(".date, .promise")) == ["Day 2, Autumn", "No barn has ever run out."]

  ledger = valley.trade.ledger
  bales = [
    ledger.stacks.sum(),
    ledger.wagons.sum(),
    ledger.barns.sum(barn => barn.bales),
    ledger.used,
    ledger.baled,
  ]
  expect tab.texts(css(".stock dt"))
    == ["In stacks", "On wagons", "In barns", "Used", "Bales in all"]
  expect tab.texts(css(".stock dd")) == bales.map(count => count.with_commas())
  expect tab.texts(css(".thrift"))
    == ["{(valley.tally.paces_per_bale() else 0).to_fixed(1)} paces driven per bale"]

  urgent = valley.statuses().count(status => status == :urgent)
  top_ups = valley.trade.rounds.sum(round => round.stops.count(stop => stop.purpose == :top_up))
  expect tab.texts(css(".key span")) == ["{urgent} urgent", "{top_ups} to top up early"]
}

test "pointing at a barn shows its card, and traces the round that's coming to it" {
  set_time_limit(5m)
  var viewer = Viewer()
  valley = copy viewer.world.valley
  wagon = valley.trade.rounds.find_where(
    round => round.stops.last() is some(stop) and stop.arrives > 200
  ) else panic("no round is long")
  stops = valley.trade.rounds[wagon].stops
  farm = valley.district.farms[stops[stops.size - 1].barn]
  expect viewer.tab.count(css(".details")) == 0

  viewer.point_at(farm.at)
  viewer.watch(300ms)
  viewer.redraw()
  expect viewer.tab.texts(css(".details h2")) == ["{farm.name} barn"]
  expect viewer.tab.has_text(css(".details"), names.horse(wagon))
  expect is_white(viewer.color_at(valley.district.lanes.place_of(farm.gate)))

  viewer.point_at(vec2(560, 640))
  viewer.skip(1s)
  expect viewer.tab.count(css(".details")) == 0
  expect not is_white(viewer.color_at(valley.district.lanes.place_of(farm.gate)))
}

test "the forecast's red and mint bars are as tall as the barns that they count" {
  set_time_limit(5m)
  var viewer = Viewer()
  viewer.watch(40ms)
  outlook = Report(viewer.world.valley).outlook
  expect outlook.all(due => due.urgent + due.top_ups + due.others <= 40)

  // Forty barns would be 44 pixels tall.
  for day, bar in viewer.tab.bounding_boxes(css(".days .urgent")) {
    expect (bar.height - F64(outlook[day].urgent) * 1.1).abs() < 0.5
  }

  for day, bar in viewer.tab.bounding_boxes(css(".days .top_up")) {
    expect (bar.height - F64(outlook[day].top_ups) * 1.1).abs() < 0.5
  }

  expect viewer.tab.count(css(".days > div")) == 24
}

test "a tapped wagon's card stays up, and lists its stops" {
  set_time_limit(5m)
  var viewer = Viewer()
  viewer.tab.click("Pause")
  viewer.tab.click("Look")
  valley = copy viewer.world.valley
  wagon =
    valley.trade.rounds.find_where(round => round.stops.size > 4) else panic("no round is long")
  viewer.click(viewer.world.poses[wagon].at)
  viewer.tab.hover("Lane")

  card = Subject.wagon(wagon).card(valley)
  expect viewer.card() == [card.title] + card.lines
  expect viewer.tab.texts(css(".details li")) == card.calls.map(call => call.farm)
  expect viewer.tab.count(css(".details .urgent"))
    == card.calls.count(call => call.purpose == :urgent)
}
