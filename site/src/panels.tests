import test_tabs { css }
import ./viewer { Viewer }

with test_tabs

test "the panels give the date, the promise and the ledger's own figures" {
  set_time_limit(5m)
  var viewer = Viewer()
  viewer.watch(40ms)
  (tab, valley) = (viewer.tab, viewer.world.valley)
  expect tab.texts(css(".masthead p")) == ["Day 2, Autumn", "No barn has ever run out."]

  ledger = valley.trade.ledger
  bales = [
    ledger.stacks.sum(),
    ledger.wagons.sum(),
    ledger.barns.sum(barn => barn.bales),
    ledger.used,
    ledger.baled,
  ]
  expect tab.texts(css(".accounts dt"))
    == ["In stacks", "On wagons", "In barns", "Used", "Bales in all"]
  expect tab.texts(css(".accounts dd")) == bales.map(count => count.with_commas())
  expect tab.texts(css(".thrift"))
    == ["{(valley.tally.paces_per_bale() else 0).to_fixed(1)} paces driven per bale"]

  urgent = valley.statuses().count(status => status == :urgent)
  top_ups = valley.trade.rounds.sum(round => round.stops.count(stop => stop.purpose == :top_up))
  expect tab.texts(css(".key span")) == ["{urgent} urgent", "{top_ups} to top up early"]
}
