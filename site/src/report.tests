import shading { vec2 }

expect describe_promise(0, none) == "No barn has ever run out."
expect describe_promise(1, 200) == "1 barn has run out!"
expect describe_promise(0, 200) == "No barn has run out since day 3."

expect describe_profit(Year { number: 1, opening: 0, wages: 12_918 }) == "a loss of 12,918 pence"
expect describe_profit(Year { number: 1, opening: 9, building: 5 }) == "a profit of 0 pence"

test "every barn is in the outlook, and those due within five days all have attention" {
  var valley = Valley(1)
  for _ in 0..300 { _ = valley.tick() }
  report = Report(valley)
  expect report.outlook.sum(due => due.urgent + due.top_ups + due.others) == 320
  expect report.outlook.sum(due => due.urgent) == report.urgent > 0
  expect report.outlook.sum(due => due.top_ups) == report.top_ups > 0
  expect report.outlook[..5].all(due => due.others == 0) and report.outlook[6].others > 0
}

test "each column of the outlook has the barns that would be empty that many days from now" {
  var valley = Valley(1)
  for _ in 0..300 { _ = valley.tick() }
  var expected = List.filled(24, 0)
  for barn in valley.trade.ledger.barns {
    var unvisited = copy barn, ticks = 0
    while unvisited.bales > 0 {
      _ = unvisited.bed_down(0)
      ticks += 1
    }

    expected[min(ticks / 96, 23)] += 1
  }

  expect Report(valley).outlook.map(due => due.urgent + due.top_ups + due.others) == expected
}

test "the broken promise is reported as soon as a barn is empty, and remembered afterward" {
  set_time_limit(120s)
  var valley = Valley(1)
  while valley.trade.ledger.barns.all(barn => barn.bales > 0) {
    expect not Report(valley).is_promise_broken and valley.trade.now < 4000
    for k in 0..40 {
      valley.bring_cold(vec2(F32(k % 8) * 200, 150 + F32(k / 8) * 180))
    }

    _ = valley.tick()
  }

  expect Report(valley).is_promise_broken
  for _ in 0..20 * ticks_per_day { _ = valley.tick() }
  expect Report(valley).promise.starts_with("No barn has run out since day")
}
