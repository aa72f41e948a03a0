import ./valley { Valley }

test "a round has an urgent barn, its top-ups aren't urgent, and top-ups are most of the stops" {
  var valley = Valley(1), urgent = 0, top_ups = 0
  for _ in 0..8 * ticks_per_day {
    was_home = valley.wagons.map(wagon => wagon.returns <= valley.trade.now + 1)
    _ = valley.tick()
    for wagon, round in valley.trade.rounds {
      if not was_home[wagon] or round.stops.is_empty() { continue }
      expect round.stops.any(stop => stop.purpose == :urgent)
      for stop in round.stops {
        ticks_left = valley.trade.ledger.barns[stop.barn].ticks_left(valley.chills[stop.barn])
        expect (stop.purpose == :urgent) == (ticks_left <= 5 * ticks_per_day)
        if stop.purpose == :urgent { urgent += 1 } else { top_ups += 1 }
      }
    }
  }

  expect top_ups > urgent > 20
}

test "with top-ups turned off, there are none" {
  var valley = Valley(1), made = 0
  valley.offers_top_ups = false
  for _ in 0..4 * ticks_per_day {
    for delivery in valley.tick() {
      expect delivery.purpose == :urgent
      made += 1
    }
  }

  expect made > 20
}
