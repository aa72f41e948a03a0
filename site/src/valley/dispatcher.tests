import ../rules/barn { Bales, Barn }
import ./district { Plot, junction_along, straight_road }
import ./valley { Valley }

test "a round has an urgent barn, its top-ups aren't urgent, and top-ups are most of the stops" {
  var valley = Valley(1), urgent = 0, top_ups = 0
  for _ in 0..8 * ticks_per_day {
    was_home = valley.wagons.map(wagon => wagon.returns <= valley.trade.now + 1)
    _ = valley.tick()
    for wagon, round in valley.trade.rounds {
      if not was_home[wagon] or round.stops.is_empty() { continue }
      expect round.stops.any(stop => stop.purpose == :urgent)
      for stop in round.stops {
        ticks_left = valley.trade.ledger.barns[stop.barn].ticks_left(valley.chills[stop.barn])
        expect (stop.purpose == :urgent) == (ticks_left <= 5 * ticks_per_day)
        if stop.purpose == :urgent { urgent += 1 } else { top_ups += 1 }
      }
    }
  }

  expect top_ups > urgent > 20
}

test "with top-ups turned off, there are none" {
  var valley = Valley(1), made = 0
  valley.offers_top_ups = false
  for _ in 0..4 * ticks_per_day {
    for delivery in valley.tick() {
      expect delivery.purpose == :urgent
      made += 1
    }
  }

  expect made > 20
}

// ## On a straight road

// Each barn holds 30 bales, and a bale lasts 100 mild ticks. So with four bales a barn is urgent,
// and is sure to last 133 ticks.
data Customer { plot: Plot, bales: Bales, chill: Chill = 0 }

fn customer(along: F32, aside: F32 = 0, bales: Bales = 15, chill: Chill = 0) -> Customer {
  Customer { plot: Plot { along, aside }, bales, chill }
}

data Carter { along: F32 = 0, cargo: Size = 150, returns: Int = 0 }

// Dispatches once, and describes each wagon's round.
fn plan(customers: [Customer], carters: [Carter] = [Carter {}]) -> List<Text> {
  var road = straight_road(customers.map(customer => customer.plot)), wagons = List<Wagon>()
  var trade = Trade(customers.map(customer => Barn(30, customer.bales, 4000)))
  for carter in carters {
    (stack, home) = (trade.add_stack(), junction_along(carter.along))
    trade.harvest(stack, carter.cargo)
    trade.load(trade.add_wagon(), stack)
    journey = Journey(road.lanes.place_of(home), 0)
    wagons.push(Wagon { stack, home, journey, returns: carter.returns })
  }

  dispatch(edit trade, edit road, edit wagons, customers.map(customer => customer.chill), true)
  List.filled_by(wagons.size, number => {
    stops =
      trade.rounds[number].stops.map(stop => "{stop.purpose.name} {stop.barn} at {stop.arrives}, ")
    "{stops.join("")}home at {wagons[number].returns}"
  })
}

test "a top-up may add twelve ticks of driving, and not thirteen" {
  urgent = customer(100, bales: 4)
  expect plan([urgent, customer(50, aside: 6)]) == ["top_up 1 at 56, urgent 0 at 118, home at 224"]
  expect plan([urgent, customer(49.5, aside: 6.5)]) == ["urgent 0 at 100, home at 206"]
}

test "a barn beyond the end of the round is being passed only if it's as near" {
  urgent = customer(100, bales: 4)
  expect plan([urgent, customer(106)]) == ["top_up 1 at 106, urgent 0 at 118, home at 224"]
  expect plan([urgent, customer(107)]) == ["urgent 0 at 100, home at 206"]
}
