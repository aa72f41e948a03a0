import ../rules/barn { Bales, Barn }
import ./district { Plot, junction_along, straight_road }
import ./valley { Valley }

test "a round has an urgent barn, its top-ups aren't urgent, and top-ups are most of the stops" {
  var valley = Valley(1), urgent = 0, top_ups = 0
  for _ in 0..8 * ticks_per_day {
    was_home = valley.wagons.map(wagon => wagon.returns <= valley.trade.now + 1)
    _ = valley.tick()
    for wagon, round in valley.trade.rounds {
      if not was_home[wagon] or round.stops.is_empty() { continue }
      expect round.stops.any(stop => stop.purpose == :urgent)
      for stop in round.stops {
        ticks_left = valley.trade.ledger.barns[stop.barn].ticks_left(valley.chills[stop.barn])
        expect (stop.purpose == :urgent) == (ticks_left <= 5 * ticks_per_day)
        if stop.purpose == :urgent { urgent += 1 } else { top_ups += 1 }
      }
    }
  }

  expect top_ups > urgent > 20
}

test "with top-ups turned off, there are none" {
  var valley = Valley(1), made = 0
  valley.offers_top_ups = false
  for _ in 0..4 * ticks_per_day {
    for delivery in valley.tick() {
      expect delivery.purpose == :urgent
      made += 1
    }
  }

  expect made > 20
}

// ## On a straight road

// Each barn holds 30 bales, and a bale lasts 100 mild ticks. So with four bales a barn is urgent,
// and is sure to last 133 ticks.
data Customer { plot: Plot, bales: Bales, chill: Chill = 0, has_loft: Bool = false }

fn customer(along: F32, aside: F32 = 0, bales: Bales = 15, chill: Chill = 0) -> Customer {
  Customer { plot: Plot { along, aside }, bales, chill }
}

data Carter { along: F32 = 0, cargo: Size = 150, returns: Int = 0 }

// Dispatches once, and describes each wagon's round.
fn plan(customers: [Customer], carters: [Carter] = [Carter {}]) -> List<Text> {
  var road = straight_road(customers.map(customer => customer.plot)), wagons = List<Wagon>()
  var trade = Trade(customers.map(customer => Barn(30, customer.bales, 4000)))
  for barn, customer in customers {
    if customer.has_loft { trade.add_loft(barn) }
  }

  for carter in carters {
    (stack, home) = (trade.add_stack(), junction_along(carter.along))
    trade.harvest(stack, carter.cargo)
    trade.load(trade.add_wagon(), stack)
    journey = Journey(road.lanes.place_of(home), 0)
    wagons.push(Wagon { stack, home, journey, returns: carter.returns })
  }

  dispatch(edit trade, edit road, edit wagons, customers.map(customer => customer.chill), true)
  List.filled_by(wagons.size, number => {
    stops =
      trade.rounds[number].stops.map(stop => "{stop.purpose.name} {stop.barn} at {stop.arrives}, ")
    "{stops.join("")}home at {wagons[number].returns}"
  })
}

test "a top-up may add twelve ticks of driving, and not thirteen" {
  urgent = customer(100, bales: 4)
  expect plan([urgent, customer(50, aside: 6)]) == ["top_up 1 at 56, urgent 0 at 118, home at 224"]
  expect plan([urgent, customer(49.5, aside: 6.5)]) == ["urgent 0 at 100, home at 206"]
}

test "a barn beyond the end of the round is being passed only if it's as near" {
  urgent = customer(100, bales: 4)
  expect plan([urgent, customer(106)]) == ["top_up 1 at 106, urgent 0 at 118, home at 224"]
  expect plan([urgent, customer(107)]) == ["urgent 0 at 100, home at 206"]
}

test "no wagon sets out for top-ups alone, and cold can make a barn urgent" {
  expect plan([customer(20, bales: 5), customer(10)]) == ["home at 0"]
  expect plan([customer(20, bales: 14, chill: 100)]) == ["urgent 0 at 20, home at 46"]
  expect plan([customer(20, bales: 15, chill: 100)]) == ["home at 0"]
}

test "a barn on the way is topped up once a third of it is empty" {
  urgent = customer(100, bales: 4)
  expect plan([urgent, customer(50, bales: 20)]) == ["top_up 1 at 50, urgent 0 at 106, home at 212"]
  expect plan([urgent, customer(50, bales: 21)]) == ["urgent 0 at 100, home at 206"]
}

test "the leftovers go to the barns that take most for the least time, until all are wished for" {
  // Thirty bales are left over. Barn 1 is the emptiest neighbor, but is off the road.
  neighbors = [
    customer(20, aside: 6, bales: 6),
    customer(30, bales: 18),
    customer(40),
    customer(50),
  ]
  expect plan([customer(100, bales: 4)] + neighbors, [Carter { cargo: 60 }])
    == ["top_up 3 at 40, top_up 4 at 56, urgent 0 at 112, home at 218"]
}

test "a stop goes in where it adds least to the round" {
  // Barn 1 is booked first. Barn 2 could follow it, but the wagon would have to double back.
  expect plan([customer(100, bales: 4), customer(50, bales: 10), customer(47)])
    == ["top_up 2 at 47, top_up 1 at 56, urgent 0 at 112, home at 218"]
}

test "a top-up waits for the way home if the urgent barn can't spare the time, or is late already" {
  expect plan([customer(127, bales: 4), customer(50)])
    == ["top_up 1 at 50, urgent 0 at 133, home at 266"]
  expect plan([customer(128, bales: 4), customer(50)])
    == ["urgent 0 at 128, top_up 1 at 212, home at 268"]
  expect plan([customer(100, bales: 0), customer(50)])
    == ["urgent 0 at 100, top_up 1 at 156, home at 212"]
}

test "another urgent barn may add fifty ticks of driving, and not fifty-one" {
  first = customer(30, bales: 4)
  expect plan([first, customer(15, aside: 25, bales: 4)])
    == ["urgent 1 at 40, urgent 0 at 86, home at 122"]
  expect plan([first, customer(14.5, aside: 25.5, bales: 4)]) == ["urgent 0 at 30, home at 66"]
}

test "an empty barn is left for another wagon if this one would be over sixty ticks slower" {
  first = customer(40, bales: 0)
  expect plan([first, customer(13, bales: 0)]) == ["urgent 0 at 40, urgent 1 at 73, home at 92"]
  expect plan([first, customer(12.5, bales: 0)]) == ["urgent 0 at 40, home at 86"]
}

test "a wagon needs sixty bales to set out, and they go to the two barns that will be empty first" {
  urgent = [customer(10, bales: 4), customer(20, bales: 3), customer(30, bales: 2)]
  expect plan(urgent, [Carter { cargo: 59 }]) == ["home at 0"]
  expect plan(urgent, [Carter { cargo: 60 }]) == ["urgent 1 at 20, urgent 2 at 36, home at 72"]
}

fn with_loft(customer: Customer) -> Customer { Customer { ..customer, has_loft: true } }

test "a barn with a loft is topped up, and has bales set aside, as a barn of forty would" {
  urgent = customer(100, bales: 4)
  expect plan([urgent, with_loft(customer(50, bales: 26))])
    == ["top_up 1 at 50, urgent 0 at 106, home at 212"]
  expect plan([urgent, with_loft(customer(50, bales: 27))]) == ["urgent 0 at 100, home at 206"]

  pair = [customer(20, bales: 3), with_loft(customer(30, bales: 2))]
  expect plan(pair, [Carter { cargo: 69 }]) == ["urgent 1 at 30, home at 66"]
  expect plan(pair, [Carter { cargo: 70 }]) == ["urgent 0 at 20, urgent 1 at 36, home at 72"]
}

test "a barn gets the wagon that can be there soonest, even if that one is still out" {
  urgent = [customer(100, bales: 4)]
  expect plan(urgent, [Carter {}, Carter { along: 120 }])
    == ["home at 0", "urgent 0 at 20, home at 46"]
  expect plan(urgent, [Carter {}, Carter { along: 120, returns: 79 }])
    == ["home at 0", "home at 79"]
  expect plan(urgent, [Carter {}, Carter { along: 120, returns: 81 }])
    == ["urgent 0 at 100, home at 206", "home at 81"]
}

test "a wagon doesn't drive past an urgent barn to top up its neighbor" {
  // Barn 1 is too far from barn 0, but is next door to barn 2.
  urgent = [customer(30, bales: 4), customer(56, bales: 4), customer(55, bales: 4)]
  expect plan(urgent + [customer(58)])
    == ["top_up 3 at 58, urgent 1 at 66, urgent 2 at 73, urgent 0 at 104, home at 140"]
}

type Nearby = Int where 0 <= it <= 54

// There are bales and time for all five, and going 25 ticks farther adds 50 to the round.
test "an urgent barn is left off a round only if it's too far from the finished round" (
  places: [Nearby; 5],
) {
  round = plan(places.map(along => customer(F32(along), bales: 4)))[0]
  var farthest = 0, left_off = List<Int>()
  for barn, along in places {
    if round.contains("urgent {barn} at") {
      farthest = max(farthest, along)
    } else {
      left_off.push(along)
    }
  }

  expect left_off.all(along => along > farthest + 25)
}
