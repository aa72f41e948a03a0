// Barn 0 is nearly empty, and is sure to last 29 ticks. Barn 1 is half full.
fn trade_with(cargo: Size) -> Trade {
  var trade = Trade([Barn(20, 3, 1200), Barn(30, 15, 1200)])
  (stack, wagon) = (trade.add_stack(), trade.add_wagon())
  trade.harvest(stack, cargo)
  trade.load(wagon, stack)
  trade
}

const rescue = Proposal { wagon: 0, barn: 0, purpose: :urgent, position: 0, arrives: 20, delay: 0 }

fn call_on_the_way(delay: Size) -> Proposal {
  Proposal { wagon: 0, barn: 1, purpose: :top_up, position: 0, arrives: 10, delay }
}

test "a top-up on the way gets only the leftovers, and the urgent barn is filled in time" {
  var trade = trade_with(24)
  expect trade.book(rescue) and trade.book(call_on_the_way(9))

  var deliveries = List<(Int, Int, Int)>()
  for tick in 0..40 {
    for made in trade.tick([100, 100]) { deliveries.push((tick, made.barn, made.bales)) }
    expect trade.ledger.barns[0].bales > 0
  }

  expect deliveries == [(10, 1, 4), (29, 0, 19)]
}

test "a top-up is refused if the hardest frost would empty the urgent barn first" {
  var trade = trade_with(100)
  expect trade.book(rescue) and not trade.book(call_on_the_way(10))
}

test "an urgent barn isn't booked on a wagon that can't fill it" {
  var trade = trade_with(19)
  expect not trade.book(rescue)
}

// Each barn that's called at in the next forty mild ticks, and the bales that it takes.
fn deliveries_by(take trade: Trade) -> List<(Int, Int)> {
  var deliveries = List<(Int, Int)>()
  for _ in 0..40 {
    deliveries.append(trade.tick([0, 0]).map(made => (made.barn, made.bales)))
  }

  deliveries
}

test "an urgent barn's new loft is filled, out of what a top-up ahead of it would have had" {
  var trade = trade_with(34)
  expect trade.book(rescue) and trade.book(call_on_the_way(9))
  expect deliveries_by(trade) == [(1, 14), (0, 17)]

  trade.add_loft(0)
  expect deliveries_by(trade) == [(1, 4), (0, 27)]
}

test "a wagon needs ten bales to spare for an urgent barn's loft, and none for any other's" {
  (cargo, blocking) = each((29, some(0)), (30, none))
  var trade = trade_with(Size(cargo))
  expect trade.wagon_blocking_loft(0) is none
  expect trade.book(rescue)
  expect trade.wagon_blocking_loft(0) == blocking and trade.wagon_blocking_loft(1) is none
}

test "with a top-up on its round, a wagon needs an eleventh bale to spare for the loft" {
  (cargo, blocking) = each((20, some(0)), (29, some(0)), (30, some(0)), (31, none))
  var trade = trade_with(Size(cargo))
  expect trade.book(rescue) and trade.book(call_on_the_way(9))
  expect trade.wagon_blocking_loft(0) == blocking and trade.wagon_blocking_loft(1) is none
}
