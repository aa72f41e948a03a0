test "bales go from the field to a stack, a wagon and a barn, and are used there" {
  var ledger = Ledger([Barn(20, 5, 120)])
  (stack, wagon) = (ledger.add_stack(), ledger.add_wagon())
  ledger.harvest(stack, 200)
  ledger.load(wagon, stack)
  expect ledger.deliver(wagon, 0, 40) == 15
  ledger.bed_down([100])

  expect ledger.stacks == [50] and ledger.wagons == [135]
  expect ledger.barns[0].bales == 19 and ledger.used == 1 and ledger.baled == 205
}

test "a full stack takes no more, and a low one gives what it has" {
  var ledger = Ledger([])
  (full, low, wagon) = (ledger.add_stack(), ledger.add_stack(), ledger.add_wagon())
  ledger.harvest(full, 5000)
  ledger.harvest(low, 7)
  ledger.load(wagon, low)
  expect ledger.stacks == [stack_capacity, 0] and ledger.wagons == [7]
}
