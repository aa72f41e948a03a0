// One tick of the valley: the weather, the deliveries, the harvest, the loading and the dispatcher.
part of valley

// What the fields send to each stack in a tick.
const bales_harvested = 1

pub fn Valley.tick(edit self) -> List<Delivery> {
  spec before = old @trade.ledger
  claim @trade.now == old @trade.now + 1

  // The fields send one bale to each stack that isn't full.
  claim @trade.ledger.baled == before.baled + before.stacks.sum(sent_to)

  // A stack's bales go only to its own wagons, and theirs come only from it.
  claim every stack, bales in before.stacks {
    held_by(stack, @trade.ledger) + delivered_by(stack, result)
      == held_by(stack, before) + sent_to(bales)
  }

  // A wagon that's out takes on nothing, and one that's home is filled as far as its stack allows.
  claim every number, wagon in old @wagons {
    if wagon.returns > @trade.now {
      @trade.ledger.wagons[number] == before.wagons[number] - unloaded_from(number, result)
    } else {
      @trade.ledger.wagons[number] == wagon_capacity or @trade.ledger.stacks[wagon.stack] == 0
    }
  }

  // Each barn has the weather of the place where it stands.
  claim every barn, farm in old @district.farms { @chills[barn] == @weather.chill_at(farm.at) }
  claim every number, barn in before.barns {
    if result.all(made => made.barn != number) {
      @trade.ledger.barns[number].wear_left()
        == max(barn.wear_left() - wear_per_tick(@chills[number]), 0)
    }
  }

  // The dispatcher goes by that same weather.
  claim dispatcher.dispatch(chills: @chills) called and dispatcher.dispatch.calls.size == 1

  // The tick goes into the accounts of the year that it began in.
  spec was = old @books.this_year
  spec wagons_out = (old @wagons).count(wagon => wagon.returns > old @trade.now)
  claim {
    spec entered = if was.number == @books.this_year.number {
      @books.this_year
    } else {
      @books.finished[was.number - 1]
    }

    entered.sales == was.sales + 4 * (@trade.ledger.used - before.used)
      and entered.wages == was.wages + wagons_out
      and entered.forfeits
        == was.forfeits + 100 * (@books.shortages.size - old @books.shortages.size)
      and entered.building == was.building
  }

  // A barn costs one forfeit as its last bale goes, and no more while it stands empty.
  claim every number, barn in before.barns {
    spec has_run_out = barn.bales > 0 and @trade.ledger.barns[number].bales == 0
    @books.times_out(number) == old @books.times_out(number) + (if has_run_out { 1 } else { 0 })
  }

  // A valley's claims don't hold partway through a tick, so each helper is given only some fields.
  opening = copy @trade.ledger
  @weather.tick(@trade.now, edit @rng)
  @chills = chills_at(@district.farms, @weather)
  deliveries = @trade.tick(@chills)
  keep_books(edit @books, opening, @trade, @wagons)
  keep_tally(edit @tally, deliveries, @trade, @wagons)

  bring_in_harvest(edit @trade)
  load_waiting_wagons(edit @trade, @wagons)
  dispatcher.dispatch(edit @trade, edit @district, edit @wagons, @chills, @offers_top_ups)
  deliveries
}

fn chills_at(farms: [Farm], weather: Weather) -> List<Chill> {
  farms.map(farm => weather.chill_at(farm.at))
}

// What the fields owe a stack that has this many bales.
spec fn sent_to(bales: Int) -> Int {
  if bales < stack_capacity { 1 } else { 0 }
}

// The bales in a stack and on its three wagons.
spec fn held_by(stack: Int, ledger: Ledger) -> Int {
  (first, cargoes) = (3 * stack, ledger.wagons)
  ledger.stacks[stack] + cargoes[first] + cargoes[first + 1] + cargoes[first + 2]
}

spec fn delivered_by(stack: Int, deliveries: [Delivery]) -> Int {
  unloaded_from(3 * stack, deliveries)
    + unloaded_from(3 * stack + 1, deliveries)
    + unloaded_from(3 * stack + 2, deliveries)
}

fn bring_in_harvest(edit trade: Trade) {
  spec before = old trade.ledger
  claim trade.ledger.stacks == before.stacks.map(bales => bales + sent_to(bales))
  claim trade.ledger.baled == before.baled + before.stacks.sum(sent_to)

  for stack in 0..trade.ledger.stacks.size { trade.harvest(stack, bales_harvested) }
}

fn load_waiting_wagons(edit trade: Trade, wagons: [Wagon]) {
  proved require wagons.size == trade.ledger.wagons.size == 3 * trade.ledger.stacks.size
  proved require every number, wagon in wagons { wagon.stack == number / 3 }
  claim every stack in 0..old trade.ledger.stacks.size {
    held_by(stack, trade.ledger) == held_by(stack, old trade.ledger)
  }

  claim every number, wagon in wagons {
    if wagon.returns > trade.now {
      trade.ledger.wagons[number] == old trade.ledger.wagons[number]
    } else {
      trade.ledger.wagons[number] == wagon_capacity or trade.ledger.stacks[wagon.stack] == 0
    }
  }

  for number, wagon in wagons {
    if wagon.returns <= trade.now { trade.load(number, wagon.stack) }
  }
}
