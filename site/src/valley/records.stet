// What each tick adds to the books and to the tally.
part of valley

// Enters the tick that the trade has just made. `before` is the ledger as that began.
fn keep_books(edit books: Books, before: Ledger, trade: Trade, wagons: [Wagon]) {
  began = trade.now - 1
  books.enter(
    trade.ledger.used - before.used,
    wagons.count(wagon => wagon.returns > began),
    shortages_between(before, trade.ledger, day_of(began)),
  )
  if trade.now % ticks_per_year == 0 { books.close_year() }
}

// The barns that had straw, and now have none.
fn shortages_between(before: Ledger, after: Ledger, day: Int) -> List<Shortage> {
  claim every shortage in result { shortage.day == day }
  claim every number, barn in before.barns {
    result.count(shortage => shortage.barn == number)
      == (if barn.bales > 0 and after.barns[number].bales == 0 { 1 } else { 0 })
  }

  var shortages = List<Shortage>()
  for number, barn in before.barns {
    invariant every other, was in before.barns {
      shortages.count(shortage => shortage.barn == other)
        == (if other < number and was.bales > 0 and after.barns[other].bales == 0 { 1 } else { 0 })
    }

    if barn.bales > 0 and after.barns[number].bales == 0 {
      shortages.push(Shortage { barn: number, day })
    }
  }

  shortages
}

fn keep_tally(edit tally: Tally, deliveries: [Delivery], trade: Trade, wagons: [Wagon]) {
  now = F64(trade.now)
  var paces: F32 = 0
  for wagon in wagons {
    paces += (wagon.journey.place_at(now) - wagon.journey.place_at(now - 1)).length()
  }

  has_empty_barn = trade.ledger.barns.any(barn => barn.bales == 0)
  tally.record(trade.now, F64(paces), deliveries.sum(made => made.bales), has_empty_barn)
}
