// How the barns are doing.
part of valley

// The forecast: how many ticks until this barn is empty, in the weather that it has now.
pub fn Valley.ticks_left(self, barn: Int) -> Int {
  @trade.ledger.barns[barn].ticks_left(@chills[barn])
}

pub type Status = stocked | top_up_coming | urgent | empty

pub fn Valley.statuses(self) -> List<Status> {
  var statuses = List.filled(@chills.size, Status.stocked)
  for round in @trade.rounds {
    for stop in round.stops {
      statuses[stop.barn] = if stop.purpose == :urgent { :urgent } else { :top_up_coming }
    }
  }

  for number, barn in @trade.ledger.barns {
    if barn.bales == 0 {
      statuses[number] = :empty
    } else if statuses[number] == :stocked and @ticks_left(number) <= dispatcher.urgent_ticks {
      statuses[number] = :urgent
    }
  }

  statuses
}
