// The figures that the panels show.
import ./rules/books { Year }
import ./rules/ledger { Ledger }
import ./valley/calendar { Season, ticks_per_day }
import ./valley/valley { Status, Valley }

pub data Report {
  day: Int,
  season: Season,
  promise: Text,
  is_promise_broken: Bool,
  urgent: Int,
  top_ups: Int,
  stock: Stock,
  paces_per_bale: F64?,
  outlook: List<Due>,
  purse: Int,
  this_year: Year,
  last_year: Year?,
  best_year: Year?,
}

pub data Stock { in_stacks: Int, on_wagons: Int, in_barns: Int, used: Int, baled: Int }

// How many barns are forecast to be empty on one day, if no wagon came.
pub data Due { urgent: Int = 0, top_ups: Int = 0, others: Int = 0 }

pub const outlook_days = 24

pub fn Report.new(valley: Valley) -> Report {
  statuses = valley.statuses()
  empty = statuses.count(status => status == :empty)
  Report {
    day: calendar.day_of(valley.trade.now),
    season: calendar.season_of(valley.trade.now),
    promise: describe_promise(empty, valley.tally.last_empty_tick),
    is_promise_broken: empty > 0,
    urgent: statuses.count(status => status is :urgent | :empty),
    top_ups: statuses.count(status => status == :top_up_coming),
    stock: take_stock(valley.trade.ledger),
    paces_per_bale: valley.tally.paces_per_bale(),
    outlook: outlook_for(valley, statuses),
    purse: valley.books.purse,
    this_year: valley.books.this_year,
    last_year: valley.books.finished.last(),
    best_year: valley.books.best_year(),
  }
}

fn describe_promise(empty: Int, last_empty_tick: Int?) -> Text {
  if empty > 0 {
    return "{empty.with_noun("barn has", "barns have")} run out!"
  }

  tick = last_empty_tick else return "No barn has ever run out."
  "No barn has run out since day {calendar.day_of(tick)}."
}

pub fn describe_profit(year: Year) -> Text {
  "a {if year.profit() < 0 { "loss" } else { "profit" }} of {year.profit().abs().with_commas()} pence"
}

fn take_stock(ledger: Ledger) -> Stock {
  claim result.in_stacks + result.on_wagons + result.in_barns + result.used == result.baled
  claim result.in_stacks == ledger.stacks.sum() and result.on_wagons == ledger.wagons.sum()
  claim result.used == ledger.used and result.baled == ledger.baled

  Stock {
    in_stacks: ledger.stacks.sum(),
    on_wagons: ledger.wagons.sum(),
    in_barns: ledger.barns.sum(barn => barn.bales),
    used: ledger.used,
    baled: ledger.baled,
  }
}

fn outlook_for(valley: Valley, statuses: [Status]) -> List<Due> {
  var outlook = List.filled(outlook_days, Due {})
  for barn, status in statuses {
    edit due = outlook[min(valley.ticks_left(barn) / ticks_per_day, outlook_days - 1)]
    match status {
      :urgent | :empty => due.urgent += 1
      :top_up_coming => due.top_ups += 1
      :stocked => due.others += 1
    }
  }

  outlook
}
