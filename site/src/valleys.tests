// Helpers for tests that run a valley without the page.
import ./rules/books { Year }
import ./subject { Subject }
import ./valley/names
import ./valley/valley { Valley }

pub fn run_to_day(day: Int, edit valley: Valley) {
  while valley.trade.now < (day - 1) * 96 { _ = valley.tick() }
}

// The first valley, as the player first sees it.
pub fn on_day_two() -> Valley {
  var valley = Valley(1)
  run_to_day(2, edit valley)
  valley
}

pub fn barn_of(name: Str, valley: Valley) -> Int {
  valley.district.farms.find_where(farm => farm.name == name) else panic("no such farm")
}

// The lines on the card of the barn that has this name.
pub fn card_of(name: Str, valley: Valley) -> List<Text> {
  Subject.barn(barn_of(name, valley)).card(valley).lines
}

// Runs the valley until this day begins, and describes each call at one barn.
pub fn calls_at(name: Str, until_day: Int, edit valley: Valley) -> List<Text> {
  barn = barn_of(name, valley)
  var calls = List<Text>()
  while valley.trade.now < (until_day - 1) * 96 {
    day = valley.trade.now / 96 + 1
    for made in valley.tick().filter(made => made.barn == barn) {
      (horse, left) = (names.horse(made.wagon), valley.trade.ledger.barns[barn].bales)
      calls.push("day {day}: {horse}, {made.purpose.name}, {made.bales} to make {left}")
    }
  }

  calls
}

// The opening purse, sales, wages, forfeits, building, the closing purse and the profit.
pub fn accounts_of(year: Year) -> List<Int> {
  [
    year.opening,
    year.sales,
    year.wages,
    year.forfeits,
    year.building,
    year.closing(),
    year.profit(),
  ]
}
