// The merchant's money, in whole pence: the purse, and each year's accounts.

const first_purse = 4000
const pence_per_bale = 4
const wage_per_tick = 1
const forfeit = 100

// One year's accounts. The first year is year 1, and `opening` is the purse as it began.
pub data Year {
  number: Int,
  opening: Int,
  sales: Int = 0,
  wages: Int = 0,
  forfeits: Int = 0,
  building: Int = 0,
}

// This leaves building out, so that years can be compared.
pub fn Year.profit(self) -> Int {
  claim result + @wages + @forfeits == @sales

  @sales - @wages - @forfeits
}

pub fn Year.closing(self) -> Int {
  claim result == left_by(self)

  @opening + @profit() - @building
}

spec fn left_by(year: Year) -> Int {
  year.opening + year.sales - year.wages - year.forfeits - year.building
}

// One time that a barn ran out.
pub data Shortage { barn: Int, day: Int }

pub type Books {
  pub readonly purse: Int = first_purse,
  pub readonly this_year: Year = Year { number: 1, opening: first_purse },
  pub readonly finished: List<Year> = [],
  pub readonly shortages: List<Shortage> = [],
}
  // Every penny is accounted for, and each year opens with what the one before it closed with.
  claim @purse == left_by(@this_year)
  claim follows(@this_year, @finished)
  claim every at, year in @finished { follows(year, @finished[..at]) }
  claim @finished.sum(year => year.forfeits) + @this_year.forfeits == 100 * @shortages.size
  // A year that's finished is never rewritten.
  claim every method except [close_year] { @finished == old @finished }

spec fn follows(year: Year, earlier: [Year]) -> Bool {
  year.number == earlier.size + 1
    and year.opening == (if earlier.is_empty() { 4000 } else { left_by(earlier[earlier.size - 1]) })
}

pub fn Books.new() -> Books { Books {} }

pub spec fn Books.all_sales(self) -> Int { @finished.sum(year => year.sales) + @this_year.sales }

pub spec fn Books.times_out(self, barn: Int) -> Int {
  @shortages.count(shortage => shortage.barn == barn)
}

// Enters one tick's trading, which may take the purse below zero.
pub fn Books.enter(edit self, bales_used: Size, wagons_out: Size, shortages: [Shortage]) {
  spec was = old @this_year
  claim @this_year.sales == was.sales + 4 * bales_used
  claim @this_year.wages == was.wages + wagons_out
  claim @this_year.forfeits == was.forfeits + 100 * shortages.size
  claim @this_year.building == was.building and @shortages == old @shortages + shortages

  (sales, wages) = (bales_used * pence_per_bale, wagons_out * wage_per_tick)
  forfeits = shortages.size * forfeit
  @purse += sales - wages - forfeits
  @this_year.sales += sales
  @this_year.wages += wages
  @this_year.forfeits += forfeits
  @shortages.extend(shortages)
}

// What costs nothing is never refused, even below zero.
pub fn Books.can_pay(self, price: Size) -> Bool {
  claim result == (price == 0 or @purse - price >= 0)

  price <= max(@purse, 0)
}

pub fn Books.pay_for_building(edit self, price: Size) {
  proved require @can_pay(price)
  claim @purse == old @purse - price and @shortages == old @shortages
  claim @this_year.building == old @this_year.building + price
  claim @this_year == Year { ..old @this_year, building: @this_year.building }

  @purse -= price
  @this_year.building += price
}

pub fn Books.close_year(edit self) {
  claim @finished == old @finished + [old @this_year]
  claim @this_year == Year { number: @this_year.number, opening: old @purse }
  claim @purse == old @purse and @shortages == old @shortages

  @finished.push(@this_year)
  @this_year = Year { number: @this_year.number + 1, opening: @purse }
}

// The finished year that made most profit. The earlier wins a tie.
pub fn Books.best_year(self) -> Year? {
  claim (result is none) == @finished.is_empty()
  claim if result is some(best) {
    @finished.has(best) and every year in @finished {
      year.profit() < best.profit()
        or (year.profit() == best.profit() and year.number >= best.number)
    }
  }

  var best = try @finished.first()
  for year in @finished {
    if year.profit() > best.profit() { best = year }
  }

  best
}
