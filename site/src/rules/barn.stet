// One barn: the bales that it holds, and how fast its animals wear through them.

// How cold it is, from a mild day to the hardest frost.
pub type Chill = Int where 0 <= it <= 100

// Each tick, the animals put this much wear on the bale that they're lying on.
const mild_wear = 40
pub const hardest_wear = 120

pub fn wear_per_tick(chill: Chill) -> Int {
  claim mild_wear <= result <= hardest_wear
  claim if chill == 0 { result == mild_wear }
  claim if chill == 100 { result == 3 * mild_wear }

  mild_wear + (hardest_wear - mild_wear) * chill / 100
}

// No barn is larger than a wagonload, so one visit can always fill it.
pub type Bales = Int where 0 <= it <= 150

// A bale lasts at least one tick, and at most a few weeks.
pub type BaleLife = Int where hardest_wear <= it <= 100_000

pub const loft_bales = 10

// A bale is used up once it has taken `bale_life` of wear, and `wear` is what the present one has
// taken so far. `capacity` includes any loft.
pub type Barn {
  pub readonly capacity: Bales,
  pub readonly bales: Bales,
  pub readonly bale_life: BaleLife,
  pub readonly has_loft: Bool = false,
  wear: Int = 0,
}
  // A barn is never overfilled.
  claim @bales <= @capacity
  claim 0 <= @wear < @bale_life
  claim if @bales == 0 { @wear == 0 }
  claim every method except [add_loft] { (@capacity, @has_loft) == (old @capacity, old @has_loft) }

pub fn Barn.new(capacity: Bales, bales: Bales, bale_life: BaleLife) -> Barn {
  require bales <= capacity

  Barn { capacity, bales, bale_life }
}

pub fn Barn.room(self) -> Int {
  claim @bales + result == @capacity

  @capacity - @bales
}

pub fn Barn.add_loft(edit self) {
  proved require not @has_loft
  claim @has_loft and @capacity == old @capacity + 10
  claim identical(self, Barn { ..old self, capacity: @capacity, has_loft: true })

  @has_loft = true
  @capacity += loft_bales
}

// How much more wear it will take to empty the barn.
pub fn Barn.wear_left(self) -> Int { @bales * @bale_life - @wear }

// The forecast: how many ticks until the barn is empty, if the weather stays as it is.
pub fn Barn.ticks_left(self, chill: Chill) -> Int {
  claim result >= 0 and (result == 0) == (@bales == 0)

  @wear_left().ceil_div(wear_per_tick(chill))
}

// How many ticks the barn is sure to have straw for, whatever the weather does. It's -1 if the barn
// is empty already.
pub fn Barn.safe_ticks(self) -> Int {
  claim (result >= 0) == (@bales > 0)
  claim result == @ticks_left(100) - 1

  (@wear_left() + hardest_wear - 1) / hardest_wear - 1
}

// Takes as many of the offered bales as there's room for, and returns how many that was.
pub fn Barn.accept(edit self, offered: Int) -> Int {
  require offered >= 0
  claim result == min(offered, old @room())
  claim @bales == old @bales + result
  claim @safe_ticks() >= old @safe_ticks()

  accepted = min(offered, @room())
  @bales += accepted
  accepted
}

// Lets one tick pass, and returns how many bales were used up in it.
pub fn Barn.bed_down(edit self, chill: Chill) -> Int {
  claim 0 <= result <= 1
  claim @bales == old @bales - result
  claim @safe_ticks() >= old @safe_ticks() - 1
  claim @wear_left() == max(old @wear_left() - wear_per_tick(chill), 0)

  // The forecast counts down a tick at a time, and is 0 just when the barn is empty. So it's exact.
  claim @ticks_left(chill) == max(old @ticks_left(chill) - 1, 0)

  if @bales == 0 { return 0 }
  @wear += wear_per_tick(chill)
  if @wear < @bale_life { return 0 }

  @bales -= 1
  @wear = if @bales == 0 { 0 } else { @wear - @bale_life }
  1
}
