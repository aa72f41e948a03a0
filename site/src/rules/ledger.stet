// Where every bale is. Stacks, wagons and barns are known by their positions in these lists. Other
// modules can read the lists, but can only move bales by the methods here.
import ./barn { Barn, Chill }

pub const stack_capacity = 900
pub const wagon_capacity = 150

// `baled` counts every bale that there has ever been.
pub type Ledger {
  pub readonly stacks: List<Int> = [],
  pub readonly wagons: List<Int> = [],
  pub readonly barns: List<Barn>,
  pub readonly used: Int = 0,
  pub readonly baled: Int,
}
  // Every bale is in a stack, on a wagon, in a barn or used.
  claim @baled == @stacks.sum() + @wagons.sum() + @barns.sum(barn => barn.bales) + @used
  claim every bales in @stacks { 0 <= bales <= stack_capacity }
  claim every bales in @wagons { 0 <= bales <= wagon_capacity }
  claim @used >= 0

pub fn Ledger.new(take barns: List<Barn>) -> Ledger {
  Ledger { baled: barns.sum(barn => barn.bales), barns }
}

// A stack starts empty, and so does a wagon. Each of these returns the newcomer's number.
pub fn Ledger.add_stack(edit self) -> Int {
  @stacks.push(0)
  @stacks.size - 1
}

pub fn Ledger.add_wagon(edit self) -> Int {
  @wagons.push(0)
  @wagons.size - 1
}

// Brings new bales from the fields to a stack, as far as it has room. Nothing else makes a bale.
pub fn Ledger.harvest(edit self, stack: Int, bales: Size) {
  added = min(bales, stack_capacity - @stacks[stack])
  @stacks[stack] += added
  @baled += added
}

// Fills a wagon from a stack, as far as the stack allows.
pub fn Ledger.load(edit self, wagon: Int, stack: Int) {
  claim @baled == old @baled and @used == old @used

  moved = min(@stacks[stack], wagon_capacity - @wagons[wagon])
  @stacks[stack] -= moved
  @wagons[wagon] += moved
}

// Offers a barn some of a wagon's bales, and returns how many it took. The rest stay on the wagon.
pub fn Ledger.deliver(edit self, wagon: Int, barn: Int, offered: Int) -> Int {
  require 0 <= offered <= @wagons[wagon]
  claim result == min(offered, old @barns[barn].room())
  claim @barns[barn].bales == old @barns[barn].bales + result
  claim @baled == old @baled and @used == old @used

  accepted = @barns[barn].accept(offered)
  @wagons[wagon] -= accepted
  accepted
}

// Lets one tick pass in every barn. `chills` has the weather at each.
pub fn Ledger.bed_down(edit self, chills: [Chill]) {
  require chills.size == @barns.size
  claim @baled == old @baled and @used >= old @used
  claim every at, barn in old @barns { barn.room() <= @barns[at].room() <= barn.room() + 1 }

  for at in 0..@barns.size { @used += @barns[at].bed_down(chills[at]) }
}
