// Where every bale is. Stacks, wagons and barns are known by their positions in these lists. Other
// modules can read the lists, but can only move bales by the methods here.
import ./barn { Barn, Chill, wear_per_tick }

pub const stack_capacity = 900
pub const wagon_capacity = 150

// `baled` counts every bale that there has ever been.
pub type Ledger {
  pub readonly stacks: List<Int> = [],
  pub readonly wagons: List<Int> = [],
  pub readonly barns: List<Barn>,
  pub readonly used: Int = 0,
  pub readonly baled: Int,
}
  // Every bale is in a stack, on a wagon, in a barn or used.
  claim @baled == @stacks.sum() + @wagons.sum() + @barns.sum(barn => barn.bales) + @used
  claim every bales in @stacks { 0 <= bales <= stack_capacity }
  claim every bales in @wagons { 0 <= bales <= wagon_capacity }
  claim @used >= 0
  // Only the fields make bales, and only the animals use them up.
  claim every method except [harvest] { @baled == old @baled }
  claim every method except [bed_down] { @used == old @used }

pub fn Ledger.new(take barns: List<Barn>) -> Ledger {
  Ledger { baled: barns.sum(barn => barn.bales), barns }
}

// A stack starts empty, and so does a wagon. Each of these returns the newcomer's number.
pub fn Ledger.add_stack(edit self) -> Int {
  claim @stacks == old @stacks + [0] and result == old @stacks.size
  claim identical(self, Ledger { ..old self, stacks: @stacks })

  @stacks.push(0)
  @stacks.size - 1
}

pub fn Ledger.add_wagon(edit self) -> Int {
  claim @wagons == old @wagons + [0] and result == old @wagons.size
  claim identical(self, Ledger { ..old self, wagons: @wagons })

  @wagons.push(0)
  @wagons.size - 1
}

pub fn Ledger.add_loft(edit self, barn: Int) {
  proved require not @barns[barn].has_loft
  claim differ_only_at(barn, @barns, old @barns)
  claim identical(self, Ledger { ..old self, barns: @barns })

  @barns[barn].add_loft()
}

// Brings new bales from the fields to a stack, as far as it has room. Nothing else makes a bale.
pub fn Ledger.harvest(edit self, stack: Int, bales: Size) {
  claim @stacks[stack] == min(old @stacks[stack] + bales, stack_capacity)
  claim differ_only_at(stack, @stacks, old @stacks)
  claim identical(self, Ledger { ..old self, stacks: @stacks, baled: @baled })

  added = min(bales, stack_capacity - @stacks[stack])
  @stacks[stack] += added
  @baled += added
}

// Fills a wagon from a stack, as far as the stack allows.
pub fn Ledger.load(edit self, wagon: Int, stack: Int) {
  claim @wagons[wagon] == min(old @wagons[wagon] + old @stacks[stack], wagon_capacity)
  claim @wagons[wagon] + @stacks[stack] == old @wagons[wagon] + old @stacks[stack]
  claim differ_only_at(wagon, @wagons, old @wagons) and differ_only_at(stack, @stacks, old @stacks)
  claim identical(self, Ledger { ..old self, stacks: @stacks, wagons: @wagons })

  moved = min(@stacks[stack], wagon_capacity - @wagons[wagon])
  @stacks[stack] -= moved
  @wagons[wagon] += moved
}

// Offers a barn some of a wagon's bales, and returns how many it took. The rest stay on the wagon.
pub fn Ledger.deliver(edit self, wagon: Int, barn: Int, offered: Int) -> Int {
  require 0 <= offered <= @wagons[wagon]
  claim result == min(offered, old @barns[barn].room())
  claim @barns[barn].bales == old @barns[barn].bales + result
  claim @wagons[wagon] == old @wagons[wagon] - result
  claim differ_only_at(wagon, @wagons, old @wagons) and differ_only_at(barn, @barns, old @barns)
  claim identical(self, Ledger { ..old self, wagons: @wagons, barns: @barns })

  accepted = @barns[barn].accept(offered)
  @wagons[wagon] -= accepted
  accepted
}

// Lets one tick pass in every barn. `chills` has the weather at each.
pub fn Ledger.bed_down(edit self, chills: [Chill]) {
  require chills.size == @barns.size
  claim @used >= old @used
  claim identical(self, Ledger { ..old self, barns: @barns, used: @used })
  claim every at, barn in old @barns { barn.room() <= @barns[at].room() <= barn.room() + 1 }
  claim every at, barn in old @barns { @barns[at].capacity == barn.capacity }

  // Each barn is worn by its own weather.
  claim every at, barn in old @barns {
    @barns[at].wear_left() == max(barn.wear_left() - wear_per_tick(chills[at]), 0)
  }

  for at in 0..@barns.size { @used += @barns[at].bed_down(chills[at]) }
}

pub spec fn differ_only_at<T>(changed: Int, now: [T], before: [T]) -> Bool {
  now.size == before.size and every at, was in before { at == changed or identical(now[at], was) }
}
