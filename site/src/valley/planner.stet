// Builds one wagon's round, a stop at a time, putting each where it adds least to the journey.
import ../rules/round { Purpose }
import ../rules/trade { Proposal, Trade }
import ./district { District }
import ./journey { Journey, ticks_to_drive }
import ./routes { Routes }

// How long a wagon stands at a barn.
pub const stop_ticks = 6

// A barn that might run out first is only put on a round that gets there nearly as soon as a
// straight drive would. Otherwise it's better left for another wagon.
const most_lateness = 60

// `places` has the routes from the wagon's home, from each stop in turn, and from home again.
pub type Planner {
  pub readonly wagon: Int,
  places: List<Frozen<Routes>>,
  pub readonly returns: Int,
}

pub fn Planner.new(wagon: Int, home: Frozen<Routes>, now: Int) -> Planner {
  Planner { wagon, places: [home, home], returns: now }
}

// The cheapest way to add this barn that the trade allows, unless it costs over `most_delay`.
pub fn Planner.propose(
  self,
  trade: Trade,
  barn: Int,
  gate: Int,
  purpose: Purpose,
  most_delay: Int,
) -> Proposal? {
  claim if result is some(proposal) {
    (proposal.wagon, proposal.barn, proposal.purpose) == (@wagon, barn, purpose)
      and proposal.delay <= most_delay
  }

  straight_there = ticks_to_drive(@places[0].paces_to(gate))
  latest = trade.now + max(trade.ledger.barns[barn].safe_ticks(), straight_there + most_lateness)
  var best: Proposal? = none
  for position in 0..@places.size - 1 {
    arrives = @leaves(trade, position) + ticks_to_drive(@places[position].paces_to(gate))
    onward = stop_ticks + ticks_to_drive(@places[position + 1].paces_to(gate))
    delay = max(arrives + onward - @arrives(trade, position), 0)
    is_beaten = best is some(rival) and delay >= rival.delay
    if arrives > latest or delay > most_delay or is_beaten { continue }

    proposal = Proposal { wagon: @wagon, barn, purpose, position, arrives, delay }
    if trade.allows(proposal) { best = proposal }
  }

  best
}

// Books the stop that `propose` has just returned.
pub fn Planner.book(edit self, proposal: Proposal, edit trade: Trade, edit district: District) {
  if not trade.book(proposal) { panic("the round has changed since this stop was proposed") }
  @places.insert(proposal.position + 1, district.routes(district.farms[proposal.barn].gate))
  @returns += proposal.delay
}

// The whole journey, from home and back again.
pub fn Planner.journey(self, trade: Trade, district: District) -> Journey {
  var journey = Journey(district.lanes.place_of(@places[0].origin), trade.now)
  for leg in 0..@places.size - 1 {
    way = @places[leg + 1].way_from(district.lanes, @places[leg].origin)
    journey.drive(way, @leaves(trade, leg), @arrives(trade, leg))
  }

  journey
}

// Each leg ends at the stop with the same position, and the last one ends at home.
fn Planner.leaves(self, trade: Trade, leg: Int) -> Int {
  if leg == 0 { trade.now } else { @arrives(trade, leg - 1) + stop_ticks }
}

fn Planner.arrives(self, trade: Trade, leg: Int) -> Int {
  trade.rounds[@wagon].stops.get(leg)?.arrives else @returns
}
