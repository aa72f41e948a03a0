// The dispatcher forecasts when each barn will be empty, builds a round for the urgent ones, and
// then looks along that round for neighbors to share the leftover space among.
import ../rules/barn { Chill }
import ../rules/trade { Proposal, Trade }
import ./calendar { ticks_per_day }
import ./district { District }
import ./journey { Journey, ticks_to_drive }
import ./planner { Planner, stop_ticks }

// A barn is urgent if it's forecast to be empty within this many ticks.
pub const urgent_ticks = 5 * ticks_per_day

// How much longer a round may get for each barn that joins it.
const urgent_detour = stop_ticks + 50
const top_up_detour = stop_ticks + 12

// A wagon waits at the junction `home`, beside its stack. It's out until the tick `returns`.
pub data Wagon { stack: Int, home: Int, journey: Journey, returns: Int }

// What the dispatcher knows of a barn that no wagon is booked for.
data Forecast { barn: Int, gate: Int, ticks_left: Int }

fn Forecast.is_urgent(self) -> Bool { @ticks_left <= urgent_ticks }

// Sends out one wagon, if one is waiting and is the best for some urgent barn.
pub fn dispatch(
  edit trade: Trade,
  edit district: District,
  edit wagons: [Wagon],
  chills: [Chill],
  offers_top_ups: Bool,
) {
  // The dispatcher moves no bale, farm or stack, and gives no wagon another home.
  claim identical(trade.ledger, old trade.ledger) and trade.now == old trade.now
  claim identical((district.farms, district.stacks), (old district.farms, old district.stacks))
  claim every number, wagon in old wagons {
    (wagons[number].stack, wagons[number].home) == (wagon.stack, wagon.home)
  }

  // A top-up is for a barn that the wagon is passing: it adds its stop and at most 12 ticks' drive.
  claim before Trade.book(_, proposal) {
    if proposal.purpose == :top_up { offers_top_ups and proposal.delay <= stop_ticks + 12 }
  }

  // A stop is urgent just if its barn would be empty within five days, in its present weather.
  claim before Trade.book(_, proposal) {
    spec ticks_left = (old trade).ledger.barns[proposal.barn].ticks_left(chills[proposal.barn])
    (proposal.purpose == :urgent) == (ticks_left <= 5 * 96)
  }

  if wagons.all(wagon => wagon.returns > trade.now) { return }

  forecasts = forecast(trade, district, chills)
  var urgent = forecasts.filter(Forecast.is_urgent)
  urgent.sort_by(barn => barn.ticks_left)
  (wagon, first) = choose_wagon(urgent, wagons, trade, edit district) else return

  var planner = Planner(wagon, district.routes(wagons[wagon].home), trade.now)
  add_urgent([first], Int.max_value(), edit planner, edit trade, edit district)
  urgent.retain(other => other.barn != first.barn)
  add_urgent(urgent, urgent_detour, edit planner, edit trade, edit district)
  if offers_top_ups {
    neighbors = forecasts.filter(other => not other.is_urgent())
    add_top_ups(neighbors, edit planner, edit trade, edit district)
  }

  wagons[wagon].journey = planner.journey(trade, district)
  wagons[wagon].returns = planner.returns
}

fn forecast(trade: Trade, district: District, chills: [Chill]) -> List<Forecast> {
  claim every known in result {
    0 <= known.barn < min(trade.ledger.barns.size, chills.size)
      and known.ticks_left == trade.ledger.barns[known.barn].ticks_left(chills[known.barn])
  }

  var is_booked = List.filled(chills.size, false), forecasts = List<Forecast>()
  for round in trade.rounds {
    for stop in round.stops { is_booked[stop.barn] = true }
  }

  for barn, farm in district.farms {
    ticks_left = trade.ledger.barns[barn].ticks_left(chills[barn])
    if not is_booked[barn] {
      forecasts.push(Forecast { barn, gate: farm.gate, ticks_left })
    }
  }

  forecasts
}

// The most urgent barn that a waiting wagon could reach before any other, and that wagon. A barn is
// left for later if a wagon that's still out could come home, load and be there sooner.
fn choose_wagon(
  urgent: [Forecast],
  wagons: [Wagon],
  trade: Trade,
  edit district: District,
) -> (Int, Forecast)? {
  claim if result is some((wagon, barn)) { wagons[wagon].returns <= trade.now and urgent.has(barn) }

  homes = wagons.map(wagon => district.routes(wagon.home))
  for barn in urgent {
    var best: Int? = none, soonest = Int.max_value()
    for number, wagon in wagons {
      arrives = max(wagon.returns, trade.now) + ticks_to_drive(homes[number].paces_to(barn.gate))
      is_short = wagon.returns <= trade.now and trade.spare(number) < least_load
      if arrives < soonest and not is_short { (best, soonest) = (number, arrives) }
    }

    if best is some(number) and wagons[number].returns <= trade.now { return (number, barn) }
  }

  none
}

// A wagon doesn't set out with less than this, which is enough to fill any one barn, or any two
// that have no loft.
const least_load = 60

// Keeps adding the first of these barns that fits. Each stop can bring others within reach, so one
// that was too far is tried again.
fn add_urgent(
  take barns: List<Forecast>,
  most_delay: Int,
  edit planner: Planner,
  edit trade: Trade,
  edit district: District,
) {
  claim before Trade.book(_, proposal) {
    proposal.purpose == :urgent and any barn in old barns { barn.barn == proposal.barn }
  }

  loop {
    proposals =
      barns.filter_map(other => planner.propose(trade, other.barn, other.gate, :urgent, most_delay))
    next = proposals.first() else return
    planner.book(next, edit trade, edit district)
    barns.retain(other => other.barn != next.barn)
  }
}

// Keeps adding the neighbor that takes most bales for the time it costs, until all the leftover
// space is wished for. A barn that's still two thirds full isn't worth stopping at.
fn add_top_ups(
  take neighbors: List<Forecast>,
  edit planner: Planner,
  edit trade: Trade,
  edit district: District,
) {
  claim before Trade.book(_, proposal) {
    proposal.purpose == :top_up
      and proposal.delay <= top_up_detour
      and any barn in old neighbors { barn.barn == proposal.barn }
  }

  neighbors.retain(other => {
    barn = trade.ledger.barns[other.barn]
    barn.room() * 3 >= barn.capacity
  })

  while trade.rounds[planner.wagon].wished() < trade.spare(planner.wagon) {
    proposals = neighbors.filter_map(
      other => planner.propose(trade, other.barn, other.gate, :top_up, top_up_detour)
    )
    best = proposals.max_by(proposal => worth(proposal, trade)) else return
    planner.book(best, edit trade, edit district)
    neighbors.retain(other => other.barn != best.barn)
  }
}

// The share of the barn that would be filled, for each tick that's added to the round.
fn worth(top_up: Proposal, trade: Trade) -> Int {
  barn = trade.ledger.barns[top_up.barn]
  10_000 * barn.room() / barn.capacity / (top_up.delay + stop_ticks)
}
