// The merchant's whole trade: the ledger, each wagon's round, and the clock. The dispatcher only
// proposes stops, so however it chooses them, it can't break the promises that are claimed here.
import ./barn { Barn, Chill, wear_per_tick }
import ./ledger { Ledger }
import ./round {
  Purpose, Round, Stop, feeds_each_top_up, is_set_aside_for_loft, share_of, top_ups_stay_fed,
}

// There's a round for each of the ledger's wagons.
pub type Trade {
  pub readonly ledger: Ledger,
  pub readonly rounds: List<Round> = [],
  pub readonly now: Int = 0,
}
  claim @rounds.size == @ledger.wagons.size
  // A wagon always carries all that's set aside for the urgent barns ahead of it.
  claim every wagon, round in @rounds { @ledger.wagons[wagon] >= round.stops.sum(Stop.reserved) }
  // No stop is ever missed.
  claim every round in @rounds {
    every stop in round.stops { stop.arrives >= @now }
  }
  claim every round in @rounds {
    every stop in round.stops { is_true_to_barn(stop, @ledger.barns, @now) }
  }
  // A round changes only when a stop is booked or made, or bales are set aside for a loft.
  claim every method except [book, tick, make_stop, add_loft] {
    @now == old @now
      and @rounds.size >= old @rounds.size
      and every wagon, round in old @rounds { @rounds[wagon].stops == round.stops }
  }

// The barn will really last until the stop's deadline, and if it's urgent, enough is set aside to
// fill it from empty.
spec fn is_true_to_barn(stop: Stop, barns: [Barn], now: Int) -> Bool {
  0 <= stop.barn < barns.size
    and stop.deadline <= now + barns[stop.barn].safe_ticks()
    and (stop.purpose == :top_up or stop.bales == barns[stop.barn].capacity)
}

// The harm that a top-up could do never happens: no barn stands empty while it waits behind one.
pub proof fn nobody_runs_out_behind_a_top_up(trade: Trade, wagon: Int, top_up: Int, waiting: Int) {
  require 0 <= wagon < trade.rounds.size
  require 0 <= top_up <= waiting < trade.rounds[wagon].stops.size
  require trade.rounds[wagon].stops[top_up].purpose == :top_up
  claim trade.ledger.barns[trade.rounds[wagon].stops[waiting].barn].bales > 0
}

// Nor does it run out once that top-up has been made. Its stop was on time, `book` never makes such
// a stop late, and a barn has straw for as long as it waits for a stop that's on time.
pub proof fn nobody_runs_out_before_a_timely_stop(trade: Trade, wagon: Int, stop: Stop) {
  require 0 <= wagon < trade.rounds.size and trade.rounds[wagon].stops.has(stop)
  require stop.arrives <= stop.deadline
  claim trade.ledger.barns[stop.barn].bales > 0
}

pub fn Trade.new(take barns: List<Barn>) -> Trade { Trade { ledger: Ledger(barns) } }

pub fn Trade.add_stack(edit self) -> Int { @ledger.add_stack() }

pub fn Trade.add_wagon(edit self) -> Int {
  @rounds.push(Round())
  @ledger.add_wagon()
}

pub fn Trade.harvest(edit self, stack: Int, bales: Size) { @ledger.harvest(stack, bales) }
pub fn Trade.load(edit self, wagon: Int, stack: Int) { @ledger.load(wagon, stack) }

// ## Booking

// The bales on a wagon that aren't set aside for an urgent barn.
pub fn Trade.spare(self, wagon: Int) -> Int { @ledger.wagons[wagon] - @rounds[wagon].reserved() }

// A stop that the dispatcher would like to add at this position of a wagon's round. It would put
// back the later stops by `delay`.
pub data Proposal {
  wagon: Int,
  barn: Int,
  purpose: Purpose,
  position: Int,
  arrives: Int,
  delay: Size,
}

fn Trade.stop_for(self, proposal: Proposal) -> Stop {
  barn = @ledger.barns[proposal.barn]
  Stop {
    barn: proposal.barn,
    purpose: proposal.purpose,
    bales: if proposal.purpose == :urgent { barn.capacity } else { barn.room() },
    arrives: proposal.arrives,
    deadline: @now + barn.safe_ticks(),
  }
}

pub fn Trade.allows(self, proposal: Proposal) -> Bool {
  stop = @stop_for(proposal)
  stop.arrives >= @now
    and stop.reserved() <= @spare(proposal.wagon)
    and @rounds[proposal.wagon].has_time_for(proposal.position, stop, proposal.delay)
}

// All that a proposal can be refused for. It's written apart from `allows`, which it checks.
spec fn is_fair(proposal: Proposal, trade: Trade) -> Bool {
  (stops, barn) = (trade.rounds[proposal.wagon].stops, trade.ledger.barns[proposal.barn])
  is_urgent = proposal.purpose == :urgent
  is_late = proposal.arrives > trade.now + barn.safe_ticks()
  has_bales = stops.sum(Stop.reserved) + barn.capacity <= trade.ledger.wagons[proposal.wagon]
  0 <= proposal.position <= stops.size
    and proposal.arrives >= trade.now
    and (if is_urgent { has_bales } else { not is_late })
    and every at, other in stops {
      if at < proposal.position {
        other.arrives < proposal.arrives and not (is_late and other.purpose == :top_up)
      } else {
        proposal.arrives < other.arrives + proposal.delay <= other.deadline
      }
    }
}

// Adds the stop if that's allowed, and returns whether it was.
pub fn Trade.book(edit self, proposal: Proposal) -> Bool {
  require 0 <= proposal.wagon < @rounds.size
  claim result == is_fair(proposal, old self)
  claim identical(@ledger, old @ledger) and @now == old @now
  claim if not result { identical(self, old self) }
  claim if result {
    spec booked = @rounds[proposal.wagon].stops[proposal.position]
    @rounds[proposal.wagon].stops.size == old @rounds[proposal.wagon].stops.size + 1
      and (booked.barn, booked.purpose) == (proposal.barn, proposal.purpose)
      and booked.arrives == proposal.arrives
      and (booked.purpose == :urgent or booked.bales == @ledger.barns[proposal.barn].room())
  }

  // Every other stop stays booked. Those that come later are put back, but never past a deadline.
  claim every wagon, round in old @rounds {
    wagon == proposal.wagon or @rounds[wagon].stops == round.stops
  }

  claim if result {
    spec stops = @rounds[proposal.wagon].stops
    every at, stop in old @rounds[proposal.wagon].stops {
      if at < proposal.position {
        stops[at] == stop
      } else {
        stops[at + 1] == Stop { ..stop, arrives: stops[at + 1].arrives }
          and stop.arrives + proposal.delay == stops[at + 1].arrives <= stop.deadline
      }
    }
  }

  // A top-up leaves just as much set aside for the urgent barns as there was.
  claim if proposal.purpose == :top_up {
    @rounds[proposal.wagon].stops.sum(Stop.reserved)
      == old @rounds[proposal.wagon].stops.sum(Stop.reserved)
  }

  if not @allows(proposal) { return false }
  @rounds[proposal.wagon].insert(proposal.position, @stop_for(proposal), proposal.delay)
  true
}

// ## Lofts

// A wagon that's on its way to fill this barn, and hasn't the bales to fill a loft as well, or
// would then have none for one of its top-ups.
pub fn Trade.wagon_blocking_loft(self, barn: Int) -> Int? {
  claim (result is none) == rounds_allow_loft(barn, self)

  for wagon, round in @rounds {
    needed = round.needed_for_loft(barn)
    leftovers = @spare(wagon) - needed
    if needed > 0 and (leftovers < 0 or round.starves_a_top_up(leftovers)) { return wagon }
  }

  none
}

// Whether each wagon could still fill its urgent barns from empty if this one held 10 more bales,
// and any that has to set those aside would still have a bale for each top-up. It's written apart
// from `wagon_blocking_loft`, which it checks.
pub spec fn rounds_allow_loft(barn: Int, trade: Trade) -> Bool {
  every wagon, round in trade.rounds {
    calls = round.stops.count(stop => stop.barn == barn and stop.purpose == :urgent)
    round.stops.sum(Stop.reserved) + 10 * calls <= trade.ledger.wagons[wagon]
      and (calls == 0 or feeds_each_top_up(trade.ledger.wagons[wagon] - 10 * calls, round.stops))
  }
}

// If the barn has an urgent stop booked, that will fill the loft too.
pub fn Trade.add_loft(edit self, barn: Int) {
  proved require not @ledger.barns[barn].has_loft and rounds_allow_loft(barn, self)
  claim @now == old @now
  claim every wagon, round in old @rounds {
    is_set_aside_for_loft(barn, @rounds[wagon].stops, round.stops)
  }

  @ledger.add_loft(barn)
  for wagon in 0..@rounds.size { @rounds[wagon].set_aside_for_loft(barn) }
}

// ## The passing of time

pub data Delivery { wagon: Int, barn: Int, purpose: Purpose, bales: Int }

// The bales that came off one wagon in these deliveries.
pub spec fn unloaded_from(wagon: Int, deliveries: [Delivery]) -> Int {
  deliveries.sum(made => if made.wagon == wagon { made.bales } else { 0 })
}

spec fn delivered_to(barn: Int, deliveries: [Delivery]) -> Int {
  deliveries.sum(made => if made.barn == barn { made.bales } else { 0 })
}

// Makes the stops that are due, and then lets one tick pass. `chills` has each barn's weather.
pub fn Trade.tick(edit self, chills: [Chill]) -> List<Delivery> {
  claim @now == old @now + 1 and @ledger.baled == old @ledger.baled

  // A stop stays on its round until it's due.
  claim every wagon, round in old @rounds {
    @rounds[wagon].stops
      == (if round.is_due(old @now) { round.stops[1..] } else { round.stops[..] })
  }

  // An urgent barn is then filled, and its animals can't use more than one bale in the same tick.
  claim every round in old @rounds {
    if round.is_due(old @now) and round.stops[0].purpose == :urgent {
      @ledger.barns[round.stops[0].barn].room() <= 1
    }
  }

  // Each stop that's due is made, once.
  claim every wagon, round in old @rounds {
    result.count(made => made.wagon == wagon) == (if round.is_due(old @now) { 1 } else { 0 })
  }

  // Each delivery is a stop that was due. It's all of that stop's share, unless the barn is filled.
  claim every made in result {
    spec round = old @rounds[made.wagon]
    spec share = share_of(old @ledger.wagons[made.wagon], round.stops)
    round.is_due(old @now)
      and (made.barn, made.purpose) == (round.stops[0].barn, round.stops[0].purpose)
      and 0 <= made.bales <= share
      and (made.bales == share or @ledger.barns[made.barn].room() <= 1)
  }

  // Nothing else moves a bale, but for the one that each barn may use.
  claim @ledger.stacks == old @ledger.stacks
  claim every wagon, cargo in old @ledger.wagons {
    @ledger.wagons[wagon] == cargo - unloaded_from(wagon, result)
  }

  claim every number, barn in old @ledger.barns {
    0 <= barn.bales + delivered_to(number, result) - @ledger.barns[number].bales <= 1
  }

  // A barn that has no delivery is worn by its own weather.
  claim every number, barn in old @ledger.barns {
    if result.all(made => made.barn != number) {
      @ledger.barns[number].wear_left() == max(barn.wear_left() - wear_per_tick(chills[number]), 0)
    }
  }

  var deliveries = List<Delivery>()
  for wagon in 0..@rounds.size {
    invariant every earlier in 0..wagon {
      spec round = old @rounds[earlier]
      if round.is_due(@now) and round.stops[0].purpose == :urgent {
        @ledger.barns[round.stops[0].barn].room() == 0
      }
    }

    invariant every number, round in old @rounds {
      deliveries.count(made => made.wagon == number)
        == (if number < wagon and round.is_due(@now) { 1 } else { 0 })
    }

    invariant every made in deliveries {
      made.bales == share_of(old @ledger.wagons[made.wagon], old @rounds[made.wagon].stops)
        or @ledger.barns[made.barn].room() == 0
    }

    invariant every number, barn in old @ledger.barns {
      @ledger.barns[number].bales == barn.bales + delivered_to(number, deliveries)
    }

    if @rounds[wagon].is_due(@now) { deliveries.push(@make_stop(wagon)) }
  }

  @ledger.bed_down(chills)
  @now += 1
  deliveries
}

fn Trade.make_stop(edit self, wagon: Int) -> Delivery {
  require @rounds[wagon].stops.size > 0

  // Whatever top-ups came first, an urgent barn is filled to the brim.
  spec next = old @rounds[wagon].stops[0]
  claim if next.purpose == :urgent { @ledger.barns[next.barn].room() == 0 }
  claim (result.wagon, result.barn, result.purpose) == (wagon, next.barn, next.purpose)
  claim result.bales == min(
    share_of(old @ledger.wagons[wagon], old @rounds[wagon].stops),
    old @ledger.barns[next.barn].room(),
  )

  // If there's a bale for each top-up, this one gets its own, and there's still one for the rest.
  spec was_fed = feeds_each_top_up(old @ledger.wagons[wagon], old @rounds[wagon].stops)
  claim if was_fed {
    feeds_each_top_up(@ledger.wagons[wagon], @rounds[wagon].stops)
  }

  claim if was_fed and next.purpose == :top_up {
    result.bales >= min(1, old @ledger.barns[next.barn].room())
  }

  Stop { barn, purpose, .. } = copy @rounds[wagon].stops[0]
  bales = @ledger.deliver(wagon, barn, @rounds[wagon].offer(@ledger.wagons[wagon]))
  proof if was_fed {
    top_ups_stay_fed(old @ledger.wagons[wagon], @rounds[wagon].stops, bales)
  }

  @rounds[wagon].cross_off()
  Delivery { wagon, barn, purpose, bales }
}
