// A wagon's timetable: the stops that it has yet to make, in order.
import ./barn { Bales, loft_bales }

pub type Purpose = urgent | top_up

// For an urgent stop, `bales` are set aside on the wagon. For a top-up they're only a wish.
// `deadline` is the last tick at which the barn is sure to have straw, whatever the weather does.
pub data Stop { barn: Int, purpose: Purpose, bales: Bales, arrives: Int, deadline: Int }

pub fn Stop.reserved(self) -> Int {
  if @purpose == :urgent { @bales } else { 0 }
}

pub fn Stop.wished(self) -> Int {
  if @purpose == :top_up { @bales } else { 0 }
}

pub fn Stop.fills(self, barn: Int) -> Bool { @purpose == :urgent and @barn == barn }

pub type Round { pub readonly stops: List<Stop> }
  claim every later in 0..@stops.size {
    every earlier in 0..later { @stops[earlier].arrives < @stops[later].arrives }
  }
  // A top-up never takes time that's needed: every stop from a top-up onward meets its deadline.
  claim every later in 0..@stops.size {
    every earlier in 0..=later {
      if @stops[earlier].purpose == :top_up { @stops[later].arrives <= @stops[later].deadline }
    }
  }

pub fn Round.new() -> Round { Round { stops: [] } }

// The bales that are set aside for the urgent barns ahead.
pub fn Round.reserved(self) -> Int { @stops.sum(Stop.reserved) }

// The bales that the top-ups ahead would like.
pub fn Round.wished(self) -> Int { @stops.sum(Stop.wished) }

// A top-up's share of the leftovers goes by its wish, and is rounded down.
fn Round.share_for(self, top_up: Stop, leftovers: Int) -> Int {
  leftovers * top_up.bales / max(@wished(), 1)
}

// Whether a stop can go in at this position, if it puts back all the later ones by `delay`. An
// urgent barn that may already be too late is still worth going to, but never behind a top-up.
pub fn Round.has_time_for(self, position: Int, stop: Stop, delay: Size) -> Bool {
  if not (0 <= position <= @stops.size) { return false }

  (before, after) = (@stops[..position], @stops[position..])
  is_in_order = before.all(other => other.arrives < stop.arrives)
    and after.all(other => stop.arrives < other.arrives + delay)
  may_be_late = stop.purpose == :urgent and before.all(other => other.purpose == :urgent)
  is_in_order
    and (stop.arrives <= stop.deadline or may_be_late)
    and after.all(other => other.arrives + delay <= other.deadline)
}

pub fn Round.insert(edit self, position: Int, stop: Stop, delay: Size) {
  proved require @has_time_for(position, stop, delay)
  claim @stops.size == old @stops.size + 1 and @stops[position] == stop
  claim every at in 0..position { @stops[at] == old @stops[at] }
  claim every at in position..old @stops.size {
    spec was = old @stops[at]
    (@stops[at + 1].barn, @stops[at + 1].purpose) == (was.barn, was.purpose)
      and (@stops[at + 1].bales, @stops[at + 1].deadline) == (was.bales, was.deadline)
      and @stops[at + 1].arrives == was.arrives + delay
  }

  claim @stops.sum(Stop.reserved) == old @stops.sum(Stop.reserved) + stop.reserved()

  for at in position..@stops.size { @stops[at].arrives += delay }
  @stops.insert(position, stop)
}

// How many more bales would have to be set aside if this barn had a loft.
pub fn Round.needed_for_loft(self, barn: Int) -> Int {
  loft_bales * @stops.count(stop => stop.fills(barn))
}

// Whether some top-up's share of these leftovers would be rounded down to nothing.
pub fn Round.starves_a_top_up(self, leftovers: Int) -> Bool {
  @stops.any(stop => stop.purpose == :top_up and @share_for(stop, leftovers) < 1)
}

pub fn Round.set_aside_for_loft(edit self, barn: Int) {
  claim is_set_aside_for_loft(barn, @stops, old @stops)
  claim @stops.sum(Stop.reserved) == old @stops.sum(Stop.reserved) + old @needed_for_loft(barn)
  claim @stops.sum(Stop.wished) == old @stops.sum(Stop.wished)

  for at in 0..@stops.size {
    if @stops[at].fills(barn) { @stops[at].bales += loft_bales }
  }
}

// The stops are just as they were, but that an urgent one at this barn has 10 more bales set aside.
pub spec fn is_set_aside_for_loft(barn: Int, now: [Stop], before: [Stop]) -> Bool {
  now.size == before.size and every at, was in before {
    now[at] == Stop { ..was, bales: now[at].bales }
      and now[at].bales
        == was.bales + (if was.barn == barn and was.purpose == :urgent { 10 } else { 0 })
  }
}

// How many of the wagon's bales the next stop is offered. The top-ups share whatever isn't set
// aside, in proportion to their wishes, so what an urgent barn leaves goes to its neighbors.
pub fn Round.offer(self, cargo: Int) -> Int {
  require @stops.size > 0 and cargo >= @reserved()
  claim result == share_of(cargo, @stops)

  // What's left is enough for all the urgent barns that come later.
  claim result >= 0 and cargo - result >= @stops[1..].sum(Stop.reserved)

  next = @stops[0]
  if next.purpose == :urgent { return next.bales }
  @share_for(next, cargo - @reserved())
}

// The first stop's share of a cargo. It's written apart from `offer`, which it checks.
pub spec fn share_of(cargo: Int, stops: [Stop]) -> Int {
  leftovers = cargo - stops.sum(stop => if stop.purpose == :urgent { Int(stop.bales) } else { 0 })
  wishes = stops.sum(stop => if stop.purpose == :top_up { Int(stop.bales) } else { 0 })
  match stops[0].purpose {
    :urgent => stops[0].bales
    :top_up => if wishes == 0 { 0 } else { leftovers * stops[0].bales / wishes }
  }
}

// Whether each top-up's share of a cargo's leftovers comes to a whole bale or more.
pub spec fn feeds_each_top_up(cargo: Int, stops: [Stop]) -> Bool {
  (leftovers, wishes) = (cargo - stops.sum(Stop.reserved), stops.sum(Stop.wished))
  every stop in stops {
    if stop.purpose == :top_up { wishes > 0 and leftovers * stop.bales >= wishes }
  }
}

// That stays true as the stops are made, however much of its share each takes. So every one of
// those top-ups is offered a bale when its turn comes.
pub proof fn top_ups_stay_fed(cargo: Int, stops: [Stop], taken: Int) {
  require stops.size > 0 and feeds_each_top_up(cargo, stops) and taken <= share_of(cargo, stops)
  claim if stops[0].purpose == :top_up { share_of(cargo, stops) >= 1 }
  claim feeds_each_top_up(cargo - taken, stops[1..])

  (leftovers, wishes) = (cargo - stops.sum(Stop.reserved), stops.sum(Stop.wished))
  if stops[0].purpose == :top_up {
    prove every stop in stops[1..] {
      stop.purpose == :urgent or (leftovers - taken) * stop.bales >= wishes - stops[0].bales
    } by {
      if stop.purpose == :top_up {
        shares_never_shrink(leftovers, wishes, stops[0].bales, taken, stop.bales)
      }
    }
  }
}

// The first top-up takes no more than its share, so as much is left for each bale of a later wish.
proof fn shares_never_shrink(leftovers: Int, wishes: Int, first: Int, taken: Int, later: Int) {
  require 0 <= first <= wishes and wishes > 0 and later >= 0 and leftovers * later >= wishes
  require taken * wishes <= leftovers * first
  claim (leftovers - taken) * later >= wishes - first

  // Both sides are multiplied by `wishes`, and then each requirement gives one step.
  prove (leftovers - taken) * wishes * later >= leftovers * (wishes - first) * later
  prove leftovers * later * (wishes - first) >= wishes * (wishes - first)
}

pub fn Round.is_due(self, now: Int) -> Bool {
  claim if (every stop in @stops { stop.arrives >= now }) {
    result == any stop in @stops { stop.arrives == now }
  }

  @stops.size > 0 and @stops[0].arrives == now
}

pub fn Round.cross_off(edit self) {
  require @stops.size > 0
  claim @stops == old @stops[1..]

  _ = @stops.remove(0)
}
