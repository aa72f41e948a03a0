fn urgent(arrives: Int, deadline: Int) -> Stop {
  Stop { barn: 0, purpose: :urgent, bales: 20, arrives, deadline }
}

fn top_up(arrives: Int, bales: Bales = 10) -> Stop {
  Stop { barn: 1, purpose: :top_up, bales, arrives, deadline: 1000 }
}

test "a top-up may use an urgent barn's spare time, to the last tick and no further" {
  round = Round { stops: [urgent(50, 60)] }
  expect round.has_time_for(0, top_up(20), 10)
  expect not round.has_time_for(0, top_up(20), 11)
}

test "a late barn is served, but top-ups have to come after it" {
  expect Round().has_time_for(0, urgent(50, 40), 0)

  late = Round { stops: [urgent(50, 40)] }
  expect not late.has_time_for(0, top_up(20), 1)
  expect late.has_time_for(1, top_up(70), 5)
  expect not Round { stops: [top_up(20)] }.has_time_for(1, urgent(50, 40), 0)
}

test "a new stop puts back only those after it" {
  var round = Round { stops: [urgent(10, 99), urgent(50, 99)] }
  if round.has_time_for(1, top_up(30), 8) { round.insert(1, top_up(30), 8) }
  expect round.stops.map(stop => stop.arrives) == [10, 30, 58]
}

test "top-ups share what's left over in proportion to their wishes" {
  var round = Round { stops: [top_up(10, bales: 10), urgent(20, 99), top_up(30, bales: 30)] }
  expect round.offer(40) == 5
  round.cross_off()
  expect round.offer(35) == 20
  round.cross_off()
  expect round.offer(15) == 15
}

test "a top-up gets nothing if every bale is set aside" {
  expect Round { stops: [top_up(10), urgent(20, 99)] }.offer(20) == 0
}

test "the smallest wish is the first whose share comes to nothing, wherever it is in the round" {
  round = Round { stops: [top_up(10, bales: 27), urgent(20, 99), top_up(30, bales: 3)] }
  expect round.starves_a_top_up(9) and not round.starves_a_top_up(10)
}
