import shading { vec2 }

fn after_a_day() -> Valley {
  var valley = Valley(1)
  for _ in 0..96 { _ = valley.tick() }
  valley
}

test "pointing at a thing finds it, and pointing at the hills finds nothing" {
  valley = after_a_day()
  subject = each(Subject.barn(7), Subject.wagon(4), Subject.stack(2))
  expect near(subject.outline(valley, 96.0).at, 10, valley) == subject
  expect near(vec2(0, 0), 10, valley) is none
}

test "a barn that nobody visits is empty on the day that its card forecast" {
  valley = after_a_day()
  var barn = copy valley.trade.ledger.barns[7], tick = 96
  card = Subject.barn(7).card(valley)
  expect card.lines[0] == "It has {barn.bales} of {barn.capacity} bales."
  while barn.bales > 0 {
    _ = barn.bed_down(0)
    tick += 1
  }

  expect card.lines[1] == "It's forecast to be empty on day {tick / 96 + 1}."
}

test "a wagon's card lists its stops, and each of those barns' cards names its horse" {
  valley = after_a_day()
  for wagon, round in valley.trade.rounds {
    calls = Subject.wagon(wagon).card(valley).calls
    expect calls.size == round.stops.size
    for k, stop in round.stops {
      card = Subject.barn(stop.barn).card(valley)
      expect card.title == "{calls[k].farm} barn" and card.lines[2].contains(names.horse(wagon))
      expect card.lines[2].contains("top it up") == (calls[k].purpose == :top_up)
      expect Subject.barn(stop.barn).wagons(valley) == [wagon]
    }
  }
}

test "a barn's card says how much more bedding the cold takes" {
  var valley = Valley(1)
  valley.bring_cold(valley.district.farms[7].at)
  for _ in 0..12 { _ = valley.tick() }
  expect Subject.barn(7).card(valley).lines[2] == "The cold takes 200% more bedding."
}
