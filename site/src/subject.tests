import shading { vec2 }
import ./rules/trade { Delivery }
import ./valleys { barn_of, card_of, on_day_two, run_to_day }

test "pointing at a thing finds it, and pointing at the hills finds nothing" {
  valley = on_day_two()
  subject = each(Subject.barn(7), Subject.wagon(4), Subject.stack(2))
  expect near(subject.outline(valley, 96.0).at, 10, valley) == subject
  expect near(vec2(0, 0), 10, valley) is none
}

test "a barn that nobody visits is empty on the day that its card forecast" {
  valley = on_day_two()
  var barn = copy valley.trade.ledger.barns[7], tick = 96
  card = Subject.barn(7).card(valley)
  expect card.lines[0] == "It has {barn.bales} of {barn.capacity} bales."
  while barn.bales > 0 {
    _ = barn.bed_down(0)
    tick += 1
  }

  expect card.lines[1] == "It's forecast to be empty on day {tick / 96 + 1}."
}

test "a wagon's card lists its stops, and each of those barns' cards names its horse" {
  valley = on_day_two()
  for wagon, round in valley.trade.rounds {
    calls = Subject.wagon(wagon).card(valley).calls
    expect calls.size == round.stops.size
    for k, stop in round.stops {
      card = Subject.barn(stop.barn).card(valley)
      expect card.title == "{calls[k].farm} barn" and card.lines[2].contains(names.horse(wagon))
      expect card.lines[2].contains("top it up") == (calls[k].purpose == :top_up)
      expect Subject.barn(stop.barn).wagons(valley) == [wagon]
    }
  }
}

test "a barn's card says how much more bedding the cold takes" {
  var valley = Valley(1)
  valley.bring_cold(valley.district.farms[7].at)
  for _ in 0..12 { _ = valley.tick() }
  expect Subject.barn(7).card(valley).lines[2] == "The cold takes 200% more bedding."
}

test "a barn's card gives the day on which its wagon really comes" {
  var valley = on_day_two()
  cards = List.filled_by(320, barn => Subject.barn(barn).card(valley))
  var awaited = Set.of(valley.trade.rounds.flat_map(round => round.stops.map(stop => stop.barn)))
  expect awaited.size > 50
  while awaited.size > 0 {
    day = valley.trade.now / 96 + 1
    for made in valley.tick() {
      if not awaited.has(made.barn) { continue }
      _ = awaited.swap_remove(made.barn)
      horse = names.horse(made.wagon)
      expect cards[made.barn].lines[2] == match made.purpose {
        :urgent => "It's urgent, so {horse} is due on day {day}."
        :top_up => "{horse} is passing on day {day}, and will top it up."
      }
    }
  }
}

test "a wagon's card gives its load, and enough is set aside to fill each urgent barn ahead" {
  valley = on_day_two()
  for wagon, round in valley.trade.rounds {
    if round.stops.is_empty() { continue }
    urgent = round.stops.filter(stop => stop.purpose == :urgent)
    set_aside = urgent.sum(stop => Int(valley.district.farms[stop.barn].capacity))
    expect Subject.wagon(wagon).card(valley).lines == [
      "It carries {valley.trade.ledger.wagons[wagon]} bales.",
      "{set_aside} are set aside for urgent barns.",
    ]
  }
}

test "a stack's card gives its own bales, and how many of its wagons are out" {
  var valley = on_day_two()
  valley.buy_stack(vec2(560, 640))
  expect Subject.stack(6).card(valley)
    == Card { title: "Stack 7", lines: ["It has 450 bales.", "Wagons out: 0 of 3."] }
  expect Subject.wagon(18).card(valley).lines
    == ["It carries 0 bales.", "It's waiting at the stack."]
  expect Subject.stack(0).card(valley).lines[1] == "Wagons out: 3 of 3."
}

test "a barn's card counts its own shortages, and gives the day of the last" {
  shortages = [(7, 3), (7, 20), (7, 55), (8, 60)].map(((barn, day)) => Shortage { barn, day })
  expect describe_shortages(7, shortages) == "It has run out 3 times, last on day 55."
  expect describe_shortages(9, shortages) is none
}

test "a wagon that has made its last stop is on its way home" {
  expect Subject.wagon(9).card(on_day_two())
    == Card { title: "Boxer's wagon", lines: ["It carries 88 bales.", "It's on its way home."] }
}

test "an empty barn's card gives the cold, its wagon and its record, in that order" {
  set_time_limit(120s)
  var valley = on_day_two()
  valley.offers_top_ups = false
  run_to_day(18, edit valley)
  expect card_of("Birchfield", valley) == [
    "It has 0 of 19 bales.",
    "It has run out.",
    "The cold takes 30% more bedding.",
    "It's urgent, so Samson is due on day 18.",
    "It has run out once, on day 17.",
  ]
}

test "the cold can make a full barn urgent, and its wagon then delivers nothing" {
  set_time_limit(120s)
  var valley = Valley(3), last_card = List<Text>(), calls = List<Delivery>()
  run_to_day(52, edit valley)
  barn = barn_of("Rushshaw", valley)
  while not calls.any(made => made.bales == 0) {
    expect day_of(valley.trade.now) == 52
    last_card = card_of("Rushshaw", valley)
    calls = valley.tick().filter(made => made.barn == barn)
  }

  expect calls.map(made => "{names.horse(made.wagon)}, {made.purpose.name}") == ["Violet, urgent"]
  expect last_card == [
    "It has 10 of 10 bales.",
    "It's forecast to be empty on day 57.",
    "The cold takes 200% more bedding.",
    "It's urgent, so Violet is due on day 52.",
  ]
}
