// A barn, wagon or stack that the player is asking about, and what there is to say of it.
import shading { Vec2 }
import ./rules/barn { wear_per_tick }
import ./rules/books { Shortage }
import ./rules/round { Purpose, Stop }
import ./valley/calendar { day_of }
import ./valley/district { yard_radius }
import ./valley/names
import ./valley/settlement { Farm }
import ./valley/valley { Valley, wagons_per_stack }

pub type Subject = barn(Int) | wagon(Int) | stack(Int)

// A ring that goes round the subject.
pub data Outline { at: Vec2, radius: F32 }

pub fn Subject.outline(self, valley: Valley, time: F64) -> Outline {
  match self {
    :barn(barn) => barn_outline(valley.district.farms[barn])
    :wagon(wagon) => Outline { at: valley.wagons[wagon].journey.place_at(time), radius: 17 }
    :stack(stack) => Outline { at: valley.district.stacks[stack], radius: yard_radius }
  }
}

fn barn_outline(farm: Farm) -> Outline { Outline { at: farm.at, radius: farm.radius() } }

pub fn near(place: Vec2, reach: F32, valley: Valley) -> Subject? {
  everything = List.filled_by(valley.district.farms.size, k => Subject.barn(k))
    + List.filled_by(valley.wagons.size, k => Subject.wagon(k))
    + List.filled_by(valley.district.stacks.size, k => Subject.stack(k))

  now = F64(valley.trade.now)
  everything[try nearest_of(everything, place, reach, subject => subject.outline(valley, now))]
}

pub fn barn_near(place: Vec2, reach: F32, valley: Valley) -> Int? {
  nearest_of(valley.district.farms, place, reach, barn_outline)
}

// The position of the thing whose middle is nearest, of those whose outlines come within `reach` of
// the place.
fn nearest_of<T>(things: [T], place: Vec2, reach: F32, outline_of: fn(T) -> Outline) -> Int? {
  var nearest: Int? = none, least: F32 = 1e9
  for position, thing in things {
    Outline { at, radius } = outline_of(thing)
    distance = (at - place).length()
    if distance < min(radius + reach, least) { (nearest, least) = (position, distance) }
  }

  nearest
}

// The wagons whose rounds have to do with the subject.
pub fn Subject.wagons(self, valley: Valley) -> List<Int> {
  List.filled_by(valley.wagons.size, k => k).filter(wagon => match self {
    :barn(barn) => stop_at(barn, wagon, valley) is not none
    :wagon(number) => wagon == number
    :stack(stack) => valley.wagons[wagon].stack == stack
  })
}

fn stop_at(barn: Int, wagon: Int, valley: Valley) -> Stop? {
  valley.trade.rounds[wagon].stops.first_where(stop => stop.barn == barn)
}

// ## Cards

pub data Card { title: Text, lines: List<Text>, calls: List<Call> = [] }

// A stop that a wagon has yet to make.
pub data Call { key farm: Text, purpose: Purpose }

pub fn Subject.card(self, valley: Valley) -> Card {
  match self {
    :barn(barn) => barn_card(barn, valley)
    :wagon(wagon) => wagon_card(wagon, valley)
    :stack(stack) => stack_card(stack, valley)
  }
}

fn barn_card(number: Int, valley: Valley) -> Card {
  barn = valley.trade.ledger.barns[number]
  empty_day = day_of(valley.trade.now + valley.ticks_left(number))
  var lines: List<Text> = [
    "It has {barn.bales} of {barn.capacity} bales.",
    if barn.bales == 0 {
      "It has run out."
    } else {
      "It's forecast to be empty on day {empty_day}."
    },
  ]

  if barn.has_loft { lines.push("It has a loft.") }
  extra = wear_per_tick(valley.chills[number]) * 100 / wear_per_tick(0) - 100
  if extra > 0 { lines.push("The cold takes {extra}% more bedding.") }
  lines.push(describe_visit(number, valley))
  if describe_shortages(number, valley.books.shortages) is some(record) { lines.push(record) }
  Card { title: "{valley.district.farms[number].name} barn", lines }
}

fn describe_visit(barn: Int, valley: Valley) -> Text {
  for wagon in 0..valley.wagons.size {
    stop = stop_at(barn, wagon, valley) else continue
    (horse, day) = (names.horse(wagon), day_of(stop.arrives))
    return match stop.purpose {
      :urgent => "It's urgent, so {horse} is due on day {day}."
      :top_up => "{horse} is passing on day {day}, and will top it up."
    }
  }

  "No wagon is coming yet."
}

fn describe_shortages(barn: Int, shortages: [Shortage]) -> Text? {
  own = shortages.filter(shortage => shortage.barn == barn)
  day = (try own.last()).day
  match own.size {
    1 => "It has run out once, on day {day}."
    2 => "It has run out twice, last on day {day}."
    else => "It has run out {own.size} times, last on day {day}."
  }
}

fn wagon_card(wagon: Int, valley: Valley) -> Card {
  round = valley.trade.rounds[wagon]
  errand = if not round.stops.is_empty() {
    "{round.reserved()} are set aside for urgent barns."
  } else if valley.wagons[wagon].returns > valley.trade.now {
    "It's on its way home."
  } else {
    "It's waiting at the stack."
  }

  Card {
    title: "{names.horse(wagon)}'s wagon",
    lines: ["It carries {valley.trade.ledger.wagons[wagon].with_noun("bale", "bales")}.", errand],
    calls: round.stops.map(stop => Call {
      farm: valley.district.farms[stop.barn].name,
      purpose: stop.purpose,
    }),
  }
}

fn stack_card(stack: Int, valley: Valley) -> Card {
  out = valley.wagons.count(wagon => wagon.stack == stack and wagon.returns > valley.trade.now)
  Card {
    title: "Stack {stack + 1}",
    lines: [
      "It has {valley.trade.ledger.stacks[stack].with_noun("bale", "bales")}.",
      "Wagons out: {out} of {wagons_per_stack}.",
    ],
  }
}
