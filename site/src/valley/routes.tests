import shading { vec2 }

fn paces_between(lanes: Lanes, from: Vec2, to: Vec2) -> F32? {
  routes = Routes(lanes, try lanes.junction_near(from, 15))
  end = try lanes.junction_near(to, 15)
  if routes.reaches(end) { routes.paces_to(end) } else { none }
}

test "a shortcut shortens the way" {
  var lanes = Lanes()
  lanes.lay([vec2(0, 0), vec2(300, 0), vec2(300, 400)])
  expect paces_between(lanes, vec2(0, 0), vec2(300, 400)) is some(around) and 680 < around < 710

  lanes.lay([vec2(0, 0), vec2(300, 400)])
  expect paces_between(lanes, vec2(0, 0), vec2(300, 400)) is some(across) and 485 < across < 515
}

test "lanes that cross are joined" (x: u8, lean: i8) {
  var lanes = Lanes()
  (top, bottom) = (vec2(F32(x) + F32(lean), -100), vec2(F32(x) - F32(lean), 100))
  lanes.lay([vec2(-50, 0), vec2(300, 0)])
  lanes.lay([top, bottom])
  expect paces_between(lanes, vec2(-50, 0), bottom) is not none
}

test "lanes that don't meet aren't joined" {
  var lanes = Lanes()
  lanes.lay([vec2(0, 0), vec2(300, 0)])
  lanes.lay([vec2(0, 40), vec2(300, 40)])
  expect paces_between(lanes, vec2(0, 0), vec2(300, 40)) is none
}

test "a lane that ends just short of another is joined to it" {
  length = each(100..125)
  var lanes = Lanes()
  lanes.lay([vec2(0, 0), vec2(0, 100)])
  lanes.lay([vec2(F32(length), 0), vec2(11, 0)])
  expect paces_between(lanes, vec2(F32(length), 0), vec2(0, 100)) is not none
}

// The shortest distance to each junction, found by going over all the lanes until none gets
// shorter.
fn plain_paces(lanes: Lanes, origin: Int) -> List<F32?> {
  var paces = List.filled<F32?>(lanes.junctions.size, none), is_settled = false
  paces[origin] = 0
  while not is_settled {
    is_settled = true
    for from, junction in lanes.junctions {
      so_far = paces[from] else continue
      for to in junction.neighbors {
        total = so_far + (lanes.place_of(to) - junction.at).length()
        if paces[to] is some(known) and known <= total { continue }
        (paces[to], is_settled) = (total, false)
      }
    }
  }

  paces
}

test "every route is as short as a plain search finds, and its way is just that long" (
  lines: [(u8, u8, u8, u8); 6],
) {
  var lanes = Lanes()
  for (x, y, to_x, to_y) in lines {
    lanes.lay([vec2(F32(x), F32(y)), vec2(F32(to_x), F32(to_y))])
  }

  routes = Routes(lanes, 0)
  for junction, shortest in plain_paces(lanes, 0) {
    expect routes.reaches(junction) == (shortest is not none)
    paces = shortest else continue
    way = routes.way_from(lanes, junction)
    var driven: F32 = 0
    for k in 1..way.size { driven += (way[k] - way[k - 1]).length() }
    expect routes.paces_to(junction) == paces and (driven - paces).abs() < 0.01
    expect way.first() == lanes.place_of(junction) and way.last() == lanes.place_of(0)
  }
}
