import shading { vec2 }

fn paces_between(lanes: Lanes, from: Vec2, to: Vec2) -> F32? {
  routes = Routes(lanes, try lanes.junction_near(from, 15))
  end = try lanes.junction_near(to, 15)
  if routes.reaches(end) { routes.paces_to(end) } else { none }
}

test "a shortcut shortens the way" {
  var lanes = Lanes()
  lanes.lay([vec2(0, 0), vec2(300, 0), vec2(300, 400)])
  expect paces_between(lanes, vec2(0, 0), vec2(300, 400)) is some(around) and 680 < around < 710

  lanes.lay([vec2(0, 0), vec2(300, 400)])
  expect paces_between(lanes, vec2(0, 0), vec2(300, 400)) is some(across) and 485 < across < 515
}

test "lanes that cross are joined" (x: u8, lean: i8) {
  var lanes = Lanes()
  (top, bottom) = (vec2(F32(x) + F32(lean), -100), vec2(F32(x) - F32(lean), 100))
  lanes.lay([vec2(-50, 0), vec2(300, 0)])
  lanes.lay([top, bottom])
  expect paces_between(lanes, vec2(-50, 0), bottom) is not none
}

test "lanes that don't meet aren't joined" {
  var lanes = Lanes()
  lanes.lay([vec2(0, 0), vec2(300, 0)])
  lanes.lay([vec2(0, 40), vec2(300, 40)])
  expect paces_between(lanes, vec2(0, 0), vec2(300, 40)) is none
}

test "a lane that ends just short of another is joined to it" {
  length = each(100..125)
  var lanes = Lanes()
  lanes.lay([vec2(0, 0), vec2(0, 100)])
  lanes.lay([vec2(F32(length), 0), vec2(11, 0)])
  expect paces_between(lanes, vec2(F32(length), 0), vec2(0, 100)) is not none
}
