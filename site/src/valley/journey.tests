import shading { vec2 }

test "a wagon waits, drives steadily round a corner, and stays where it arrives" {
  var journey = Journey(vec2(0, 0), 0)
  journey.drive([vec2(0, 0), vec2(30, 0), vec2(30, 10)], 10, 18)
  places = [-1.0, 10.0, 13.0, 17.0, 99.0].map(time => journey.place_at(time))
  expect places == [vec2(0, 0), vec2(0, 0), vec2(15, 0), vec2(30, 5), vec2(30, 10)]
}
