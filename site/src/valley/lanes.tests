import shading { vec2 }

test "going over a lane again adds nothing" {
  var lanes = Lanes()
  lanes.lay([vec2(0, 0), vec2(200, 0)])
  before = lanes.stretches.size
  lanes.lay([vec2(190, 2), vec2(0, 3)])
  expect lanes.stretches.size == before > 10
}

test "a single point isn't a lane" {
  var lanes = Lanes()
  lanes.lay([])
  lanes.lay([vec2(5, 5)])
  expect lanes.junctions.is_empty()
}
