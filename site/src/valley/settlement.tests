import ./routes { Routes }

test "every valley has all its farms, on dry land, with different names and a way to each" {
  seed = each(1..=40)
  var rng = random.new(seed)
  ground = Land { phase: F32(seed) }
  Settlement { lanes, farms } = settle(ground, edit rng)
  routes = Routes(lanes, 0)

  expect farms.size == 320
  expect Set.of(farms.map(farm => farm.name)).size == 320
  expect farms.all(farm => routes.reaches(farm.gate))
  expect farms.all(farm => ground.river_distance(farm.at) > land.river_half_width + farm.radius())
}
