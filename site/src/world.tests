test "a day takes eight seconds, whatever the frame rate" {
  frames_a_second = each(4, 30, 60, 144)
  var world = World(1)
  for _ in 0..8 * frames_a_second { world.advance(1.0 / F64(frames_a_second)) }
  expect (world.time() - 2 * 96).abs() < 0.001
}

test "the wisps that fall by each stack have a tint of their own" {
  world = World(1)
  wisps = world.wisps.batches.flat_map(batch => batch.wisps)
  tints = world.valley.district.stacks.map(stack => {
    nearest = wisps.min_by(wisp => (wisp.from - stack).length().to_int_clamped())
      else panic("no wisp has fallen")
    (nearest.tint * 100).to_int_clamped()
  })

  expect Set.of(tints).size == 6
}
