fn all_of(wisps: Wisps) -> List<Wisp> { wisps.batches.flat_map(batch => batch.wisps) }

test "a full wagon sheds more than an empty one, and one that stands still sheds nothing" {
  var full = Wisps(), empty = Wisps(), still = Wisps()
  full.shed(vec2(0, 0), vec2(1000, 0), 1, 0, 0)
  empty.shed(vec2(0, 0), vec2(1000, 0), 0, 0, 0)
  still.shed(vec2(7, 7), vec2(7, 7), 1, 0, 0)
  expect (all_of(full).size, all_of(empty).size, all_of(still).size) == (400, 100, 0)
  expect all_of(full).all(wisp => wisp.at.y.abs() < 25)
}

test "wisps are forgotten once they've rotted" {
  var wisps = Wisps()
  wisps.shed(vec2(0, 0), vec2(20_000, 0), 1, 0, 0)
  wisps.shed(vec2(0, 0), vec2(20_000, 0), 1, 0, wisp_life + 2)
  expect all_of(wisps).count(wisp => wisp.dropped < 2) < batch_size
  expect all_of(wisps).count(wisp => wisp.dropped > 2) == 8000
}

test "there's a limit to how many are kept" {
  var wisps = Wisps()
  wisps.shed(vec2(0, 0), vec2(300_000, 0), 1, 0, 0)
  expect wisps.batches.size == most_batches
}
