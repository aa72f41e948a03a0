fn ticks_until_empty(take barn: Barn, chill: Chill) -> Int {
  var ticks = 0
  while barn.bales > 0 {
    _ = barn.bed_down(chill)
    ticks += 1
  }

  ticks
}

test "the hardest frost uses bedding three times as fast as a mild day" {
  barn = Barn(20, 10, 1200)
  expect ticks_until_empty(barn, 0) == 300
  expect ticks_until_empty(barn, 100) == 100
  expect barn.safe_ticks() == 99
}

test "the forecast is exact in steady weather" (bales: Bales, extra_life: u8, chill: Chill) {
  barn = Barn(150, bales, hardest_wear + Int(extra_life))
  expect barn.ticks_left(chill) == ticks_until_empty(barn, chill)
}

test "a barn takes only what it has room for" {
  var barn = Barn(20, 14, 1200)
  expect barn.accept(4) == 4
  expect barn.accept(4) == 2
  expect barn.bales == 20
}

test "a loft comes empty, holds ten more bales, and leaves the forecast as it was" {
  var barn = Barn(20, 14, 1200)
  _ = barn.bed_down(50)
  before = copy barn
  barn.add_loft()
  expect (barn.bales, barn.capacity) == (14, 30)
  expect ticks_until_empty(barn, 0) == before.ticks_left(0) == 418
  expect barn.accept(40) == 16
}
