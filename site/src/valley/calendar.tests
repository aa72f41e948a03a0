expect day_of(0) == 1 and day_of(95) == 1 and day_of(96) == 2
expect season_of(959) == :autumn and season_of(960) == :winter and season_of(3840) == :autumn

test "the seasons' depths add up to 1, and the present season's is the greatest" (tick: u16) {
  var total: F32 = 0
  for season in Season.all { total += season.depth(tick) }
  expect abs(total - 1) < 0.001 and season_of(tick).depth(tick) > 0.499
}
