fn pass_ticks(edit weather: Weather, ticks: Int, now: Int = 5 * ticks_per_day) {
  var rng = random.new(1)
  for _ in 0..ticks { weather.tick(now, edit rng) }
}

test "a spell freezes the place where it's brought, drifts east and thaws" {
  var weather = Weather()
  weather.bring_cold(vec2(500, 500))
  pass_ticks(edit weather, 12)
  expect weather.chill_at(vec2(500, 500)) == 100 and weather.chill_at(vec2(660, 500)) == 0

  pass_ticks(edit weather, 270)
  expect weather.chill_at(vec2(480, 500)) == 0 and weather.chill_at(vec2(650, 510)) == 100

  pass_ticks(edit weather, 200)
  expect weather.spells.is_empty()
}

test "holding still makes one spell" {
  var weather = Weather()
  for _ in 0..50 { weather.bring_cold(vec2(0, 0)) }
  expect weather.spells.size == 1
}

test "however long the valley is scribbled over, the spells stop growing in number" {
  var weather = Weather(), rng = random.new(1)
  for _ in 0..10 * ticks_per_day {
    for _ in 0..20 {
      (x, y) = rng.float32_pair()
      weather.bring_cold(vec2(x, y) * land.size)
    }

    pass_ticks(edit weather, 1)
    expect weather.spells.size < 1400
  }
}

test "winter is chilly everywhere and brings its own snow, and summer does neither" {
  var winter = Weather(), summer = Weather()
  pass_ticks(edit winter, 900, now: 15 * ticks_per_day)
  pass_ticks(edit summer, 900, now: 35 * ticks_per_day)
  expect winter.chill_at(vec2(-900, -900)) == 15 and not winter.spells.is_empty()
  expect summer.chill_at(vec2(800, 500)) == 0 and summer.spells.is_empty()
}
