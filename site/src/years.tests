// The first valley's money over whole years. The player acts just as day 2 begins.
import shading { vec2 }
import ./valleys { accounts_of, card_of, on_day_two, run_to_day }

test "left alone, the merchant does better in the first year than in the second" {
  set_time_limit(120s)
  var valley = on_day_two()
  expect accounts_of(valley.books.this_year) == [4000, 624, 1484, 0, 0, 3140, -860]
  expect valley.books.purse == 3140 and valley.books.best_year() is none

  run_to_day(81, edit valley)
  expect valley.books.finished.map(accounts_of) == [
    [4000, 54_272, 40_740, 0, 0, 17_532, 13_532],
    [17_532, 55_676, 42_391, 0, 0, 30_817, 13_285],
  ]
  expect valley.books.best_year()?.number == 1
}

test "without top-ups, barns run out, their cards keep count, and the year makes a loss" {
  set_time_limit(120s)
  var valley = on_day_two()
  valley.offers_top_ups = false
  run_to_day(17, edit valley)
  expect valley.books.this_year.forfeits == 0
  expect not card_of("Birchfield", valley).any(line => line.contains("run out"))

  run_to_day(18, edit valley)
  expect valley.books.this_year.forfeits == 200
  for name in ["Birchfield", "Hazelwick"] {
    expect card_of(name, valley).has("It has run out once, on day 17.")
  }

  run_to_day(22, edit valley)
  expect valley.books.purse == -274

  run_to_day(41, edit valley)
  expect valley.books.best_year().map(accounts_of)
    == [4000, 54_204, 65_222, 1900, 0, -8918, -12_918]
  expect card_of("Birchfield", valley).filter(line => line.contains("run out"))
    == ["It has run out once, on day 17."]

  // This barn's last bale goes in the day's last quarter of an hour.
  run_to_day(96, edit valley)
  expect card_of("Fernfield", valley).any(line => line.ends_with("on day 95."))

  run_to_day(136, edit valley)
  expect card_of("Larkcote", valley).has("It has run out twice, last on day 135.")
}

test "cold is free, and sells more straw" {
  set_time_limit(120s)
  var valley = on_day_two()
  valley.bring_cold(vec2(1132, 417))
  expect valley.books.purse == 3140
  run_to_day(41, edit valley)
  expect valley.books.finished.map(accounts_of) == [[4000, 54_488, 40_830, 0, 0, 17_658, 13_658]]
}

test "a dead end lowers the closing purse, and not the profit" {
  set_time_limit(120s)
  var valley = on_day_two()
  valley.buy_lane([vec2(634, 530), vec2(634, 756)])
  expect valley.books.purse == 2688
  run_to_day(41, edit valley)
  expect valley.books.finished.map(accounts_of) == [[4000, 54_272, 40_740, 0, 452, 17_080, 13_532]]
}

test "three good lanes save wages, and make the second year the best" {
  set_time_limit(120s)
  var valley = on_day_two()
  for (from, to, price) in [
    (vec2(1284, 293), vec2(1342, 305), 118),
    (vec2(944, 770), vec2(867, 775), 154),
    (vec2(847, 283), vec2(739, 115), 399),
  ] {
    before = valley.books.purse
    valley.buy_lane([from, to])
    expect valley.books.purse == before - price
  }

  run_to_day(81, edit valley)
  expect accounts_of(valley.books.finished[0]) == [4000, 54_272, 38_705, 0, 671, 18_896, 15_567]
  expect valley.books.best_year().map(best => (best.number, best.profit())) == (2, 19_000)
}
