test "trading can take the purse below zero, and the next year opens with that" {
  var books = Books()
  books.enter(30, 4000, [Shortage { barn: 7, day: 3 }, Shortage { barn: 9, day: 3 }])
  books.close_year()
  books.enter(5, 2, [])

  expect books.finished
    == [Year { number: 1, opening: 4000, sales: 120, wages: 4000, forfeits: 200 }]
  expect books.this_year == Year { number: 2, opening: -80, sales: 20, wages: 2 }
  expect books.purse == -62
}

test "the best year is a finished one, even with a loss, and the earlier wins a tie" {
  var books = Books()
  expect books.best_year() is none
  for wages in [50, 20, 20, 30] {
    books.enter(0, wages, [])
    books.close_year()
  }

  books.enter(1000, 0, [])
  expect books.best_year() == Year { number: 2, opening: 3950, wages: 20 }
}
