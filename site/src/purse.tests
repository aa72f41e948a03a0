import shading { vec2 }
import test_tabs { BrowserTab, css, wait }
import ./valley/valley { Refusal }
import ./valleys { on_day_two, run_to_day }
import ./viewer { Viewer }

with test_tabs

test "exactly enough is enough, and a refusal changes nothing" {
  var valley = on_day_two()
  for at in [vec2(560, 400), vec2(1060, 400), vec2(560, 780)] { valley.buy_stack(at) }
  expect valley.books.purse == 140 and valley.district.stacks.size == 9

  before = copy valley
  expect valley.buy_stack(vec2(1060, 760)) fails Refusal.too_dear(1000)
  expect valley.buy_stack(vec2(20, 20)) fails Refusal.no_room
  expect valley.buy_lane([vec2(634, 530), vec2(634, 601)]) fails Refusal.too_dear(142)
  expect (valley.books, valley.trade) == (before.books, before.trade)
  expect valley.district.lanes == before.district.lanes

  valley.buy_lane([vec2(634, 530), vec2(634, 600)])
  expect valley.books.purse == 0 and valley.district.lanes != before.district.lanes
}

test "below zero, whatever has a price is refused, and a sketch that has none isn't" {
  set_time_limit(120s)
  var valley = on_day_two()
  valley.offers_top_ups = false
  run_to_day(22, edit valley)
  before = copy valley
  expect valley.buy_stack(vec2(560, 400)) fails Refusal.too_dear(1000)
  expect valley.buy_lane([vec2(634, 530), vec2(634, 536)]) fails Refusal.adds_no_lane
  expect valley.buy_lane([vec2(634, 530), vec2(634, 550)]) fails Refusal.too_dear(40)
  valley.buy_lane([vec2(634, 530)])
  expect (valley.books, valley.trade) == (before.books, before.trade)
  expect valley.books.purse == -274 and valley.district.lanes == before.district.lanes
}

test "below zero the purse is red, and the keys can't build, but snow still falls" {
  set_time_limit(10m)
  var viewer = Viewer.paused()
  tab = viewer.tab
  viewer.press("t h")
  wait(40s)
  viewer.press("p")
  expect viewer.money() == ["-274 pence!"] and tab.texts(css(".date")) == ["Day 22, Spring"]

  viewer.press("2 left enter")
  expect viewer.money() == ["-274 pence!", "This lane costs 0"]
  viewer.press("down down enter up 3 enter")
  expect viewer.money() == ["-274 pence!", "This stack costs 1,000!"]
  expect viewer.toasts() == [
    "The purse can't pay the 1,000 pence for that.",
    "The purse can't pay the 452 pence for that.",
  ]

  viewer.press("up right 4")
  expect viewer.money() == ["-274 pence!"]
    and not tab.has_text(css(".details"), "The cold takes 200%")
  viewer.press("enter p")
  wait(1s)
  expect tab.has_text(css(".details"), "The cold takes 200%")
}

// ## The accounts

test "the accounts start closed, open by Tab and Enter, and follow the player's building" {
  set_time_limit(5m)
  var viewer = Viewer.paused()
  tab = viewer.tab
  expect viewer.column(1) == []
  for _ in 0..10 { viewer.press("tab") }
  viewer.press("enter")
  expect viewer.column(1)[1..]
    == ["Opening purse", "Sales", "Wages", "Forfeits", "Building", "Closing purse", "Profit"]
  expect viewer.column(2) == ["Year 1 so far", "4,000", "624", "1,484", "0", "0", "3,140", "-860"]
  expect viewer.column(3) == [] and tab.count(css(".best")) == 0

  viewer.press("2")
  viewer.stroke(vec2(634, 530), vec2(634, 756))
  tab.pointer_up()
  expect viewer.column(2) == ["Year 1 so far", "4,000", "624", "1,484", "0", "452", "2,688", "-860"]
  tab.click("Accounts")
  expect viewer.column(1) == []
}

test "each year's profit is given once, as it ends, and it's then last year in the accounts" {
  set_time_limit(10m)
  var viewer = Viewer(has_gpu: false)
  tab = viewer.tab
  viewer.set_frame_rate(4)
  tab.click("Accounts")
  tab.click("Hurry")
  wait(77s)
  expect viewer.toasts() == [] and tab.texts(css(".date")) == ["Day 40, Summer"]
  wait(2s)
  expect viewer.toasts() == ["Year 1 made a profit of 13,532 pence."]
  expect viewer.column(3) == ["Year 1", "4,000", "54,272", "40,740", "0", "0", "17,532", "13,532"]
  expect viewer.column(2)[..2] == ["Year 2 so far", "17,532"]
  wait(6s)
  expect viewer.toasts() == []

  wait(73s)
  expect viewer.toasts() == ["Year 2 made a profit of 13,285 pence."]
  expect viewer.column(3) == ["Year 2", "17,532", "55,676", "42,391", "0", "0", "30,817", "13,285"]
  expect tab.texts(css(".best")) == ["Best: year 1, with a profit of 13,532 pence."]
}

// Whether the purse and the accounts are all in the window, and clear of the toolbar.
fn is_all_in_view(tab: BrowserTab) -> Bool {
  (window, toolbar) = (tab.bounding_box(css("canvas")), tab.bounding_box(css(".toolbar")))
  (sheet, best) = (tab.bounding_box(css(".accounts")), tab.bounding_box(css(".best")))
  best.y + best.height <= sheet.y + sheet.height
    and not tab.overflows_horizontally(css(".accounts .data-table"))
    and not sheet.overlaps(tab.bounding_box(css(".purse")))
    and tab.bounding_boxes(css(".purse, .accounts"))
      .all(box => box.x + box.width <= window.width and box.y + box.height <= toolbar.y)
}

test "on a phone, a tap opens the accounts, two years fit, and a new valley starts them afresh" {
  set_time_limit(10m)
  var viewer = Viewer(screen: :phone, has_gpu: false)
  tab = viewer.tab
  viewer.set_frame_rate(4)
  expect not tab.bounding_box(css(".purse")).overlaps(tab.bounding_box(css(".stock")))
  for label in ["Top-ups", "Accounts", "Hurry"] { tab.tap(label) }
  wait(79s)
  tab.tap("Pause")
  expect viewer.toasts() == ["Year 1 made a loss of 12,918 pence."]
  expect viewer.column(3)
    == ["Year 1", "4,000", "54,204", "65,222", "1,900", "0", "-8,918", "-12,918"]
  expect tab.texts(css(".best")) == ["Best: year 1, with a loss of 12,918 pence."]
  for (width, height) in [(996, 678), (1300, 520), (640, 360), (360, 640)] {
    tab.resize(width, height)
    expect is_all_in_view(tab)
  }

  tab.tap("New valley")
  expect tab.has_text(css("dialog"), "will be gone, and so will the accounts.")
  tab.tap("Move")
  wait(500ms)
  this_year = viewer.column(2)
  expect this_year[..2] == ["Year 1 so far", "4,000"] and this_year[4..6] == ["0", "0"]
  expect viewer.column(3) == [] and tab.count(css(".best")) == 0
}
