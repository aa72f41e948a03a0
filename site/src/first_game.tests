// The first game in README.md, which has to go just as it's shown there.
import test_tabs { css, wait }
import ./viewer { Viewer }

test "the first game goes as README.md says, whenever it's begun and in any window" with test_tabs {
  set_time_limit(5m)
  (width, height, delay) = each((996, 678, 1s), (2560, 1400, 20s), (700, 900, 5s))
  var viewer = Viewer(has_gpu: false)
  tab = viewer.tab
  tab.resize(width, height)
  viewer.set_frame_rate(4)

  // Asking for a box moves this to Chromium. The simulated browser has no layout to pick a barn by.
  expect tab.bounding_box(css("canvas")).width == F64(width)
  wait(delay)

  viewer.press("tab p n")
  tab.click("Move")
  expect viewer.money() == ["3,207 pence"] and tab.texts(css(".date")) == ["Day 2, Autumn"]

  viewer.press("4 enter 1")
  expect viewer.card() == []
  for _ in 0..3 {
    if viewer.card() == [] { viewer.press("shift+down") }
  }

  expect viewer.card() == [
    "Hazelfold barn",
    "It has 8 of 15 bales.",
    "It's forecast to be empty on day 11.",
    "Maggie is passing on day 2, and will top it up.",
  ]

  viewer.press("5")
  expect viewer.money() == ["3,207 pence", "This loft costs 80"]
  viewer.press("enter")
  expect viewer.money()[0] == "3,127 pence" and viewer.card()[1] == "It has 8 of 25 bales."

  viewer.press("p")
  wait(2s)
  expect viewer.card().has("The cold takes 200% more bedding.")

  viewer.press("h")
  wait(79s)
  expect viewer.toasts() == ["Year 1 made a profit of 15,362 pence."]
  expect tab.texts(css(".promise")) == ["No barn has ever run out."]
}
