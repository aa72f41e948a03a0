import test_tabs { css, open_tab, wait }
import ./viewer { Screen, Viewer }

with test_tabs

test "a tool can be chosen by its button or its key, and has its own hint" {
  tab = open_tab("/")
  tab.click("Stack")
  expect tab.texts(css(".tools [aria-pressed=true]")) == ["Stack"]
  tab.press("2")
  expect tab.texts(css(".tools [aria-pressed=true]")) == ["Lane"]
  expect tab.has_text(css(".hint"), "Draw a lane")
}

test "while the sight shows, the hint gives the chosen tool's keys" {
  tab = open_tab("/")
  (key, for_keys, for_pointer) = each(
    ("1", "Enter keeps a card up", "Tap a wagon"),
    ("2", "Enter starts and ends a lane. Escape drops it.", "Draw a lane"),
    ("3", "Enter builds a stack", "Choose a field"),
    ("4", "Enter brings cold weather", "Brush cold weather"),
    ("5", "Enter gives the barn there a loft", "Choose a barn"),
  )
  tab.press(key)
  tab.press_in(css("canvas"), "enter")
  wait(50ms)
  expect tab.has_text(css(".hint"), for_keys) and tab.has_text(css(".hint"), "Arrows")

  tab.press("tab")
  wait(50ms)
  expect tab.has_text(css(".hint"), for_pointer) and not tab.has_text(css(".hint"), "Enter")
}

test "the toolbar is one row, with every button in the window and clear of the cards" {
  set_time_limit(2m)
  tab = Viewer(screen: each(Screen.all), has_gpu: false).tab
  tab.set_frame_rate(4)
  for width in [360, 401, 701, 1121, 1201, 1346, 1451] {
    tab.resize(width, 640)
    tab.press_in(css("canvas"), "left")
    tab.press("right")
    wait(500ms)
    (toolbar, buttons) = (tab.bounding_box(css(".toolbar")), tab.bounding_boxes(css(".ghost")))
    expect toolbar.height < 60 and not toolbar.overlaps(tab.bounding_box(css(".details")))
    expect buttons.size == 9
    for box in buttons {
      expect box.width >= 32 and box.x >= 0 and box.x + box.width <= F64(width)
      expect box.y + box.height <= 640
    }
  }
}

test "a day takes eight seconds, or two in a hurry, and none passes in a pause" {
  set_time_limit(2m)
  tab = open_tab("/")
  tab.set_frame_rate(5)
  wait(9s)
  expect tab.texts(css(".date")) == ["Day 3, Autumn"]
  tab.click("Pause")
  wait(9s)
  expect tab.texts(css(".date")) == ["Day 3, Autumn"]
  tab.click("Hurry")
  wait(5s)
  expect tab.texts(css(".date")) == ["Day 5, Autumn"]
}

test "turning top-ups off stops new ones being booked" {
  set_time_limit(2m)
  tab = open_tab("/")
  tab.set_frame_rate(5)
  tab.click("Top-ups")
  wait(1s)
  expect not tab.is_visible("0 to top up early")
  wait(30s)
  expect tab.is_visible("0 to top up early")
}

test "a new valley starts afresh, once the player has agreed" {
  set_time_limit(2m)
  tab = open_tab("/")
  tab.set_frame_rate(5)
  wait(9s)
  tab.click("New valley")
  expect tab.texts(css(".date")) == ["Day 3, Autumn"]
  tab.click("Move")
  wait(1s)
  expect tab.texts(css(".date")) == ["Day 2, Autumn"]
}

test "a new valley has no top-ups if they're turned off" {
  set_time_limit(2m)
  tab = open_tab("/")
  tab.set_frame_rate(5)
  tab.click("Top-ups")
  tab.click("New valley")
  tab.click("Move")
  wait(1s)
  expect tab.texts(css(".key .top_up")) == ["0 to top up early"]
}

test "a new valley keeps the pause, the tool and the open accounts" {
  set_time_limit(5m)
  viewer = Viewer.paused()
  tab = viewer.tab
  for label in ["Loft", "Accounts", "New valley", "Move"] { tab.click(label) }
  wait(10s)
  expect tab.texts(css(".date")) == ["Day 2, Autumn"]
  expect tab.texts(css(".tools [aria-pressed=true]")) == ["Loft"]
  expect viewer.money() == ["3,207 pence", "This loft costs 80"]
  expect viewer.column(2) == ["Year 1 so far", "4,000", "636", "1,429", "0", "0", "3,207", "-793"]
}
