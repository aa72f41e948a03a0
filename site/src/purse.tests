import shading { Vec2, vec2 }
import test_tabs { BrowserTab, css, open_blank_tab, open_tab, wait }
import ./viewer { Viewer, is_dirt, is_red, is_white }

with test_tabs

// The purse and any price, each of them marked with "!" if it's red.
pub fn money(tab: BrowserTab) -> List<Text> {
  wait(500ms)
  red = tab.texts(css(".purse .short"))
  tab.texts(css(".pence, .price")).map(text => if red.has(text) { "{text}!" } else { text })
}

// What the toasts say, the newest first, without their buttons.
pub fn toasts(tab: BrowserTab) -> List<Text> {
  tab.texts(css(".toast")).map(text => text.replace(" ×", ""))
}

// Frames are slow in a test, so there are only four a second.
pub fn paused() -> Viewer {
  viewer = Viewer.with_keys()
  viewer.tab.set_frame_rate(4)
  viewer
}

pub fn draw(viewer: Viewer) {
  viewer.tab.set_gpu_drawing(true)
  wait(500ms)
  viewer.tab.set_gpu_drawing(false)
}

// Presses the mouse at one place, and moves it to another without letting go.
pub fn stroke(viewer: Viewer, from: Vec2, to: Vec2) {
  viewer.point_at(from)
  viewer.tab.pointer_down()
  viewer.point_at(to)
}

pub fn click(viewer: Viewer, at: Vec2) {
  stroke(viewer, at, at)
  viewer.tab.pointer_up()
}

test "a lane's price shows as the keys sketch it, and is paid only when it's laid" {
  set_time_limit(5m)
  var viewer = paused()
  viewer.press("2 left")
  expect money(viewer.tab) == ["3,140 pence"]
  viewer.press("enter down down")
  expect money(viewer.tab) == ["3,140 pence", "This lane costs 452"]
  viewer.press("escape")
  expect money(viewer.tab) == ["3,140 pence"]
  viewer.press("up up enter down down enter")
  expect money(viewer.tab) == ["2,688 pence"]
}

test "the mouse and a finger pay what the keys do" {
  set_time_limit(5m)
  var viewer = paused()
  viewer.press("2")
  stroke(viewer, vec2(634, 530), vec2(634, 756))
  expect money(viewer.tab) == ["3,140 pence", "This lane costs 452"]
  viewer.tab.pointer_up()
  expect money(viewer.tab) == ["2,688 pence"]

  (from, to) = (viewer.camera.pixel_of(vec2(560, 530)), viewer.camera.pixel_of(vec2(560, 756)))
  viewer.tab.finger_down(css("canvas"), F64(from.x), F64(from.y))
  viewer.tab.finger_move(css("canvas"), F64(to.x), F64(to.y))
  expect money(viewer.tab) == ["2,688 pence", "This lane costs 452"]
  viewer.tab.finger_up()
  expect money(viewer.tab) == ["2,236 pence"]
}

test "a stroke keeps its sketch and its price if a key chooses another tool meanwhile" {
  set_time_limit(5m)
  var viewer = paused()
  viewer.press("2")
  stroke(viewer, vec2(634, 530), vec2(634, 756))
  viewer.press("3")
  expect money(viewer.tab) == ["3,140 pence", "This lane costs 452"]
  draw(viewer)
  expect is_white(viewer.color_at(vec2(634, 700)))
  viewer.tab.pointer_up()
  expect money(viewer.tab) == ["2,688 pence", "This stack costs 1,000"]
}

// Builds three stacks, which leaves 140 pence.
pub fn nearly_spent() -> Viewer {
  var viewer = paused()
  viewer.press("3")
  expect money(viewer.tab) == ["3,140 pence", "This stack costs 1,000"]
  for at in [vec2(560, 400), vec2(1060, 400), vec2(560, 780)] {
    click(viewer, at)
    viewer.world.valley.buy_stack(at)
  }

  viewer
}

test "a stack that's too dear is red, and is refused unless there's no room for it anyway" {
  set_time_limit(5m)
  var viewer = nearly_spent()
  tab = viewer.tab
  expect money(tab) == ["140 pence", "This stack costs 1,000!"]
  stock = tab.texts(css(".stock dd"))
  site = viewer.world.valley.site_for_stack(vec2(1060, 760)) else panic("there's no site")
  viewer.point_at(vec2(1060, 760))
  draw(viewer)
  expect is_red(viewer.color_at(site + vec2(27, 0)))

  click(viewer, vec2(1060, 760))
  expect money(tab)[0] == "140 pence" and tab.texts(css(".stock dd")) == stock
  expect toasts(tab) == ["The purse can't pay the 1,000 pence for that."]
  wait(6s)
  click(viewer, vec2(20, 20))
  expect money(tab)[0] == "140 pence"
  expect toasts(tab) == ["There's no room for a stack there. Try an open field."]
}

test "a lane that's too dear is red and refused, and one that empties the purse is laid" {
  set_time_limit(5m)
  var viewer = nearly_spent()
  (tab, midway) = (viewer.tab, vec2(634, 570))
  viewer.press("2")
  draw(viewer)
  field = viewer.color_at(midway)
  stroke(viewer, vec2(634, 530), vec2(634, 601))
  draw(viewer)
  expect is_red(viewer.color_at(midway)) and money(tab) == ["140 pence", "This lane costs 142!"]
  tab.pointer_up()
  draw(viewer)
  expect viewer.color_at(midway) == field and money(tab) == ["140 pence"]
  expect toasts(tab) == ["The purse can't pay the 142 pence for that."]

  wait(6s)
  stroke(viewer, vec2(634, 530), vec2(634, 600))
  draw(viewer)
  expect is_white(viewer.color_at(midway)) and money(tab) == ["140 pence", "This lane costs 140"]
  tab.pointer_up()
  draw(viewer)
  expect is_dirt(viewer.color_at(midway)) and money(tab) == ["0 pence"]
  click(viewer, vec2(634, 700))
  expect money(tab) == ["0 pence"] and toasts(tab) == []
}

test "below zero the purse is red, and the keys can't build, but snow still falls" {
  set_time_limit(10m)
  var viewer = paused()
  tab = viewer.tab
  viewer.press("t h")
  wait(40s)
  viewer.press("p")
  expect money(tab) == ["-274 pence!"] and tab.texts(css(".date")) == ["Day 22, Spring"]

  viewer.press("2 left enter")
  expect money(tab) == ["-274 pence!", "This lane costs 0"]
  viewer.press("down down enter up 3 enter")
  expect money(tab) == ["-274 pence!", "This stack costs 1,000!"]
  expect toasts(tab) == [
    "The purse can't pay the 1,000 pence for that.",
    "The purse can't pay the 452 pence for that.",
  ]

  viewer.press("up right 4")
  expect money(tab) == ["-274 pence!"] and not tab.has_text(css(".details"), "The cold takes 200%")
  viewer.press("enter p")
  wait(1s)
  expect tab.has_text(css(".details"), "The cold takes 200%")
}

// ## The accounts

// The heading and the seven figures in a column, where the first year's column is 2.
pub fn column(tab: BrowserTab, number: Int) -> List<Text> {
  wait(500ms)
  tab.texts(css(".accounts tr > :nth-child({number})"))
}

test "the accounts start closed, open by Tab and Enter, and follow the player's building" {
  set_time_limit(5m)
  var viewer = paused()
  tab = viewer.tab
  expect column(tab, 1) == []
  for _ in 0..10 { viewer.press("tab") }
  viewer.press("enter")
  expect column(tab, 1)[1..]
    == ["Opening purse", "Sales", "Wages", "Forfeits", "Building", "Closing purse", "Profit"]
  expect column(tab, 2) == ["Year 1 so far", "4,000", "624", "1,484", "0", "0", "3,140", "-860"]
  expect column(tab, 3) == [] and tab.count(css(".best")) == 0

  viewer.press("2")
  stroke(viewer, vec2(634, 530), vec2(634, 756))
  tab.pointer_up()
  expect column(tab, 2) == ["Year 1 so far", "4,000", "624", "1,484", "0", "452", "2,688", "-860"]
  tab.click("Accounts")
  expect column(tab, 1) == []
}

test "each year's profit is given once, as it ends, and it's then last year in the accounts" {
  set_time_limit(10m)
  tab = open_tab("/")
  tab.set_frame_rate(4)
  tab.click("Accounts")
  tab.click("Hurry")
  wait(77s)
  expect toasts(tab) == [] and tab.texts(css(".date")) == ["Day 40, Summer"]
  wait(2s)
  expect toasts(tab) == ["Year 1 made a profit of 13,532 pence."]
  expect column(tab, 3) == ["Year 1", "4,000", "54,272", "40,740", "0", "0", "17,532", "13,532"]
  expect column(tab, 2)[..2] == ["Year 2 so far", "17,532"]
  wait(6s)
  expect toasts(tab) == []

  wait(73s)
  expect toasts(tab) == ["Year 2 made a profit of 13,285 pence."]
  expect column(tab, 3) == ["Year 2", "17,532", "55,676", "42,391", "0", "0", "30,817", "13,285"]
  expect tab.texts(css(".best")) == ["Best: year 1, with a profit of 13,532 pence."]
}

// Whether the purse and the accounts are all in the window, and clear of the toolbar.
fn is_all_in_view(tab: BrowserTab) -> Bool {
  (window, toolbar) = (tab.bounding_box(css("canvas")), tab.bounding_box(css(".toolbar")))
  (sheet, best) = (tab.bounding_box(css(".accounts")), tab.bounding_box(css(".best")))
  best.y + best.height <= sheet.y + sheet.height
    and not tab.overflows_horizontally(css(".accounts .data-table"))
    and not sheet.overlaps(tab.bounding_box(css(".purse")))
    and tab.bounding_boxes(css(".purse, .accounts"))
      .all(box => box.x + box.width <= window.width and box.y + box.height <= toolbar.y)
}

test "on a phone, a tap opens the accounts, two years fit, and a new valley starts them afresh" {
  set_time_limit(10m)
  tab = open_blank_tab()
  tab.add_touch_screen()
  tab.resize(360, 640)
  tab.visit("/")
  tab.set_frame_rate(4)
  expect not tab.bounding_box(css(".purse")).overlaps(tab.bounding_box(css(".stock")))
  for label in ["Top-ups", "Accounts", "Hurry"] { tab.tap(label) }
  wait(79s)
  tab.tap("Pause")
  expect toasts(tab) == ["Year 1 made a loss of 12,918 pence."]
  expect column(tab, 3)
    == ["Year 1", "4,000", "54,204", "65,222", "1,900", "0", "-8,918", "-12,918"]
  expect tab.texts(css(".best")) == ["Best: year 1, with a loss of 12,918 pence."]
  for (width, height) in [(996, 678), (1300, 520), (640, 360), (360, 640)] {
    tab.resize(width, height)
    expect is_all_in_view(tab)
  }

  tab.tap("New valley")
  expect tab.has_text(css("dialog"), "will be gone, and so will the accounts.")
  tab.tap("Move")
  wait(500ms)
  this_year = column(tab, 2)
  expect this_year[..2] == ["Year 1 so far", "4,000"] and this_year[4..6] == ["0", "0"]
  expect column(tab, 3) == [] and tab.count(css(".best")) == 0
}
