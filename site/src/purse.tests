import shading { Vec2, vec2 }
import test_tabs { BrowserTab, css, wait }
import ./viewer { Viewer, is_dirt, is_red, is_white }

with test_tabs

// The purse and any price, each of them marked with "!" if it's red.
fn money(tab: BrowserTab) -> List<Text> {
  wait(500ms)
  red = tab.texts(css(".purse .short"))
  tab.texts(css(".pence, .price")).map(text => if red.has(text) { "{text}!" } else { text })
}

// What the toasts say, the newest first, without their buttons.
fn toasts(tab: BrowserTab) -> List<Text> {
  tab.texts(css(".toast")).map(text => text.replace(" ×", ""))
}

// Frames are slow in a test, so there are only four a second.
fn paused() -> Viewer {
  viewer = Viewer.with_keys()
  viewer.tab.set_frame_rate(4)
  viewer
}

fn draw(viewer: Viewer) {
  viewer.tab.set_gpu_drawing(true)
  wait(500ms)
  viewer.tab.set_gpu_drawing(false)
}

// Presses the mouse at one place, and moves it to another without letting go.
fn stroke(viewer: Viewer, from: Vec2, to: Vec2) {
  viewer.point_at(from)
  viewer.tab.pointer_down()
  viewer.point_at(to)
}

fn click(viewer: Viewer, at: Vec2) {
  stroke(viewer, at, at)
  viewer.tab.pointer_up()
}

test "a lane's price shows as the keys sketch it, and is paid only when it's laid" {
  set_time_limit(5m)
  var viewer = paused()
  viewer.press("2 left")
  expect money(viewer.tab) == ["3,140 pence"]
  viewer.press("enter down down")
  expect money(viewer.tab) == ["3,140 pence", "This lane costs 452"]
  viewer.press("escape")
  expect money(viewer.tab) == ["3,140 pence"]
  viewer.press("up up enter down down enter")
  expect money(viewer.tab) == ["2,688 pence"]
}

test "the mouse and a finger pay what the keys do" {
  set_time_limit(5m)
  var viewer = paused()
  viewer.press("2")
  stroke(viewer, vec2(634, 530), vec2(634, 756))
  expect money(viewer.tab) == ["3,140 pence", "This lane costs 452"]
  viewer.tab.pointer_up()
  expect money(viewer.tab) == ["2,688 pence"]

  // It costs as much to go over the same lane again.
  (from, to) = (viewer.camera.pixel_of(vec2(634, 530)), viewer.camera.pixel_of(vec2(634, 756)))
  viewer.tab.finger_down(css("canvas"), F64(from.x), F64(from.y))
  viewer.tab.finger_move(css("canvas"), F64(to.x), F64(to.y))
  expect money(viewer.tab) == ["2,688 pence", "This lane costs 452"]
  viewer.tab.finger_up()
  expect money(viewer.tab) == ["2,236 pence"]
}

test "a stroke keeps its sketch and its price if a key chooses another tool meanwhile" {
  set_time_limit(5m)
  var viewer = paused()
  viewer.press("2")
  stroke(viewer, vec2(634, 530), vec2(634, 756))
  viewer.press("3")
  expect money(viewer.tab) == ["3,140 pence", "This lane costs 452"]
  draw(viewer)
  expect is_white(viewer.color_at(vec2(634, 700)))
  viewer.tab.pointer_up()
  expect money(viewer.tab) == ["2,688 pence", "This stack costs 1,000"]
}

// Builds three stacks, which leaves 140 pence.
fn nearly_spent() -> Viewer {
  var viewer = paused()
  viewer.press("3")
  expect money(viewer.tab) == ["3,140 pence", "This stack costs 1,000"]
  for at in [vec2(560, 400), vec2(1060, 400), vec2(560, 780)] {
    click(viewer, at)
    viewer.world.valley.buy_stack(at)
  }

  viewer
}

test "a stack that's too dear is red, and is refused unless there's no room for it anyway" {
  set_time_limit(5m)
  var viewer = nearly_spent()
  tab = viewer.tab
  expect money(tab) == ["140 pence", "This stack costs 1,000!"]
  stock = tab.texts(css(".stock dd"))
  site = viewer.world.valley.site_for_stack(vec2(1060, 760)) else panic("there's no site")
  viewer.point_at(vec2(1060, 760))
  draw(viewer)
  expect is_red(viewer.color_at(site + vec2(27, 0)))

  click(viewer, vec2(1060, 760))
  expect money(tab)[0] == "140 pence" and tab.texts(css(".stock dd")) == stock
  expect toasts(tab) == ["The purse can't pay the 1,000 pence for that."]
  wait(6s)
  click(viewer, vec2(20, 20))
  expect money(tab)[0] == "140 pence"
  expect toasts(tab) == ["There's no room for a stack there. Try an open field."]
}

test "a lane that's too dear is red and refused, and one that empties the purse is laid" {
  set_time_limit(5m)
  var viewer = nearly_spent()
  (tab, midway) = (viewer.tab, vec2(634, 570))
  viewer.press("2")
  draw(viewer)
  field = viewer.color_at(midway)
  stroke(viewer, vec2(634, 530), vec2(634, 601))
  draw(viewer)
  expect is_red(viewer.color_at(midway)) and money(tab) == ["140 pence", "This lane costs 142!"]
  tab.pointer_up()
  draw(viewer)
  expect viewer.color_at(midway) == field and money(tab) == ["140 pence"]
  expect toasts(tab) == ["The purse can't pay the 142 pence for that."]

  wait(6s)
  stroke(viewer, vec2(634, 530), vec2(634, 600))
  draw(viewer)
  expect is_white(viewer.color_at(midway)) and money(tab) == ["140 pence", "This lane costs 140"]
  tab.pointer_up()
  draw(viewer)
  expect is_dirt(viewer.color_at(midway)) and money(tab) == ["0 pence"]
  click(viewer, vec2(634, 700))
  expect money(tab) == ["0 pence"] and toasts(tab) == []
}

test "below zero the purse is red, and the keys can't build, but snow still falls" {
  set_time_limit(10m)
  var viewer = paused()
  tab = viewer.tab
  viewer.press("t h")
  wait(40s)
  viewer.press("p")
  expect money(tab) == ["-274 pence!"] and tab.texts(css(".date")) == ["Day 22, Spring"]

  viewer.press("2 left enter")
  expect money(tab) == ["-274 pence!", "This lane costs 0"]
  viewer.press("down down enter up 3 enter")
  expect money(tab) == ["-274 pence!", "This stack costs 1,000!"]
  expect toasts(tab) == [
    "The purse can't pay the 1,000 pence for that.",
    "The purse can't pay the 452 pence for that.",
  ]

  viewer.press("up right 4")
  expect money(tab) == ["-274 pence!"] and not tab.has_text(css(".details"), "The cold takes 200%")
  viewer.press("enter p")
  wait(1s)
  expect tab.has_text(css(".details"), "The cold takes 200%")
}
