// What the panels that cover the valley do to a press, and to Enter.
import random
import shading { vec2 }
import test_tabs { BoundingBox, css, wait }
import ../viewer { Viewer }

with test_tabs

test "letting go over the accounts or a button builds nothing, and the next click builds" {
  set_time_limit(5m)
  viewer = Viewer.paused()
  tab = viewer.tab
  tab.click("Accounts")
  for tool in ["Lane", "Stack"] {
    tab.click(tool)
    before = viewer.money()
    for (target, x, y) in [(css("canvas"), 130.0, 250.0), ("Hurry", 9.0, 9.0)] {
      viewer.hold_at(vec2(560, 400))
      tab.point_at(target, x, y)
      tab.pointer_up()
      expect viewer.money() == before and before[0] == "3,140 pence" and viewer.toasts() == []
    }
  }

  expect tab.texts(css(".stock dd"))[4] == "9,731"
  viewer.click(vec2(560, 400))
  expect viewer.money()[0] == "2,140 pence" and tab.texts(css(".stock dd"))[4] == "10,181"
}

fn is_on(panel: Str, x: F64, y: F64, viewer: Viewer) -> Bool {
  viewer.tab.bounding_box(css(panel)).overlaps(BoundingBox { x, y, width: 0.01, height: 0.01 })
}

const in_the_way = "The accounts are in the way."

test "Enter builds nothing while the accounts hide the sight, and builds once they're closed" {
  set_time_limit(5m)
  var viewer = Viewer.paused()
  tab = viewer.tab
  tab.resize(640, 360)
  tab.click("Accounts")
  for _ in 0..10 { viewer.press("shift+tab") }
  viewer.press("3 up enter")
  expect viewer.money()[0] == "3,140 pence" and viewer.toasts() == [in_the_way]

  tab.click("Accounts")
  tab.press_in(css("canvas"), "enter")
  expect viewer.money()[0] == "2,140 pence" and viewer.toasts() == [in_the_way]
}

// There's no barn here, and no panel covers it.
const field = vec2(560, 640)

fn slide_from_field(viewer: Viewer, x: F64, y: F64, is_finger: Bool) {
  pixel = vec2(F32(x), F32(y))
  if is_finger { return viewer.swipe(viewer.camera.pixel_of(field), pixel) }
  viewer.hold_at(field)
  viewer.point_at_pixel(pixel)
  viewer.tab.pointer_up()
}

// Lets any old toasts go, and brings up this many.
fn show_toasts(count: Int, viewer: Viewer) {
  wait(6s)
  viewer.tab.press("5")
  for _ in 0..count { viewer.click(field) }
  wait(500ms)
  expect viewer.toasts().size == count
}

test "a tool does nothing if it's let go anywhere on a panel that stops a press, but works beside it" {
  set_time_limit(10m)
  is_phone = each(false, true)
  viewer = if is_phone { Viewer.phone_with("Loft") } else { Viewer.paused() }
  tab = viewer.tab
  var rng = random.new(Int(is_phone))
  tab.click("Accounts")
  for panel in [".purse", ".accounts", ".toolbar", ".toast"] {
    show_toasts(if panel == ".toast" { 2 } else { 0 }, viewer)
    (before, boxes) = (viewer.answers(), tab.bounding_boxes(css(panel)))
    for k, key in ["2", "3", "5"] {
      box = boxes[k % boxes.size]
      tab.press(key)
      (x, y) = (box.x + box.width * rng.float(), box.y + box.height * rng.float())
      slide_from_field(viewer, x, y, rng.below(2) == 0)
      expect viewer.answers() == before
    }

    slide_from_field(viewer, boxes[0].x - 2, boxes[0].y + 20, is_phone)
    expect viewer.answers() != before
  }
}

test "in any window, Enter is refused just if it would build and the accounts cover the middle" {
  set_time_limit(10m)
  var viewer = Viewer.paused(), rng = random.new(1), times_hidden = 0
  tab = viewer.tab
  tab.click("Accounts")
  tab.focus(css("canvas"))
  for k in 0..15 {
    (width, height) = (rng.between(320, 1000), rng.between(320, 640))
    tab.resize(width, height)
    wait(6s)
    is_hidden = is_on(".accounts", F64(width) / 2, F64(height) / 2, viewer)
    before = viewer.answers()
    if is_hidden { times_hidden += 1 }

    viewer.press("1 enter 4 enter")
    expect viewer.answers() == before
    viewer.press(["2 enter left enter right", "3 enter", "5 enter"][k % 3])
    after = viewer.answers()
    expect after != before and after.has(in_the_way) == is_hidden
    if is_hidden {
      expect after[0] == before[0] and after[1..].all(text => text == in_the_way)
    }
  }

  expect 3 <= times_hidden <= 12
}

// ## The panels that let a press through

test "letting go over the forecast builds" {
  set_time_limit(5m)
  var viewer = Viewer.paused()
  viewer.press("3")
  viewer.hold_at(vec2(560, 400))
  viewer.point_at_pixel(vec2(200, 500))
  viewer.tab.pointer_up()
  expect viewer.answers() == ["2,140 pence"] and is_on(".outlook", 200, 500, viewer)
}

test "a tap on a card reaches the valley" {
  set_time_limit(5m)
  viewer = Viewer.phone_with("Look")
  viewer.tap(vec2(180, 320))
  viewer.tab.tap("Stack")
  expect viewer.card().first() == "Bramfield barn" and is_on(".details", 235, 487, viewer)
  viewer.tap(vec2(235, 487))
  expect viewer.answers() == ["2,140 pence"]
}
