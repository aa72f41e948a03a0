// Two fingers move the view, and never use the tool.
import random { Rng }
import shading { Vec2, vec2 }
import test_tabs { BrowserTab, css, wait }
import ../viewer { Viewer, is_blue, is_green, pixel_near }

with test_tabs

test "a pinch zooms in on the place between the fingers" {
  set_time_limit(5m)
  var viewer = Viewer()
  viewer.tab.click("Look")
  viewer.land(vec2(400, 300))
  viewer.land(vec2(500, 300), finger: 2)
  viewer.slide(vec2(350, 300))
  viewer.slide(vec2(550, 300), finger: 2)
  for finger in 1..=2 { viewer.tab.finger_up(finger: finger) }
  viewer.camera.drag(vec2(450, 300), vec2(450, 300), 2)
  viewer.redraw()
  for x in [500, 600, 1000] {
    expect is_blue(viewer.color_at(viewer.world.valley.district.land.river_at(F32(x))))
  }
}

test "whichever tool is chosen, a pinch leaves the valley as it was" {
  set_time_limit(5m)
  label = each("Look", "Lane", "Stack", "Cold")
  var viewer = Viewer.holding(label)

  // There's room for a stack here.
  for finger in 1..=2 {
    viewer.pinch_and_return(vec2(1130, 330), lifted_first: finger)
  }

  expect viewer.outcome() == Viewer.holding(label).outcome()
}

test "a pinch brings no snow, though the Cold tool is chosen" {
  set_time_limit(5m)
  var viewer = Viewer()
  viewer.pinch_and_return(vec2(1100, 420))
  viewer.skip(1s)
  expect is_green(viewer.color_at(vec2(1100, 420)))
}

test "a pinch builds no loft" {
  set_time_limit(5m)
  var viewer = Viewer.phone_with("Loft")
  for finger in 1..=2 {
    viewer.pinch_and_return(vec2(800, 530), lifted_first: finger)
  }

  expect viewer.money() == ["3,140 pence", "This loft costs 80"] and viewer.toasts() == []
}

// ## With one finger on a panel

// Puts a finger on a panel, at this pixel of the window.
fn land_on(panel: Str, pixel: Vec2, finger: Int, tab: BrowserTab) {
  box = tab.bounding_box(css(panel))
  tab.finger_down(css(panel), F64(pixel.x) - box.x, F64(pixel.y) - box.y, finger: finger)
}

test "a pinch with one finger on the purse buys no stack, and a tap then does" {
  set_time_limit(5m)
  viewer = Viewer.phone_with("Stack")
  tab = viewer.tab
  for (is_purse_first, lifted_first) in [(true, 1), (true, 2), (false, 1), (false, 2)] {
    // The second pinch brings the view back, if the first has moved it.
    for (from, to) in [(vec2(200, 380), vec2(200, 420)), (vec2(200, 420), vec2(200, 380))] {
      if is_purse_first { land_on(".purse", vec2(60, 105), 2, tab) }
      viewer.land(from)
      if not is_purse_first { land_on(".purse", vec2(60, 105), 2, tab) }
      viewer.slide(to)
      tab.finger_up(finger: lifted_first)
      tab.finger_up(finger: 3 - lifted_first)
      expect viewer.money()[0] == "3,140 pence" and viewer.toasts() == []
    }
  }

  viewer.tap(vec2(149, 248))
  expect viewer.money()[0] == "2,140 pence" and viewer.card_at(vec2(187, 253)).first() == "Stack 7"
}

// Finger 1 is on the valley, and finger 2 on the panel. Either may slide whenever it's down.
fn pinch_at_random(panel: Str, viewer: Viewer, edit rng: Rng) {
  tab = viewer.tab
  box = tab.bounding_box(css(panel))
  spots = [vec2(290, 350), vec2(F32(box.x + box.width / 3), F32(box.y + box.height / 2))]
  var landings = [1, 2], liftings = [1, 2], down = List<Int>()
  rng.shuffle(edit landings)
  rng.shuffle(edit liftings)
  for finger in [landings[0], landings[1], liftings[0], liftings[1]] {
    if down.has(finger) {
      tab.finger_up(finger: finger)
      down.retain(other => other != finger)
    } else {
      if finger == 1 { viewer.land(spots[0]) } else { land_on(panel, spots[1], 2, tab) }
      down.push(finger)
    }

    for sliding in down {
      if rng.below(3) > 0 { continue }
      viewer.slide(pixel_near(spots[sliding - 1], 30, edit rng), finger: sliding)
    }
  }
}

test "two fingers build nothing, wherever the second is and however they land, slide and lift" {
  set_time_limit(10m)
  viewer = Viewer.phone_with("Loft")
  tab = viewer.tab
  var rng = random.new(each(0..2))
  tab.tap("Accounts")
  for panel in ["canvas", ".purse", ".accounts", ".toolbar", ".toast:first-child"] {
    for key in ["2", "3", "5"] {
      // One finger still works after the last pinch. At least the second tap brings up a toast.
      wait(6s)
      tab.press("5")
      for _ in 0..2 { viewer.tap(vec2(290, 350)) }

      before = viewer.answers()
      tab.press(key)
      pinch_at_random(panel, viewer, edit rng)
      expect before.size > 1 and viewer.answers() == before
    }
  }
}
