// Fingers that drift or pinch, on a phone.
import random { Rng }
import shading { Vec2, vec2 }
import test_tabs { BrowserTab, css, wait }
import ./hand { Tool }
import ./session { Session }
import ./viewer { Viewer }

with test_tabs

test "a finger that drifts to the next barn gives that one the loft" {
  set_time_limit(5m)
  viewer = Viewer.phone_with("Loft")
  viewer.swipe(vec2(78, 290), vec2(84, 284))
  expect viewer.card_at(vec2(84, 284))[..2] == ["Fernridge barn", "It has 15 of 25 bales."]
  expect viewer.card_at(vec2(78, 290))[..2] == ["Birchwick barn", "It has 12 of 12 bales."]
  expect viewer.money()[0] == "3,060 pence"
}

test "a finger that drifts builds its stack where a still tap would" {
  set_time_limit(5m)
  viewer = Viewer.phone_with("Stack")
  viewer.swipe(each(vec2(141, 248), vec2(149, 248)), vec2(149, 248))
  expect viewer.card_at(vec2(187, 253)).first() == "Stack 7"
  expect viewer.money()[0] == "2,140 pence"
}

// A pixel that's at most this far from another, both across and down.
fn pixel_near(pixel: Vec2, most: Int, edit rng: Rng) -> Vec2 {
  pixel + vec2(F32(rng.between(-most, most)), F32(rng.between(-most, most)))
}

// The twin has a mouse, which clicks where each finger ends up. A key may choose Cold meanwhile.
test "however a finger wanders, its stack or loft is built at the ring" {
  set_time_limit(5m)
  var rng = random.new(each(0..3)), twin = Session(1, vec2(360, 640), true)
  viewer = Viewer.phone_with("Loft")
  tab = viewer.tab
  for tool in List.filled(10, Tool.loft) + [:stack, :stack] {
    (start, most) = (pixel_near(vec2(180, 290), 110, edit rng), rng.between(1, 9))
    bend = pixel_near(start, most, edit rng)
    end = pixel_near(bend, most, edit rng)
    twin.make(:point(end))
    ring = copy twin.guides(tool).last() else continue
    twin.make(:press(end, tool))
    twin.make(:release) catch _ { continue }

    tab.press(if tool == :loft { "5" } else { "3" })
    viewer.land(start)
    for pixel in [bend, end] {
      viewer.slide(pixel)
      if rng.below(4) == 0 { tab.press("4") }
    }

    tab.finger_up()

    built = twin.camera.pixel_of(ring.from)
    twin.make(:point(built))
    expect viewer.card_at(built) == twin.card().map(shown => [shown.title] + shown.lines)
    expect viewer.money()[0] == "{twin.world.valley.books.purse.with_commas()} pence"
  }
}

fn after_snow(start: Vec2, end: Vec2) -> List<Text> {
  viewer = Viewer.phone_with("Cold")
  viewer.swipe(start, end)
  viewer.outcome()
}

test "a finger that drifts brings snow where a still tap would" {
  set_time_limit(5m)
  (start, end) = (vec2(141, 248), vec2(149, 248))
  after_tap = after_snow(end, end)
  expect after_snow(start, start) != after_tap and after_snow(start, end) == after_tap
}

test "a finger that only drifts sketches no lane, and so pays for none" {
  set_time_limit(5m)
  viewer = Viewer.phone_with("Lane")
  tab = viewer.tab
  viewer.land(vec2(141, 248))
  viewer.slide(vec2(149, 248))
  expect viewer.money() == ["3,140 pence"]
  tab.finger_up()
  expect viewer.money() == ["3,140 pence"] and viewer.toasts() == []
}

// ## Pinches

// Puts a finger on a panel, at this pixel of the window.
fn land_on(panel: Str, pixel: Vec2, finger: Int, tab: BrowserTab) {
  box = tab.bounding_box(css(panel))
  tab.finger_down(css(panel), F64(pixel.x) - box.x, F64(pixel.y) - box.y, finger: finger)
}

test "a pinch with one finger on the purse buys no stack, and a tap then does" {
  set_time_limit(5m)
  viewer = Viewer.phone_with("Stack")
  tab = viewer.tab
  for (is_purse_first, lifted_first) in [(true, 1), (true, 2), (false, 1), (false, 2)] {
    // The second pinch brings the view back, if the first has moved it.
    for (from, to) in [(vec2(200, 380), vec2(200, 420)), (vec2(200, 420), vec2(200, 380))] {
      if is_purse_first { land_on(".purse", vec2(60, 105), 2, tab) }
      viewer.land(from)
      if not is_purse_first { land_on(".purse", vec2(60, 105), 2, tab) }
      viewer.slide(to)
      tab.finger_up(finger: lifted_first)
      tab.finger_up(finger: 3 - lifted_first)
      expect viewer.money()[0] == "3,140 pence" and viewer.toasts() == []
    }
  }

  viewer.tap(vec2(149, 248))
  expect viewer.money()[0] == "2,140 pence" and viewer.card_at(vec2(187, 253)).first() == "Stack 7"
}

// Finger 1 is on the valley, and finger 2 on the panel. Either may slide whenever it's down.
fn pinch_at_random(panel: Str, viewer: Viewer, edit rng: Rng) {
  tab = viewer.tab
  box = tab.bounding_box(css(panel))
  spots = [vec2(290, 350), vec2(F32(box.x + box.width / 3), F32(box.y + box.height / 2))]
  var landings = [1, 2], liftings = [1, 2], down = List<Int>()
  rng.shuffle(edit landings)
  rng.shuffle(edit liftings)
  for finger in [landings[0], landings[1], liftings[0], liftings[1]] {
    if down.has(finger) {
      tab.finger_up(finger: finger)
      down.retain(other => other != finger)
    } else {
      if finger == 1 { viewer.land(spots[0]) } else { land_on(panel, spots[1], 2, tab) }
      down.push(finger)
    }

    for sliding in down {
      if rng.below(3) > 0 { continue }
      viewer.slide(pixel_near(spots[sliding - 1], 30, edit rng), finger: sliding)
    }
  }
}

test "two fingers build nothing, wherever the second is and however they land, slide and lift" {
  set_time_limit(10m)
  viewer = Viewer.phone_with("Loft")
  tab = viewer.tab
  var rng = random.new(each(0..2))
  tab.tap("Accounts")
  for panel in ["canvas", ".purse", ".accounts", ".toolbar", ".toast:first-child"] {
    for key in ["2", "3", "5"] {
      // One finger still works after the last pinch. At least the second tap brings up a toast.
      wait(6s)
      tab.press("5")
      for _ in 0..2 { viewer.tap(vec2(290, 350)) }

      before = viewer.answers()
      tab.press(key)
      pinch_at_random(panel, viewer, edit rng)
      expect before.size > 1 and viewer.answers() == before
    }
  }
}
