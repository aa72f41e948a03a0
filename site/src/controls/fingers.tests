// One finger on the valley.
import random
import shading { Vec2, vec2 }
import test_tabs
import ../hand { Tool }
import ../session { Session }
import ../viewer { Viewer, pixel_near }

with test_tabs

// There's room for a stack at the first place, and the stroke from it would be a useful bridge.
const from = vec2(1130, 330)
const to = vec2(1160, 700)

// A test's finger slides in eight moves, so the mouse does too.
fn use_mouse(label: Str, is_stroke: Bool) -> List<Text> {
  viewer = Viewer.holding(label)
  viewer.hold_at(from)
  if is_stroke {
    for k in 1..=8 { viewer.point_at(from.mix(to, F32(k) / 8)) }
  }

  viewer.tab.pointer_up()
  viewer.outcome()
}

fn use_finger(label: Str, is_stroke: Bool) -> List<Text> {
  viewer = Viewer.holding(label)
  (start, end) = (viewer.camera.pixel_of(from), viewer.camera.pixel_of(to))
  if is_stroke { viewer.swipe(start, end) } else { viewer.tap(start) }
  viewer.outcome()
}

test "one finger does with each tool just what the mouse does" {
  set_time_limit(5m)
  (label, is_stroke) = each(("Lane", true), ("Stack", false), ("Cold", false), ("Cold", true))
  by_mouse = use_mouse(label, is_stroke)
  expect by_mouse != Viewer.holding("Look").outcome()
  expect use_finger(label, is_stroke) == by_mouse
}

// ## Drifting, on a phone

test "a finger that drifts to the next barn gives that one the loft" {
  set_time_limit(5m)
  viewer = Viewer.phone_with("Loft")
  viewer.swipe(vec2(78, 290), vec2(84, 284))
  expect viewer.card_at(vec2(84, 284))[..2] == ["Fernridge barn", "It has 15 of 25 bales."]
  expect viewer.card_at(vec2(78, 290))[..2] == ["Birchwick barn", "It has 12 of 12 bales."]
  expect viewer.money()[0] == "3,060 pence"
}

test "a finger that drifts builds its stack where a still tap would" {
  set_time_limit(5m)
  viewer = Viewer.phone_with("Stack")
  viewer.swipe(each(vec2(141, 248), vec2(149, 248)), vec2(149, 248))
  expect viewer.card_at(vec2(187, 253)).first() == "Stack 7"
  expect viewer.money()[0] == "2,140 pence"
}

// The twin has a mouse, which clicks where each finger ends up. A key may choose Cold meanwhile.
test "however a finger wanders, its stack or loft is built at the ring" {
  set_time_limit(5m)
  var rng = random.new(each(0..3)), twin = Session(1, vec2(360, 640), true)
  viewer = Viewer.phone_with("Loft")
  tab = viewer.tab
  for tool in List.filled(10, Tool.loft) + [:stack, :stack] {
    (start, most) = (pixel_near(vec2(180, 290), 110, edit rng), rng.between(1, 9))
    bend = pixel_near(start, most, edit rng)
    end = pixel_near(bend, most, edit rng)
    twin.make(:point(end))
    ring = copy twin.guides(tool).last() else continue
    twin.make(:press(end, tool))
    twin.make(:release) catch _ { continue }

    tab.press(if tool == :loft { "5" } else { "3" })
    viewer.land(start)
    for pixel in [bend, end] {
      viewer.slide(pixel)
      if rng.below(4) == 0 { tab.press("4") }
    }

    tab.finger_up()

    built = twin.camera.pixel_of(ring.from)
    twin.make(:point(built))
    expect viewer.card_at(built) == twin.card().map(shown => [shown.title] + shown.lines)
    expect viewer.money()[0] == "{twin.world.valley.books.purse.with_commas()} pence"
  }
}

fn after_snow(start: Vec2, end: Vec2) -> List<Text> {
  viewer = Viewer.phone_with("Cold")
  viewer.swipe(start, end)
  viewer.outcome()
}

test "a finger that drifts brings snow where a still tap would" {
  set_time_limit(5m)
  (start, end) = (vec2(141, 248), vec2(149, 248))
  after_tap = after_snow(end, end)
  expect after_snow(start, start) != after_tap and after_snow(start, end) == after_tap
}

test "a finger that only drifts sketches no lane, and so pays for none" {
  set_time_limit(5m)
  viewer = Viewer.phone_with("Lane")
  tab = viewer.tab
  viewer.land(vec2(141, 248))
  viewer.slide(vec2(149, 248))
  expect viewer.money() == ["3,140 pence"]
  tab.finger_up()
  expect viewer.money() == ["3,140 pence"] and viewer.toasts() == []
}
