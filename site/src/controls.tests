import shading { vec2 }
import test_tabs { css, wait }
import ./viewer { Viewer }

with test_tabs

// There's room for a stack at the first place, and the stroke from it would be a useful bridge.
const from = vec2(1130, 330)
const to = vec2(1160, 700)

// A test's finger slides in eight moves, so the mouse does too.
fn use_mouse(label: Str, is_stroke: Bool) -> List<Text> {
  viewer = Viewer.holding(label)
  viewer.hold_at(from)
  if is_stroke {
    for k in 1..=8 { viewer.point_at(from.mix(to, F32(k) / 8)) }
  }

  viewer.tab.pointer_up()
  viewer.outcome()
}

fn use_finger(label: Str, is_stroke: Bool) -> List<Text> {
  viewer = Viewer.holding(label)
  (start, end) = (viewer.camera.pixel_of(from), viewer.camera.pixel_of(to))
  if is_stroke { viewer.swipe(start, end) } else { viewer.tap(start) }
  viewer.outcome()
}

test "whichever tool is chosen, a pinch leaves the valley as it was" {
  set_time_limit(5m)
  label = each("Look", "Lane", "Stack", "Cold")
  var viewer = Viewer.holding(label)
  for finger in 1..=2 { viewer.pinch_and_return(from, lifted_first: finger) }
  expect viewer.outcome() == Viewer.holding(label).outcome()
}

test "one finger does with each tool just what the mouse does" {
  set_time_limit(5m)
  (label, is_stroke) = each(("Lane", true), ("Stack", false), ("Cold", false), ("Cold", true))
  by_mouse = use_mouse(label, is_stroke)
  expect by_mouse != Viewer.holding("Look").outcome()
  expect use_finger(label, is_stroke) == by_mouse
}
