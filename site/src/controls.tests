import shading { vec2 }
import test_tabs { css, wait }
import ./viewer { Viewer }

with test_tabs

// There's room for a stack at the first place, and the stroke from it would be a useful bridge.
const from = vec2(1130, 330)
const to = vec2(1160, 700)

// Opens the page, and stops its clock while the player uses a tool.
pub fn holding(label: Str) -> Viewer {
  viewer = Viewer()
  viewer.tab.set_frame_rate(5)
  viewer.tab.click("Pause")
  viewer.tab.click(label)
  viewer
}

// Lets four days pass, and reads the panels. Any snow, stack or useful lane changes their figures.
pub fn outcome(viewer: Viewer) -> List<Text> {
  wait(1s)
  viewer.tab.click("Hurry")
  wait(8s)
  figures = viewer.tab.texts(css(".stock dd, .thrift, .outlook .key span"))
  viewer.tab.close()
  figures
}

// A test's finger slides in eight moves, so the mouse does too.
fn use_mouse(label: Str, is_stroke: Bool) -> List<Text> {
  viewer = holding(label)
  viewer.point_at(from)
  viewer.tab.pointer_down()
  if is_stroke {
    for k in 1..=8 { viewer.point_at(from.mix(to, F32(k) / 8)) }
  }

  viewer.tab.pointer_up()
  outcome(viewer)
}

fn use_finger(label: Str, is_stroke: Bool) -> List<Text> {
  viewer = holding(label)
  (start, end) = (viewer.camera.pixel_of(from), viewer.camera.pixel_of(to))
  viewer.tab.finger_down(css("canvas"), F64(start.x), F64(start.y))
  if is_stroke {
    viewer.tab.finger_move(css("canvas"), F64(end.x), F64(end.y))
  }

  viewer.tab.finger_up()
  outcome(viewer)
}

test "whichever tool is chosen, a pinch leaves the valley as it was" {
  set_time_limit(5m)
  label = each("Look", "Lane", "Stack", "Cold")
  var viewer = holding(label)
  for finger in 1..=2 { viewer.pinch_and_return(from, lifted_first: finger) }
  expect outcome(viewer) == outcome(holding(label))
}

test "one finger does with each tool just what the mouse does" {
  set_time_limit(5m)
  (label, is_stroke) = each(("Lane", true), ("Stack", false), ("Cold", false), ("Cold", true))
  by_mouse = use_mouse(label, is_stroke)
  expect by_mouse != outcome(holding("Look"))
  expect use_finger(label, is_stroke) == by_mouse
}
