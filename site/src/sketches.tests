// Paying for lanes, as the page shows it.
import shading { vec2 }
import test_tabs
import ./viewer { Viewer }

with test_tabs

const no_lane = "That's too short, or too close to a lane that's there."

test "a lane of 10 paces is refused, and leaves room for a stack" {
  set_time_limit(5m)
  var viewer = Viewer.paused()
  viewer.press("2 left enter shift+right enter")
  expect viewer.money() == ["3,140 pence"] and viewer.toasts() == [no_lane]

  // The stack is found on every side of that place.
  viewer.press("3")
  viewer.click(vec2(634, 530))
  for way in [vec2(1, 0), vec2(0, 1), vec2(-1, 0), vec2(0, -1)] {
    viewer.point_at(vec2(634, 530) + way * 10)
    expect viewer.card().first() == "Stack 7"
  }
}

test "a lane of 20 paces is laid, and a sketch that goes nowhere does and says nothing" {
  set_time_limit(5m)
  var viewer = Viewer.paused()
  viewer.press("2 left enter enter")
  viewer.stroke(vec2(560, 640), vec2(565, 640))
  viewer.tab.pointer_up()
  expect viewer.money() == ["3,140 pence"] and viewer.toasts() == []
  viewer.press("enter shift+right shift+right enter")
  expect viewer.money() == ["3,100 pence"] and viewer.toasts() == []
}

test "a lane that's close beside another, or only goes over one, is refused" {
  set_time_limit(5m)
  var viewer = Viewer.paused()
  viewer.press("2")
  for (start, purse, refusals) in [
    (vec2(870, 480), "3,140 pence", 1),
    (vec2(560, 640), "2,940 pence", 1),
    (vec2(560, 640), "2,940 pence", 2),
  ] {
    viewer.stroke(start, start + vec2(100, 0))
    viewer.tab.pointer_up()
    expect viewer.money() == [purse] and viewer.toasts() == List<Text>.filled(refusals, no_lane)
  }
}
