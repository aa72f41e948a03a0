// Paying for lanes, as the page shows it.
import shading { vec2 }
import test_tabs
import ./lofts { card }
import ./purse { click, money, paused, stroke, toasts }

with test_tabs

const no_lane = "That's too short, or too close to a lane that's there."

test "a lane of 10 paces is refused, and leaves room for a stack" {
  set_time_limit(5m)
  var viewer = paused()
  viewer.press("2 left enter shift+right enter")
  expect money(viewer.tab) == ["3,140 pence"] and toasts(viewer.tab) == [no_lane]

  // The stack is found on every side of that place.
  viewer.press("3")
  click(viewer, vec2(634, 530))
  for way in [vec2(1, 0), vec2(0, 1), vec2(-1, 0), vec2(0, -1)] {
    viewer.point_at(vec2(634, 530) + way * 10)
    expect card(viewer.tab).first() == "Stack 7"
  }
}

test "a lane of 20 paces is laid, and a sketch that goes nowhere does and says nothing" {
  set_time_limit(5m)
  var viewer = paused()
  viewer.press("2 left enter enter")
  stroke(viewer, vec2(560, 640), vec2(565, 640))
  viewer.tab.pointer_up()
  expect money(viewer.tab) == ["3,140 pence"] and toasts(viewer.tab) == []
  viewer.press("enter shift+right shift+right enter")
  expect money(viewer.tab) == ["3,100 pence"] and toasts(viewer.tab) == []
}

test "a lane that's close beside another, or only goes over one, is refused" {
  set_time_limit(5m)
  var viewer = paused()
  viewer.press("2")
  for (start, purse, refusals) in [
    (vec2(870, 480), "3,140 pence", 1),
    (vec2(560, 640), "2,940 pence", 1),
    (vec2(560, 640), "2,940 pence", 2),
  ] {
    stroke(viewer, start, start + vec2(100, 0))
    viewer.tab.pointer_up()
    expect money(viewer.tab) == [purse]
      and toasts(viewer.tab) == List<Text>.filled(refusals, no_lane)
  }
}
