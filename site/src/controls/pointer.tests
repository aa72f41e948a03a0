// A press, from its landing to its lifting.
import shading { vec2 }
import test_tabs { css }
import ../viewer { Viewer, is_blue, is_white }

with test_tabs

test "dragging with the Look tool moves the view" {
  set_time_limit(5m)
  var viewer = Viewer()
  viewer.drag_view(vec2(500, 300), vec2(420, 360))
  viewer.redraw()
  for x in [400, 600, 1000] {
    expect is_blue(viewer.color_at(viewer.world.valley.district.land.river_at(F32(x))))
  }
}

test "a stroke keeps its sketch and its price if a key chooses another tool meanwhile" {
  set_time_limit(5m)
  var viewer = Viewer.paused()
  viewer.press("2")
  viewer.stroke(vec2(634, 530), vec2(634, 756))
  viewer.press("3")
  expect viewer.money() == ["3,140 pence", "This lane costs 452"]
  viewer.redraw()
  expect is_white(viewer.color_at(vec2(634, 700)))
  viewer.tab.pointer_up()
  expect viewer.money() == ["2,688 pence", "This stack costs 1,000"]
}

test "a press keeps its price if a key chooses another tool, by the mouse or by a still finger" {
  set_time_limit(5m)
  var viewer = Viewer.paused()
  (tab, pixel) = (viewer.tab, viewer.camera.pixel_of(vec2(583, 476)))
  viewer.press("5")
  viewer.hold_at(vec2(1013, 508))
  viewer.press("3")
  expect viewer.money() == ["3,140 pence", "This loft costs 80"]
  tab.pointer_up()
  expect viewer.money() == ["3,060 pence", "This stack costs 1,000"]

  for (first, second, price, left) in [
    ("5", "3", "This loft costs 80", "2,980 pence"),
    ("3", "5", "This stack costs 1,000", "1,980 pence"),
  ] {
    viewer.press(first)
    viewer.land(pixel)
    viewer.press(second)
    expect viewer.money()[1] == price
    tab.finger_up()
    expect viewer.money()[0] == left
  }
}

test "choosing Look drops a stroke only if the pointer then moves on" {
  set_time_limit(5m)
  (moves_on, left) = each((false, "2,940 pence"), (true, "3,140 pence"))
  var viewer = Viewer.paused()
  viewer.press("2")
  viewer.stroke(vec2(560, 640), vec2(660, 640))
  viewer.press("1")
  expect viewer.money() == ["3,140 pence", "This lane costs 200"]
  if moves_on { viewer.point_at(vec2(665, 640)) }
  viewer.tab.pointer_up()
  expect viewer.money() == [left]
}

test "a still finger's lane starts where it landed, even if a key has chosen another tool" {
  set_time_limit(5m)
  viewer = Viewer.phone_with("Lane")
  viewer.land(vec2(141, 248))
  viewer.slide(vec2(149, 248))
  viewer.tab.press("4")
  expect viewer.money() == ["3,140 pence"]

  // That's 100 pixels from where it landed, which is 208 paces.
  viewer.slide(vec2(241, 248))
  expect viewer.money() == ["3,140 pence", "This lane costs 415"]
}

test "a right click builds nothing, and each click of a double click builds" {
  set_time_limit(5m)
  var viewer = Viewer.paused()
  viewer.press("3")
  viewer.tab.right_click(css("canvas"))
  expect viewer.answers() == ["3,140 pence"]
  viewer.point_at(vec2(560, 400))
  viewer.tab.double_click(css("canvas"))
  expect viewer.answers() == ["1,140 pence"]
}
