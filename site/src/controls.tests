// A press, from its landing to its lifting.
import shading { vec2 }
import test_tabs
import ./viewer { Viewer, is_blue, is_white }

with test_tabs

test "dragging with the Look tool moves the view" {
  set_time_limit(5m)
  var viewer = Viewer()
  viewer.drag_view(vec2(500, 300), vec2(420, 360))
  viewer.redraw()
  for x in [400, 600, 1000] {
    expect is_blue(viewer.color_at(viewer.world.valley.district.land.river_at(F32(x))))
  }
}

test "a stroke keeps its sketch and its price if a key chooses another tool meanwhile" {
  set_time_limit(5m)
  var viewer = Viewer.paused()
  viewer.press("2")
  viewer.stroke(vec2(634, 530), vec2(634, 756))
  viewer.press("3")
  expect viewer.money() == ["3,140 pence", "This lane costs 452"]
  viewer.redraw()
  expect is_white(viewer.color_at(vec2(634, 700)))
  viewer.tab.pointer_up()
  expect viewer.money() == ["2,688 pence", "This stack costs 1,000"]
}

test "a press keeps its price if a key chooses another tool, by the mouse or by a still finger" {
  set_time_limit(5m)
  var viewer = Viewer.paused()
  (tab, pixel) = (viewer.tab, viewer.camera.pixel_of(vec2(583, 476)))
  viewer.press("5")
  viewer.hold_at(vec2(1013, 508))
  viewer.press("3")
  expect viewer.money() == ["3,140 pence", "This loft costs 80"]
  tab.pointer_up()
  expect viewer.money() == ["3,060 pence", "This stack costs 1,000"]

  for (first, second, price, left) in [
    ("5", "3", "This loft costs 80", "2,980 pence"),
    ("3", "5", "This stack costs 1,000", "1,980 pence"),
  ] {
    viewer.press(first)
    viewer.land(pixel)
    viewer.press(second)
    expect viewer.money()[1] == price
    tab.finger_up()
    expect viewer.money()[0] == left
  }
}
