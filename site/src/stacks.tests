// The stacks that the player places.
import shading { vec2 }
import test_tabs { css, wait }
import ./viewer { Viewer, is_gold, is_red, is_white }

with test_tabs

test "the Stack tool rings the site where it would build" {
  set_time_limit(5m)
  var viewer = Viewer()
  site = viewer.world.valley.site_for_stack(vec2(560, 640)) else panic("there's no site")
  viewer.tab.click("Stack")
  viewer.point_at(vec2(560, 640))
  viewer.redraw()
  expect is_gold(viewer.color_at(site + vec2(27, 0))) and not is_gold(viewer.color_at(site))
}

test "the Stack tool builds a stack with its wagons, or says why it can't" {
  set_time_limit(5m)
  var viewer = Viewer()
  viewer.tab.click("Stack")
  for place in [vec2(10, 10), vec2(560, 640)] { viewer.click(place) }

  viewer.world.valley.buy_stack(vec2(560, 640))
  viewer.redraw()
  expect is_gold(viewer.color_at(viewer.world.valley.district.stacks[6] + vec2(3.8, 12)))
  expect is_white(viewer.color_at(viewer.world.poses[20].at + viewer.world.poses[20].horse * 6))
  expect viewer.tab.is_visible("There's no room for a stack there. Try an open field.")
}

test "a stack that's too dear is red, and is refused unless there's no room for it anyway" {
  set_time_limit(5m)
  var viewer = Viewer.nearly_spent()
  tab = viewer.tab
  expect viewer.money() == ["140 pence", "This stack costs 1,000!"]
  stock = tab.texts(css(".stock dd"))
  site = viewer.world.valley.site_for_stack(vec2(1060, 760)) else panic("there's no site")
  viewer.point_at(vec2(1060, 760))
  viewer.redraw()
  expect is_red(viewer.color_at(site + vec2(27, 0)))

  viewer.click(vec2(1060, 760))
  expect viewer.money()[0] == "140 pence" and tab.texts(css(".stock dd")) == stock
  expect viewer.toasts() == ["The purse can't pay the 1,000 pence for that."]
  wait(6s)
  viewer.click(vec2(20, 20))
  expect viewer.money()[0] == "140 pence"
  expect viewer.toasts() == ["There's no room for a stack there. Try an open field."]
}
