// The lanes that the player draws: their sketches, their prices and their refusals.
import shading { vec2 }
import test_tabs { wait }
import ./valley/valley { Refusal }
import ./valleys { on_day_two }
import ./viewer { Viewer, is_bridge, is_dirt, is_red, is_white }

with test_tabs

test "a lane shows as a sketch while it's drawn, and then as a lane with a bridge" {
  set_time_limit(5m)
  var viewer = Viewer()
  crossing = viewer.world.valley.district.land.river_at(600)
  viewer.tab.click("Lane")
  viewer.stroke(crossing - vec2(0, 60), crossing + vec2(0, 120))
  viewer.redraw()
  expect is_white(viewer.color_at(crossing + vec2(0, 70)))

  viewer.tab.pointer_up()
  viewer.redraw()
  expect is_dirt(viewer.color_at(crossing + vec2(0, 70)))
  expect is_bridge(viewer.color_at(crossing))
}

// ## Prices

test "a lane's price shows as the keys sketch it, and is paid only when it's laid" {
  set_time_limit(5m)
  var viewer = Viewer.paused()
  viewer.press("2 left")
  expect viewer.money() == ["3,140 pence"]
  viewer.press("enter down down")
  expect viewer.money() == ["3,140 pence", "This lane costs 452"]
  viewer.press("escape")
  expect viewer.money() == ["3,140 pence"]
  viewer.press("up up enter down down enter")
  expect viewer.money() == ["2,688 pence"]
}

test "the mouse and a finger pay what the keys do" {
  set_time_limit(5m)
  var viewer = Viewer.paused()
  viewer.press("2")
  viewer.stroke(vec2(634, 530), vec2(634, 756))
  expect viewer.money() == ["3,140 pence", "This lane costs 452"]
  viewer.tab.pointer_up()
  expect viewer.money() == ["2,688 pence"]

  viewer.land(viewer.camera.pixel_of(vec2(560, 530)))
  viewer.slide(viewer.camera.pixel_of(vec2(560, 756)))
  expect viewer.money() == ["2,688 pence", "This lane costs 452"]
  viewer.tab.finger_up()
  expect viewer.money() == ["2,236 pence"]
}

test "a sketch stops at the map's edge, and so does its price" {
  set_time_limit(5m)
  var viewer = Viewer.paused()
  viewer.press("2")
  viewer.hold_at(vec2(1500, 530))
  viewer.point_at_pixel(vec2(990, 339))
  expect viewer.money() == ["3,140 pence", "This lane costs 200"]
  viewer.tab.pointer_up()
  expect viewer.money() == ["2,940 pence"]
}

test "the whole sketch is paid for, even if only a part of it is new" {
  set_time_limit(5m)
  var viewer = Viewer.paused()
  viewer.press("2")
  viewer.stroke(vec2(560, 640), vec2(660, 640))
  viewer.tab.pointer_up()
  viewer.stroke(vec2(560, 640), vec2(700, 640))
  expect viewer.money() == ["2,940 pence", "This lane costs 280"]
  viewer.tab.pointer_up()
  expect viewer.money() == ["2,660 pence"]
}

// ## Refusals

const adds_no_lane = "That's too short, or too close to a lane that's there."

test "a lane of 10 paces is refused, and leaves room for a stack" {
  set_time_limit(5m)
  var viewer = Viewer.paused()
  viewer.press("2 left enter shift+right enter")
  expect viewer.money() == ["3,140 pence"] and viewer.toasts() == [adds_no_lane]

  // The stack is found on every side of that place.
  viewer.press("3")
  viewer.click(vec2(634, 530))
  for way in [vec2(1, 0), vec2(0, 1), vec2(-1, 0), vec2(0, -1)] {
    viewer.point_at(vec2(634, 530) + way * 10)
    expect viewer.card().first() == "Stack 7"
  }
}

test "a lane of 20 paces is laid, and a sketch that goes nowhere does and says nothing" {
  set_time_limit(5m)
  var viewer = Viewer.paused()
  viewer.press("2 left enter enter")
  viewer.stroke(vec2(560, 640), vec2(565, 640))
  viewer.tab.pointer_up()
  expect viewer.money() == ["3,140 pence"] and viewer.toasts() == []
  viewer.press("enter shift+right shift+right enter")
  expect viewer.money() == ["3,100 pence"] and viewer.toasts() == []
}

test "a lane that's close beside another, or only goes over one, is refused" {
  set_time_limit(5m)
  var viewer = Viewer.paused()
  viewer.press("2")
  for (start, purse, refusals) in [
    (vec2(870, 480), "3,140 pence", 1),
    (vec2(560, 640), "2,940 pence", 1),
    (vec2(560, 640), "2,940 pence", 2),
  ] {
    viewer.stroke(start, start + vec2(100, 0))
    viewer.tab.pointer_up()
    expect viewer.money() == [purse]
      and viewer.toasts() == List<Text>.filled(refusals, adds_no_lane)
  }
}

test "a lane that's too dear is red and refused, and one that empties the purse is laid" {
  set_time_limit(5m)
  var viewer = Viewer.nearly_spent()
  (tab, midway) = (viewer.tab, vec2(634, 570))
  viewer.press("2")
  viewer.redraw()
  field = viewer.color_at(midway)
  viewer.stroke(vec2(634, 530), vec2(634, 601))
  viewer.redraw()
  expect is_red(viewer.color_at(midway)) and viewer.money() == ["140 pence", "This lane costs 142!"]
  tab.pointer_up()
  viewer.redraw()
  expect viewer.color_at(midway) == field and viewer.money() == ["140 pence"]
  expect viewer.toasts() == ["The purse can't pay the 142 pence for that."]

  wait(6s)
  viewer.stroke(vec2(634, 530), vec2(634, 600))
  viewer.redraw()
  expect is_white(viewer.color_at(midway))
    and viewer.money() == ["140 pence", "This lane costs 140"]
  tab.pointer_up()
  viewer.redraw()
  expect is_dirt(viewer.color_at(midway)) and viewer.money() == ["0 pence"]
  viewer.click(vec2(634, 700))
  expect viewer.money() == ["0 pence"] and viewer.toasts() == []
}

test "a lane that's too short to lay is refused, and a stack can then stand just there" {
  var valley = on_day_two()
  expect valley.buy_lane([vec2(634, 530), vec2(644, 530)]) fails Refusal.adds_no_lane
  valley.buy_stack(vec2(634, 530))
  expect valley.district.stacks[6] == vec2(634, 530) and valley.books.purse == 2140
}

test "going over any stretch of the valley's own lanes is refused" {
  set_time_limit(120s)
  var valley = on_day_two()
  for stretch in copy valley.district.lanes.stretches {
    expect valley.buy_lane([stretch.from, stretch.to]) fails Refusal.adds_no_lane
  }
}
