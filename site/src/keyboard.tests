// Playing without a pointer.
import shading { Vec2, vec2 }
import test_tabs { css, wait }
import ./picture/camera { Camera }
import ./viewer { Viewer, is_blue, is_gold, is_green, is_snow, is_white }

with test_tabs

// The valley is paused in most of these tests, so they let time pass without the twin.
fn draw(viewer: Viewer) {
  viewer.tab.set_gpu_drawing(true)
  wait(40ms)
  viewer.tab.set_gpu_drawing(false)
}

fn card(viewer: Viewer) -> List<Text> {
  wait(250ms)
  viewer.tab.texts(css(".details h2"))
}

// Whether the picture has the sight's four strokes, each of them white with a dark edge.
fn is_sight_drawn(viewer: Viewer) -> Bool {
  draw(viewer)
  [vec2(1, 0), vec2(0, 1), vec2(-1, 0), vec2(0, -1)].all(way => {
    stroke = vec2(498, 339) + way * 13.5
    (inside, edge) = (stroke + way.perpendicular() * 0.5, stroke + way.perpendicular() * 2.5)
    is_white(viewer.color_at(viewer.camera.place_under(inside)))
      and viewer.color_at(viewer.camera.place_under(edge)).g < 80
  })
}

test "the sight brings up the card of what's under it, and goes when the mouse moves" {
  set_time_limit(5m)
  var viewer = Viewer.with_keys()
  expect is_sight_drawn(viewer) and card(viewer) == ["Bramfield barn"]
  viewer.press("shift+right shift+right shift+right shift+right")
  expect card(viewer) == ["Oakcombe barn"]

  viewer.point_at(vec2(560, 640))
  expect not is_sight_drawn(viewer) and card(viewer) == []
}

test "the sight stands out on snow, on a field and on water" {
  set_time_limit(5m)
  var viewer = Viewer()
  viewer.point_at(vec2(1132, 417))
  viewer.tab.pointer_down()
  viewer.tab.pointer_up()
  wait(1s)
  viewer.press("p right right up")
  expect is_sight_drawn(viewer) and is_snow(viewer.color_at(vec2(1094, 444)))

  viewer.press("left left left down down")
  for _ in 0..7 { viewer.press("shift+left") }
  expect is_sight_drawn(viewer) and is_green(viewer.color_at(vec2(560, 640)))
  for _ in 0..7 { viewer.press("shift+right") }
  viewer.press("shift+up shift+up")
  expect is_sight_drawn(viewer) and is_blue(viewer.color_at(vec2(634, 623)))
}

test "the Stack and Cold tools draw their rings at the sight" {
  set_time_limit(5m)
  var viewer = Viewer.with_keys()
  viewer.press("3 right right up up")
  at = viewer.camera.place_under(vec2(498, 339))
  site = viewer.world.valley.site_for_stack(at) else panic("there's no site")
  draw(viewer)
  expect is_gold(viewer.color_at(site + vec2(27, 0)))
  without_ring = viewer.color_at(at + vec2(0, 78))

  viewer.press("4")
  draw(viewer)
  expect not is_gold(viewer.color_at(site + vec2(27, 0)))
  expect viewer.color_at(at + vec2(0, 78)).b > without_ring.b + 40
}

test "only Tab or a key in the valley brings up the sight, and it goes with the focus or a press" {
  set_time_limit(5m)
  var viewer = Viewer()
  tab = viewer.tab
  viewer.press("p 1")
  viewer.point_at(vec2(560, 640))
  tab.pointer_down()
  tab.pointer_up()
  viewer.press("ctrl+left n escape")
  expect tab.is_focused(css("canvas")) and card(viewer) == []

  viewer.press("left right")
  expect card(viewer) == ["Bramfield barn"]
  viewer.press("tab")
  expect card(viewer) == []
  viewer.press("shift+tab")
  expect card(viewer) == ["Bramfield barn"]
  tab.right_click(css("canvas"))
  expect card(viewer) == []
}
