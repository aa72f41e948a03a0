// Playing without a pointer.
import shading { vec2 }
import test_tabs { css, wait }
import ../picture/camera { Camera }
import ../viewer { Viewer, is_blue, is_bridge, is_dirt, is_gold, is_green, is_snow, is_white }

with test_tabs

// Whether the picture has the sight's four strokes, each of them white with a dark edge.
fn is_sight_drawn(edit viewer: Viewer) -> Bool {
  viewer.redraw()
  [vec2(1, 0), vec2(0, 1), vec2(-1, 0), vec2(0, -1)].all(way => {
    stroke = vec2(498, 339) + way * 13.5
    (inside, edge) = (stroke + way.perpendicular() * 0.5, stroke + way.perpendicular() * 2.5)
    is_white(viewer.color_at(viewer.camera.place_under(inside)))
      and viewer.color_at(viewer.camera.place_under(edge)).g < 80
  })
}

test "the sight brings up the card of what's under it, and goes when the mouse moves" {
  set_time_limit(5m)
  var viewer = Viewer.with_keys()
  expect is_sight_drawn(edit viewer) and viewer.card().first() == "Bramfield barn"
  viewer.press("shift+right shift+right shift+right shift+right")
  expect viewer.card().first() == "Oakcombe barn"

  viewer.point_at(vec2(560, 640))
  expect not is_sight_drawn(edit viewer) and viewer.card() == []
}

test "the sight stands out on snow, on a field and on water" {
  set_time_limit(5m)
  var viewer = Viewer()
  viewer.click(vec2(1132, 417))
  wait(1s)
  viewer.press("p right right up")
  expect is_sight_drawn(edit viewer) and is_snow(viewer.color_at(vec2(1094, 444)))

  viewer.press("left left left down down")
  for _ in 0..7 { viewer.press("shift+left") }
  expect is_sight_drawn(edit viewer) and is_green(viewer.color_at(vec2(560, 640)))
  for _ in 0..7 { viewer.press("shift+right") }
  viewer.press("shift+up shift+up")
  expect is_sight_drawn(edit viewer) and is_blue(viewer.color_at(vec2(634, 623)))
}

test "the Stack and Cold tools draw their rings at the sight" {
  set_time_limit(5m)
  var viewer = Viewer.with_keys()
  viewer.press("3 right right up up")
  at = viewer.camera.place_under(vec2(498, 339))
  site = viewer.world.valley.site_for_stack(at) else panic("there's no site")
  viewer.redraw()
  expect is_gold(viewer.color_at(site + vec2(27, 0)))
  without_ring = viewer.color_at(at + vec2(0, 78))

  viewer.press("4")
  viewer.redraw()
  expect not is_gold(viewer.color_at(site + vec2(27, 0)))
  expect viewer.color_at(at + vec2(0, 78)).b > without_ring.b + 40
}

test "only Tab or a key in the valley brings up the sight, and it goes with the focus or a press" {
  set_time_limit(5m)
  var viewer = Viewer()
  tab = viewer.tab
  viewer.press("p 1")
  viewer.click(vec2(560, 640))
  viewer.press("ctrl+left n escape")
  expect tab.is_focused(css("canvas")) and viewer.card() == []

  viewer.press("left right")
  expect viewer.card().first() == "Bramfield barn"
  viewer.press("tab")
  expect viewer.card() == []
  viewer.press("shift+tab")
  expect viewer.card().first() == "Bramfield barn"
  tab.right_click(css("canvas"))
  expect viewer.card() == []
}

test "Enter with Look keeps a card up, until it's pressed over nothing" {
  set_time_limit(5m)
  var viewer = Viewer.with_keys()
  viewer.press("1 enter left")
  expect viewer.card().first() == "Bramfield barn"
  viewer.press("enter")
  expect viewer.card() == []
}

fn bales_in_all(viewer: Viewer) -> Int {
  viewer.figures()[4].replace(",", "").to_int() else panic("that isn't a number")
}

test "Enter with Stack builds one stack, however long it's held" {
  set_time_limit(5m)
  var viewer = Viewer.with_keys()
  before = bales_in_all(viewer)
  viewer.press("3 right right up up")
  viewer.tab.key_down("enter")
  viewer.tab.key_repeat("enter")

  // There'd be no room for a second stack in the same place, so it also repeats over an open field.
  expect viewer.world.valley.site_for_stack(vec2(634, 643)) is not none
  viewer.press("left left left down down down")
  viewer.tab.key_repeat("enter")
  viewer.tab.key_up("enter")
  expect bales_in_all(viewer) == before + 450 and viewer.tab.count(css(".toast")) == 0

  viewer.point_at(vec2(1163, 333))
  expect viewer.card().first() == "Stack 7" and viewer.tab.is_visible("Wagons out: 0 of 3.")
}

test "Enter with Stack is refused where a click would be" {
  set_time_limit(5m)
  var viewer = Viewer.with_keys()
  before = viewer.figures()
  viewer.press("3 left left left left left up up up up up enter")
  expect viewer.figures() == before
  expect viewer.tab.is_visible("There's no room for a stack there. Try an open field.")
}

test "Enter with Cold lays snow at the sight, and nowhere else" {
  set_time_limit(5m)
  var viewer = Viewer.with_keys()
  viewer.press("4 right right up enter p")
  wait(1s)

  // The sight brings up a barn's ring, which would hide the ground.
  viewer.press("tab")
  viewer.redraw()
  expect is_snow(viewer.color_at(vec2(1132, 417))) and is_green(viewer.color_at(vec2(560, 640)))
}

test "four days after Enter with Cold, the figures are those that a click gives" {
  set_time_limit(10m)
  var by_keys = Viewer.with_keys()
  by_keys.set_frame_rate(5)
  by_keys.press("4 right right up enter")
  after_enter = by_keys.outcome()

  var by_mouse = Viewer.with_keys()
  by_mouse.set_frame_rate(5)
  by_mouse.click(vec2(1132, 417))
  expect by_mouse.outcome() == after_enter
  expect Viewer.holding("Look").outcome() != after_enter
}

test "Enter on a button or in the dialog only presses the button" {
  set_time_limit(5m)
  var viewer = Viewer.with_keys()
  before = viewer.figures()
  viewer.press("4 tab tab tab")
  expect viewer.tab.is_focused("Stack") and not is_sight_drawn(edit viewer)
  viewer.press("enter")
  expect viewer.tab.texts(css(".tools [aria-pressed=true]")) == ["Stack"]
  expect viewer.figures() == before

  viewer.press("shift+tab shift+tab shift+tab n")
  viewer.tab.press_in("Cancel", "enter")
  expect viewer.figures() == before and viewer.tab.count(css(".toast")) == 0

  // Snow would show on the card of the barn that's under the sight.
  viewer.press("left right p")
  wait(1s)
  expect viewer.card().first() == "Bramfield barn"
    and not viewer.tab.has_text(css(".details"), "The cold")
  viewer.press("4 enter")
  wait(1s)
  expect viewer.tab.has_text(css(".details"), "The cold")
}

test "Enter does nothing while the mouse or a finger is down, and works once it has lifted" {
  set_time_limit(5m)
  var viewer = Viewer.with_keys()
  (tab, before) = (viewer.tab, bales_in_all(viewer))
  viewer.press("1 right right up up")
  viewer.hold_at(vec2(1100, 420))
  viewer.press("3 enter")

  // It's let go over a button, where the valley still has to hear of it.
  tab.point_at("Lane", 5.0, 5.0)
  tab.pointer_up()
  viewer.land(vec2(300, 200))
  viewer.press("3 enter")
  tab.cancel_touch()
  expect bales_in_all(viewer) == before

  viewer.press("enter")
  expect bales_in_all(viewer) == before + 450
}

// ## Lanes

test "two Enters lay a straight lane, which is sketched in between" {
  set_time_limit(5m)
  var viewer = Viewer.with_keys()
  viewer.press("2 left enter down right down left")
  viewer.redraw()
  for y in [570, 618, 700] { expect is_white(viewer.color_at(vec2(634, F32(y)))) }
  expect not is_white(viewer.color_at(vec2(800, 700)))

  viewer.press("enter tab")
  viewer.redraw()
  expect is_dirt(viewer.color_at(vec2(634, 700))) and is_bridge(viewer.color_at(vec2(634, 618)))
}

test "Escape or another tool drops the sketch, and the next Enter starts a new one" {
  set_time_limit(5m)
  var viewer = Viewer.with_keys()
  viewer.press("2 left enter down down {each("escape", "4 2")} enter right")
  viewer.redraw()
  expect is_blue(viewer.color_at(vec2(634, 618))) and is_white(viewer.color_at(vec2(700, 756)))
}

// The figures four days after these keys, which begin in the valley with the Lane tool.
fn after_keys(keys: Str) -> List<Text> {
  var viewer = Viewer.with_keys()
  viewer.set_frame_rate(5)
  viewer.press("2 {keys}")
  viewer.outcome()
}

test "a lane by the keys gives the figures that the mouse's does, and a dropped one changes none" {
  set_time_limit(10m)
  by_mouse = Viewer.holding("Lane")
  by_mouse.stroke(vec2(1132, 304), vec2(1298, 756))
  by_mouse.tab.pointer_up()
  (with_lane, without) = (by_mouse.outcome(), Viewer.holding("Look").outcome())
  expect with_lane != without

  sketch = "right right up up enter down down down down right"
  expect after_keys("{sketch} 2 + - enter") == with_lane
  expect after_keys("{sketch} tab shift+tab enter up up up up left n escape enter") == without
}

test "a new valley has no sketch" {
  set_time_limit(5m)
  var viewer = Viewer.with_keys()
  viewer.press("2 left enter n")
  viewer.tab.press_in("Move", "enter")
  viewer.camera = Camera.filling(vec2(996, 678))
  wait(100ms)
  viewer.press("down down enter right")
  viewer.redraw()
  expect is_white(viewer.color_at(vec2(880, 756))) and not is_white(viewer.color_at(vec2(717, 643)))
}

test "the keys leave a stroke of the mouse alone, but for moving the view under it" {
  set_time_limit(5m)
  var viewer = Viewer.with_keys()
  viewer.press("2")
  viewer.hold_at(vec2(634, 530))
  viewer.press("down enter escape down")
  expect not is_sight_drawn(edit viewer)
  viewer.press("tab")
  viewer.tab.pointer_up()
  viewer.redraw()
  expect is_bridge(viewer.color_at(vec2(634, 618)))
}
