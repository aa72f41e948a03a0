test "what's under the pointer stays there through a drag and a zoom" {
  var camera = Camera()
  held = camera.place_under(vec2(300, 200))
  camera.drag(vec2(300, 200), vec2(350, 180), 3)
  expect camera.zoom == 3 and (camera.pixel_of(held) - vec2(350, 180)).length() < 0.01
}

test "the valley can't be dragged or zoomed out of sight" {
  var camera = Camera()
  camera.drag(vec2(0, 0), vec2(9000, -9000), 0.01)
  expect camera.zoom == 1 and camera.place_under(camera.window / 2) == vec2(0, 1000)
}

test "a wide window starts with the whole valley, and a phone with all of its height" {
  wide = Camera.filling(vec2(1440, 900)).view().size
  expect wide.x >= 1600 and wide.y >= 1000
  expect 1000 <= Camera.filling(vec2(390, 800)).view().size.y < 1400
}
