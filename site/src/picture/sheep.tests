import test_tabs
import ../viewer { Viewer }

test "in the cold, a sheep stands against its barn's wall" with test_tabs {
  set_time_limit(5m)
  var viewer = Viewer()
  sheep = flocks(viewer.world.valley.district)
      .first_where(sheep => (sheep.shelter - vec2(800, 500)).length() < 200 and sheep.luck > 0.7)
    else panic("there are no sheep")
  viewer.click(sheep.shelter)
  viewer.close_in_on(sheep.shelter)
  viewer.skip(1s)

  // Wool is a yellowish white. Snow is a blue one, or pink beside an urgent barn.
  color = viewer.color_at(sheep.shelter)
  expect color.g > 160 and Int(color.g) > Int(color.b) + 8
}
