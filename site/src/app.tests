import test_tabs { open_tab }
import ./viewer { Viewer, is_blue }

with test_tabs

test "the picture comes back after the GPU is lost" {
  set_time_limit(5m)
  var viewer = Viewer()
  viewer.redraw()
  viewer.tab.lose_gpu(missing_for: 1s)
  viewer.skip(3s)
  expect is_blue(viewer.color_at(viewer.world.valley.district.land.river_at(500)))
}

test "without a GPU, the page says what it needs" {
  expect open_tab("/").is_visible("This page needs WebGPU.")
}
