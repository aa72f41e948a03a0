import shading { vec2 }
import test_tabs { open_tab }
import ./picture/trees
import ./valley/valley { Valley }
import ./viewer { Viewer, is_blue, is_dirt, is_green }

with test_tabs

test "the picture has fields, the river, lanes and trees where the map has them" {
  set_time_limit(120s)
  district = Valley(1).district
  viewer = Viewer()
  viewer.redraw()

  expect is_green(viewer.color_at(vec2(1100, 420)))
  expect is_blue(viewer.color_at(district.land.river_at(500)))
  expect is_dirt(viewer.color_at(district.lanes.place_of(0)))

  // In autumn the luckiest trees are red. This one stands alone, so no other covers it.
  wood = trees.plant(district).filter(tree => district.land.rim(tree.at) < 0.9)
  tree = wood.first_where(
    tree => tree.luck > 0.8 and wood.count(other => (other.at - tree.at).length() < 22) == 1
  ) else panic("there's no such tree")
  leaves = viewer.color_at(tree.at)
  expect Int(leaves.r) > Int(leaves.g) + 25
}

test "without a GPU, the page says what it needs" {
  expect open_tab("/").is_visible("This page needs WebGPU.")
}
