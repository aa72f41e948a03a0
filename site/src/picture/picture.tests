import shading { Vec2, direction, vec2 }
import test_tabs { TestColor, css }
import ../valley/land { to_line }
import ../viewer { Viewer, is_blue, is_dirt, is_green, is_straw }

with test_tabs

// Places on the lanes, away from wagons and bridges, from the barest to the most thickly strewn.
fn lanes_by_wisps(world: World) -> List<Vec2> {
  (district, wisps) = (world.valley.district, world.wisps.batches.flat_map(batch => batch.wisps))
  district.lanes.junctions
    .map(junction => junction.at)
    .filter(at => district.land.river_distance(at) > 25)
    .filter(at => world.poses.all(pose => (pose.at - at).length() > 35))
    .sorted_by(at => wisps.count(wisp => (wisp.at - at).length() < 8))
}

test "the picture has fields, the river, lanes and trees where the map has them" {
  set_time_limit(5m)
  var viewer = Viewer()
  viewer.redraw()
  district = viewer.world.valley.district

  expect is_green(viewer.color_at(vec2(1100, 420)))
  expect is_blue(viewer.color_at(district.land.river_at(500)))
  expect is_dirt(viewer.color_at(lanes_by_wisps(viewer.world)[0]))

  // In autumn the luckiest trees are russet. This one stands alone, so no other covers it.
  wood = trees.plant(district).filter(tree => district.land.rim(tree.at) < 0.9)
  tree = wood.first_where(
    tree => tree.luck > 0.8 and wood.count(other => (other.at - tree.at).length() < 22) == 1
  ) else panic("there's no such tree")
  leaves = viewer.color_at(tree.at)
  expect Int(leaves.r) > Int(leaves.g) + 25
}

test "in a minute, wisps paint the busiest lane and leave the quietest bare" {
  set_time_limit(10m)
  var viewer = Viewer()
  viewer.skip(60s)

  places = lanes_by_wisps(viewer.world)
  expect is_dirt(viewer.color_at(places[0]))
  expect is_straw(viewer.color_at(places[places.size - 1]))
}

// Ground just beside a place on a lane, with no stalk on it, so that only the glow can color it.
fn ground_beside(place: Vec2, world: World) -> Vec2 {
  wisps = world.wisps.batches.flat_map(batch => batch.wisps)
  stretches = world.valley.district.lanes.stretches
  List
      .filled_by(8, k => place + direction(F32(k) * 0.785) * 8)
      .filter(at => stretches.all(stretch => to_line(at, stretch.from, stretch.to) > 5))
      .first_where(at => wisps.all(wisp => (wisp.at - at).length() > 3))
    else panic("there's no bare ground there")
}

fn warmth(color: TestColor) -> Int { color.r - color.b }

test "in a minute, the ground glows beside the busiest lane, and not beside the quietest" {
  set_time_limit(10m)
  var viewer = Viewer(), later = World(1)
  later.advance(60.0)
  places = lanes_by_wisps(later)
  (quiet, busy) = (ground_beside(places[0], later), ground_beside(places[places.size - 1], later))
  viewer.redraw()
  (quiet_at_first, busy_at_first) = (viewer.color_at(quiet), viewer.color_at(busy))

  viewer.skip(60s)
  expect warmth(viewer.color_at(busy)) > warmth(busy_at_first) + 15
  expect viewer.color_at(quiet) == quiet_at_first and warmth(quiet_at_first) <= 0
}

test "the fields turn from green to blue in winter" {
  set_time_limit(10m)
  var viewer = Viewer()
  viewer.tab.click("Hurry")
  viewer.skip(21s)
  expect viewer.tab.texts(css(".date")) == ["Day 12, Winter"]
  expect is_blue(viewer.color_at(vec2(560, 640)))
}
