import test_tabs
import ../viewer { Viewer, is_mint, is_red }

// The barns near a place that no wagon is hiding.
fn barns_around(place: Vec2, world: World) -> List<Int> {
  farms = world.valley.district.farms
  List
    .filled_by(farms.size, k => k)
    .filter(barn => (farms[barn].at - place).length() < 45)
    .filter(barn => world.poses.all(pose => (pose.at - farms[barn].at).length() > 35))
}

test "a barn's rim is red only if it's urgent, and mint only if a top-up is coming" with test_tabs {
  set_time_limit(5m)
  var viewer = Viewer()
  viewer.tab.click("Pause")
  world = copy viewer.world
  (farms, statuses) = (world.valley.district.farms, world.valley.statuses())
  mixed = farms.first_where(
    farm => Set.of(barns_around(farm.at, world).map(barn => statuses[barn])).size == 3
  ) else panic("no hamlet has barns of all three kinds")
  viewer.close_in_on(mixed.at)
  viewer.redraw()

  for barn in barns_around(mixed.at, world) {
    rim = viewer.color_at(farms[barn].at - vec2(0, farms[barn].radius() - 0.6))
    expect is_red(rim) == (statuses[barn] == :urgent)
    expect is_mint(rim) == (statuses[barn] == :top_up_coming)
  }
}
