import test_tabs { css }
import ../viewer { Viewer, is_dark, is_gold, is_mint, is_red }

// The barns near a place that no wagon is hiding.
fn barns_around(place: Vec2, world: World) -> List<Int> {
  farms = world.valley.district.farms
  List
    .filled_by(farms.size, k => k)
    .filter(barn => (farms[barn].at - place).length() < 45)
    .filter(barn => world.poses.all(pose => (pose.at - farms[barn].at).length() > 35))
}

test "a barn's rim is red only if it's urgent, and mint only if a top-up is coming" with test_tabs {
  set_time_limit(5m)
  var viewer = Viewer()
  viewer.tab.click("Pause")
  world = copy viewer.world
  (farms, statuses) = (world.valley.district.farms, world.valley.statuses())
  mixed = farms.first_where(
    farm => Set.of(barns_around(farm.at, world).map(barn => statuses[barn])).size == 3
  ) else panic("no hamlet has barns of all three kinds")
  viewer.close_in_on(mixed.at)
  viewer.redraw()

  for barn in barns_around(mixed.at, world) {
    rim = viewer.color_at(farms[barn].at - vec2(0, farms[barn].radius() - 0.6))
    expect is_red(rim) == (statuses[barn] == :urgent)
    expect is_mint(rim) == (statuses[barn] == :top_up_coming)
  }
}

test "when a blizzard empties barns, the page says how many, and those are red right through"
    with test_tabs {
  set_time_limit(10m)
  var viewer = Viewer()
  viewer.tab.click("Top-ups")
  viewer.tab.click("Hurry")
  viewer.set_frame_rate(5)
  while not viewer.tab.is_visible(css(".broken")) {
    for row in 0..4 {
      viewer.hold_at(vec2(250, 230 + F32(row) * 170))
      for column in 1..8 {
        viewer.point_at(vec2(250 + F32(column) * 160, 230 + F32(row) * 170))
      }

      viewer.tab.pointer_up()
    }

    viewer.watch(4s)
  }

  viewer.tab.click("Pause")
  viewer.skip(1s)
  farms = viewer.world.valley.district.farms
  red = farms.count(farm => {
    color = viewer.color_at(farm.at)
    color.r > 140 and color.g < 85 and color.b < 85
  })

  expect viewer.tab.texts(css(".promise")) == ["{red.with_noun("barn has", "barns have")} run out!"]
}

test "a low barn has gold only at the bottom, and fills when its wagon has come" with test_tabs {
  set_time_limit(5m)
  var viewer = Viewer()
  viewer.redraw()
  stops = viewer.world.valley.trade.rounds.flat_map(round => round.stops)
  farms = copy viewer.world.valley.district.farms
  stop = stops.first_where(
    stop => stop.purpose == :urgent and farms[stop.barn].capacity > 24 and stop.arrives < 140
  ) else panic("no large urgent barn is due")
  farm = farms[stop.barn]
  (top, bottom) = (farm.at - vec2(0, 3), farm.at + vec2(0, farm.radius() - 3.5))
  expect is_dark(viewer.color_at(top)) and is_gold(viewer.color_at(bottom))

  viewer.skip(5s)
  expect is_gold(viewer.color_at(top))
}
