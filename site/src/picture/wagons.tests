import test_tabs
import ../viewer { Viewer, is_straw }

// The top of the arc of a large delivery that's in the air now, if that's over open ground.
fn top_of_an_arc(world: World) -> Vec2? {
  for toss in world.tosses {
    is_halfway = (F32(world.time()) - toss.thrown - toss_ticks / 2).abs() < 0.1
    is_in_stream = world.tosses.count(
      other => other.from == toss.from and (other.thrown - toss.thrown).abs() < 0.9
    ) > 4
    top = toss.from.mix(toss.to, 0.5) - vec2(0, 13)
    is_clear = world.valley.district.farms.all(farm => (farm.at - top).length() > farm.radius() + 3)
      and world.valley.district.lanes.junction_near(top, 13) is none
    if is_halfway and is_in_stream and is_clear { return top }
  }

  none
}

test "bales fly in an arc from a wagon to a barn" with test_tabs {
  set_time_limit(5m)
  var viewer = Viewer(), ahead = World(1), steps = 0
  while steps < 10 or top_of_an_arc(ahead) is none {
    ahead.advance(0.01)
    steps += 1
  }

  top = top_of_an_arc(ahead) else panic("no bale is in the air")
  viewer.close_in_on(top)
  viewer.watch(10ms * steps)
  viewer.tab.click("Pause")
  viewer.redraw()
  expect is_straw(viewer.color_at(top))
}
