import test_tabs
import ../viewer { Viewer, is_blue, is_gold, is_straw, is_white }

// The top of the arc of a large delivery that's in the air now, if that's over open ground.
fn top_of_an_arc(world: World) -> Vec2? {
  for toss in world.tosses {
    is_halfway = (F32(world.time()) - toss.thrown - toss_ticks / 2).abs() < 0.1
    is_in_stream = world.tosses.count(
      other => other.from == toss.from and (other.thrown - toss.thrown).abs() < 0.9
    ) > 4
    top = toss.from.mix(toss.to, 0.5) - vec2(0, 13)
    is_clear = world.valley.district.farms.all(farm => (farm.at - top).length() > farm.radius() + 3)
      and world.valley.district.lanes.junction_near(top, 13) is none
    if is_halfway and is_in_stream and is_clear { return top }
  }

  none
}

test "bales fly in an arc from a wagon to a barn" with test_tabs {
  set_time_limit(5m)
  var viewer = Viewer(), ahead = World(1), steps = 0
  while steps < 10 or top_of_an_arc(ahead) is none {
    ahead.advance(0.01)
    steps += 1
  }

  top = top_of_an_arc(ahead) else panic("no bale is in the air")
  viewer.close_in_on(top)
  viewer.watch(10ms * steps)
  viewer.tab.click("Pause")
  viewer.redraw()
  expect is_straw(viewer.color_at(top))
}

test "each wagon is drawn where it has got to, with a horse in front and its load behind"
    with test_tabs {
  set_time_limit(5m)
  var viewer = Viewer()
  viewer.skip(2s)

  // The twin can be a frame ahead of the page, so this looks at the middles of things.
  cargoes = viewer.world.valley.trade.ledger.wagons
  expect cargoes.any(bales => bales >= 120) and cargoes.any(bales => bales <= 56)
  for wagon, pose in viewer.world.poses {
    expect is_white(viewer.color_at(pose.at + pose.horse * 6))
    (front, back) = (vec2(-7, 2).rotate(pose.cart), vec2(-13, 2).rotate(pose.cart))
    if cargoes[wagon] >= 120 { expect is_gold(viewer.color_at(pose.at + front)) }
    if cargoes[wagon] <= 56 { expect is_blue(viewer.color_at(pose.at + back)) }
  }
}
