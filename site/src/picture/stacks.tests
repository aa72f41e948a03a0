import test_tabs
import ../viewer { Viewer, is_dark, is_gold }

test "a stack that's half full has bales in its southern rows alone" with test_tabs {
  set_time_limit(5m)
  var viewer = Viewer()
  viewer.redraw()
  for stack, at in viewer.world.valley.district.stacks {
    expect 300 < viewer.world.valley.trade.ledger.stacks[stack] < 700
    expect is_gold(viewer.color_at(at + vec2(3.8, 7.4)))
      and is_dark(viewer.color_at(at + vec2(3.8, -12)))
  }
}
