import test_tabs
import ./ground
import ../viewer { Viewer, is_green, is_snow }

test "flakes fall in a spell, and are whiter than the snow that lies there" with test_tabs {
  set_time_limit(5m)
  var viewer = Viewer()
  middle = vec2(560, 640)
  viewer.click(middle)
  viewer.world.valley.bring_cold(middle)
  viewer.close_in_on(middle)
  viewer.skip(1s)

  spell = viewer.world.valley.weather.spells[0]
  shot = Shot {
    land: viewer.world.valley.district.land,
    view: viewer.camera.view(),
    pixel: 1,
    time: F32(viewer.world.time()),
    foliage: ground.foliage_at(0),
  }

  quads = List.filled_by(most_flakes_per_spell, k => Flake { spell, number: F32(k) }.quad(shot))
  large = quads.filter(quad => quad.across.x > 1.8 and (quad.center - middle).length() < 45)
  expect large.size > 0 and large.all(quad => viewer.color_at(quad.center).r > 215)
  expect viewer.color_at(middle).r < 200
}

test "the Cold tool lays snow where it's pressed, and nowhere else" with test_tabs {
  set_time_limit(5m)
  var viewer = Viewer()
  viewer.click(vec2(1100, 420))
  viewer.skip(1s)
  expect is_snow(viewer.color_at(vec2(1100, 420))) and is_green(viewer.color_at(vec2(560, 640)))
}
