// Draws the valley, from the ground up.
import browser
import gpu
import graphics { Frame }
import shading { black }
import ../valley/district { District }
import ../valley/lanes { Stretch }
import ../valley/valley { Valley }
import ../world { World }
import ./barns
import ./camera { Camera }
import ./ground
import ./marks { Mark }
import ./paint { Shot }
import ./roads
import ./sheep { Sheep }
import ./snow
import ./stacks
import ./trails { Trails }
import ./trees { Tree }
import ./wagons

// What's kept on the GPU between frames. It can all be made again if the GPU is lost.
pub type Picture { scenery: Scenery, trails: Trails = Trails() }

// The things that change only when the map does.
type Scenery {
  edition: Int,
  stretches: gpu.Buffer<Stretch>,
  trees: gpu.Buffer<Tree>,
  flocks: gpu.Buffer<Sheep>,
}

fn Scenery.new(district: District) -> Scenery {
  Scenery {
    edition: district.edition,
    stretches: gpu.Buffer.of(district.lanes.stretches),
    trees: gpu.Buffer.of(trees.plant(district)),
    flocks: gpu.Buffer.of(sheep.flocks(district)),
  }
}

pub fn Picture.new(valley: Valley) -> Picture { Picture { scenery: Scenery(valley.district) } }

pub fn Picture.draw(
  edit self,
  canvas: HTMLCanvasElement,
  world: World,
  camera: Camera,
  guides: [Mark],
  has_sight: Bool,
) {
  valley = world.valley
  if @scenery.edition != valley.district.edition { @scenery = Scenery(valley.district) }

  var frame = Frame.new(canvas)
  shot = Shot {
    land: valley.district.land,
    view: camera.view(),
    pixel: camera.view().size.y / F32(frame.height),
    time: F32(world.time()),
    foliage: ground.foliage_at(valley.trade.now),
  }

  @trails.update(world.wisps)
  glow = @trails.render_glow(edit frame, shot)
  cold = snow.render_cold(edit frame, valley.weather, shot)
  frame.render_to_screen(black, (edit pass) => {
    pass.camera = shot.view
    pass.fill(pixel => {
      at = pixel.position_2d()
      ground.color_at(at, snow.cold_at(cold, at, shot), shot)
    })

    roads.draw(edit pass, @scenery.stretches, shot)
    @trails.draw(edit pass, glow, shot)
    sheep.draw(edit pass, @scenery.flocks, cold, shot)
    trees.draw(edit pass, @scenery.trees, cold, shot)
    snow.draw_mist(edit pass, cold, shot)
    stacks.draw(edit pass, valley, shot)
    barns.draw(edit pass, world, shot)
    marks.draw(edit pass, guides, shot)
    wagons.draw(edit pass, world, shot)
    snow.draw_flakes(edit pass, valley.weather, shot)
    if has_sight { marks.draw(edit pass, marks.of_sight(camera), shot) }
  })
}
