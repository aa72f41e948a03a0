// The page: it runs the valley, and draws it on each frame.
import browser
import gpu
import graphics
import shading { vec2 }
import ./picture/camera { Camera }
import ./picture/picture { Picture }
import ./world { World }

var screen: HTMLCanvasElement? = none
var has_gpu: Bool? = none

// A browser may take its GPU away, as after a long sleep, and then have none for a while.
task find_gpu {
  loop {
    @has_gpu = await gpu.start()
    if @has_gpu == true {
      await gpu.lost()
      @has_gpu = none
    }

    await sleep(2s)
  }
}

task play {
  run while @has_gpu == true and @screen is some(canvas)

  var world = World(1), camera = Camera()
  var picture = Picture(world.valley), last_frame = await Window.next_frame()
  loop {
    // A hidden tab gets no frames, so the gap is limited.
    now = await Window.next_frame()
    world.advance(min(now - last_frame, 250.0) / 1000.0)
    last_frame = now

    graphics.resize_to_display(canvas)
    camera.window = vec2(F32(canvas.client_width), F32(canvas.client_height)).max(vec2(1, 1))
    picture.draw(canvas, world, camera)
  }
}

view Page() {
  <main>
    <canvas
      role="img"
      aria-label="A valley of barns, lanes and straw wagons"
      on.mount={@screen = element}
    ></canvas>
    if @has_gpu == false { <p>"This page needs WebGPU."</p> }
  </main>
}
