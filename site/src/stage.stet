// The canvas, and the loop that runs the valley and draws it on each frame.
import browser
import gpu
import graphics
import shading { vec2 }
import widgets/toasts
import ./controls
import ./hand { Hand, Refusal }
import ./picture/camera { Camera }
import ./picture/marks
import ./picture/picture { Picture }
import ./report { Report }
import ./subject { Card }
import ./valley/valley { most_stacks }
import ./world { World }

// Each time that the browser grants a GPU, it gets a new number.
type Graphics = awaited | missing | ready(number: Int)

// Figures that changed more often than this many milliseconds couldn't be read.
const report_gap = 200.0

pub var latest: Report? = none
pub var card: Card? = none

var screen: HTMLCanvasElement? = none
var support = Graphics.awaited

// A browser may take its GPU away, as after a long sleep, and then have none for a while.
task find_gpu {
  var number = 0
  loop {
    number += 1
    @support = if await gpu.start() { :ready(number) } else { :missing }
    if @support != :missing {
      await gpu.lost()
      @support = :awaited
    }

    await sleep(2s)
  }
}

// The world belongs to this task, so it outlasts any one GPU.
task play {
  run while @screen is some(canvas)
  restart on controls.valley_number

  var world = World(controls.valley_number), camera = Camera(), hand = Hand()
  var picture: Picture? = none, drawn_with = Graphics.awaited
  var last_frame = await Window.next_frame(), last_report = -report_gap
  loop {
    // A hidden tab gets no frames, so the gap is limited.
    now = await Window.next_frame()
    seconds = min(now - last_frame, 250.0) / 1000.0
    last_frame = now

    camera.window = vec2(F32(canvas.client_width), F32(canvas.client_height)).max(vec2(1, 1))
    for gesture in controls.take_gestures() {
      hand.make(gesture, edit world.valley, edit camera) catch refusal {
        toasts.show(explain(refusal))
      }
    }

    hand.keep_working(edit world.valley, camera)
    world.valley.offers_top_ups = controls.offers_top_ups
    world.advance(seconds * controls.speed)
    attention = hand.attention(world.valley, camera)
    if now - last_report >= report_gap {
      last_report = now
      @latest = Report(world.valley)
      @card = attention.map(subject => subject.card(world.valley))
    }

    if drawn_with != @support {
      drawn_with = @support
      picture = if @support is :ready(_) { Picture(world.valley) } else { none }
    }

    graphics.resize_to_display(canvas)
    if edit picture is some(painter) {
      guides = match attention {
        some(subject) => marks.of_subject(subject, world)
        none => []
      }

      painter.draw(
        canvas,
        world,
        camera,
        guides + marks.of_hand(hand, controls.tool, world.valley, camera),
      )
    }
  }
}

fn explain(refusal: Refusal) -> Text {
  match refusal {
    :no_room => "There's no room for a stack there. Try an open field."
    :too_many_stacks => "The merchant can keep only {most_stacks} stacks."
  }
}

pub view Stage() {
  <canvas
    class="tool-{controls.tool.name}"
    role="img"
    aria-label="A valley of barns, lanes and straw wagons"
    tabindex="0"
    on.keydown={controls.press_key(event)}
    on.mount={@screen = element}
    on.pointerdown={controls.press(event)}
    on.pointermove={controls.move(event)}
    on.pointerup={controls.lift(event)}
    on.pointercancel={controls.cancel(event)}
    on.pointerleave={controls.leave()}
    on.wheel={controls.turn_wheel(event)}
    on.contextmenu={event.prevent_default()}
  ></canvas>
  if @support == :missing { <p class="panel no-gpu">"This page needs WebGPU."</p> }
}
