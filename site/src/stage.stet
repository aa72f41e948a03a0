// The canvas, and the loop that runs the valley and draws it on each frame.
import browser
import gpu
import graphics
import shading { Vec2, vec2 }
import widgets/toasts
import ./controls/keys
import ./controls/pointer
import ./controls/queue
import ./controls/settings
import ./hand { Quote, Tool }
import ./picture/picture { Picture }
import ./refusals
import ./report { Report, describe_profit }
import ./session { Session }
import ./subject { Card }

// Each time that the browser grants a GPU, it gets a new number.
type Graphics = awaited | missing | ready(number: Int)

// The panels are brought up to date after this many milliseconds. Any faster is hard to read.
const report_gap = 200.0

pub var latest: Report? = none
pub var card: Card? = none
pub var quote: Quote? = none
pub var has_sight = false

var screen: HTMLCanvasElement? = none
var support = Graphics.awaited

// A browser may take its GPU away, as after a long sleep, and then have none for a while.
task find_gpu {
  var number = 0
  loop {
    number += 1
    @support = if await gpu.start() { :ready(number) } else { :missing }
    if @support != :missing {
      await gpu.lost()
      @support = :awaited
    }

    await sleep(2s)
  }
}

// The session belongs to this task, so it outlasts any one GPU.
task play {
  run while @screen is some(canvas)
  restart on settings.valley_number

  var session = Session(settings.valley_number, size_of(canvas), settings.offers_top_ups)
  var easel = Easel {}
  var last_frame = await Window.next_frame(), last_report = -report_gap
  loop {
    // A hidden tab gets no frames, so the gap is limited.
    now = await Window.next_frame()
    seconds = min(now - last_frame, 250.0) / 1000.0
    last_frame = now

    session.resize(size_of(canvas))
    for gesture in queue.take_all() {
      session.make(gesture) catch refusal { refusals.show(refusal) }
    }

    years_before = session.world.valley.books.finished.size
    session.advance(seconds * settings.speed, settings.offers_top_ups)
    for year in session.world.valley.books.finished[years_before..] {
      toasts.show("Year {year.number} made {describe_profit(year)}.")
    }

    easel.draw(canvas, session, @support, settings.tool)
    @has_sight = session.has_sight()
    @quote = session.quote(settings.tool)
    if now - last_report >= report_gap {
      last_report = now
      @latest = Report(session.world.valley)
      @card = session.card()
    }
  }
}

fn size_of(canvas: HTMLCanvasElement) -> Vec2 {
  vec2(F32(max(canvas.client_width, 1)), F32(max(canvas.client_height, 1)))
}

// A picture, and the GPU that it was made with.
data Easel { picture: Picture? = none, support: Graphics = :awaited }

fn Easel.draw(
  edit self,
  canvas: HTMLCanvasElement,
  session: Session,
  support: Graphics,
  tool: Tool,
) {
  if @support != support {
    @support = support
    @picture = if support is :ready(_) { Picture(session.world.valley) } else { none }
  }

  if edit @picture is some(picture) {
    graphics.resize_to_display(canvas)
    picture.draw(canvas, session.world, session.camera, session.guides(tool), session.has_sight())
  }
}

pub view Stage() {
  <canvas
    class="tool-{settings.tool.name}"
    role="img"
    aria-label="A valley of barns, lanes and straw wagons"
    tabindex="0"
    on.keydown={keys.press(event)}
    on.keyup={keys.lift(event)}
    on.blur={keys.lose_focus()}
    on.mount={
      @screen = element
      pointer.watch_for_pinches()
    }
    on.pointerdown={pointer.land(event)}
    on.pointermove={pointer.move(event)}
    on.pointerup={pointer.lift(event)}
    on.pointercancel={pointer.cancel(event)}
    on.pointerleave={pointer.give_up()}
    on.wheel={pointer.turn_wheel(event)}
    on.contextmenu={event.prevent_default()}
  ></canvas>
  if @support == :missing { <p class="panel no-gpu">"This page needs WebGPU."</p> }
}
