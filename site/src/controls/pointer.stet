// The mouse and the fingers. A press lands, may move, and then either lifts or is given up.
import browser
import shading { Vec2, vec2 }
import extra/gestures { Pointers }
import ../hand { Tool }
import ./covers
import ./queue
import ./settings

// What the latest press is doing.
type Press =
  // A finger's press is held back until it slides or lifts, since it may be the start of a pinch.
  | held_back(Finger)
  // The hand follows the pointer, and uses whatever tool it holds. It holds none once the press has
  // lifted or been given up.
  | pointing
  // It's a pinch or another button's drag, which never uses the tool.
  | moving_view

// A finger may drift while it's held back, and `aim` is the pixel that the tool's ring has followed
// it to.
data Finger { tool: Tool, landed: Vec2, aim: Vec2 }

var pointers = Pointers.new()
var press = Press.pointing

pub fn is_down() -> Bool { @pointers.count() > 0 }

fn pixel_of(event: PointerEvent) -> Vec2 { vec2(F32(event.x), F32(event.y)) }

// ## Landing

// One finger or the main button uses the tool. Any other press moves the view.
pub fn land(event: PointerEvent) {
  queue.send(:hide_sight)
  @pointers.press(event)
  if @pointers.count() != 1 or event.button != 0 { return give_up_for_view() }

  pixel = pixel_of(event)
  if event.touch {
    @press = :held_back(Finger { tool: settings.tool, landed: pixel, aim: pixel })
    queue.send(:point(pixel))
  } else {
    start_using(settings.tool, pixel)
  }
}

// The valley never hears of a finger that lands on a panel, so this listens to the whole page. A
// finger's touchstart comes after its pointerdown, while its press is still held back.
pub fn watch_for_pinches() {
  document.on_touchstart(event => if event.touches.size > 1 { give_up_for_view() }, capture: true)
}

fn start_using(tool: Tool, pixel: Vec2) {
  @press = :pointing
  queue.send(:press(pixel, tool))
}

// ## While it's down

// This is also called for a mouse that isn't pressed, and `motion` is then none, as it is for a
// pointer that has only drifted.
pub fn move(event: PointerEvent) {
  if @pointers.move(event) is some(motion) {
    if @press is :moving_view or settings.tool == :look {
      queue.move_view(motion)
      return give_up()
    }

    // It's a stroke after all, and that starts where the finger landed.
    if @press is :held_back(finger) { start_using(finger.tool, finger.landed) }
  }

  if edit @press is :held_back(finger) { finger.aim = pixel_of(event) }
  queue.send(:point(pixel_of(event)))
}

// Called as a tool is chosen. A finger that's held back will still build with its old tool, so the
// hand has to hold that to keep its price up. Lane is left out because it has no price until the
// finger slides, and its sketch has to start where the finger landed, and not where it has drifted.
pub fn keep_price_up() {
  if @press is :held_back(finger) and finger.tool.builds() and finger.tool != :lane {
    start_using(finger.tool, finger.aim)
  }
}

// ## Lifting

// The valley hears of a pointer that it has captured even over a panel, which would hide the work.
pub fn lift(event: PointerEvent) {
  if covers.is_pointer_on_panel(event) { return cancel(event) }

  is_tap = @pointers.lift(event)
  if @press is :held_back(finger) { start_using(finger.tool, finger.aim) }
  if is_tap and settings.tool == :look { queue.send(:pin(pixel_of(event))) }
  queue.send(:release)
}

// ## Giving up

// However a press is given up, it ends here. The hand drops its tool, so lifting builds nothing.
pub fn give_up() {
  if @press is :held_back(_) { @press = :pointing }
  queue.send(:leave)
}

// The pointers that are down then move the view.
fn give_up_for_view() {
  give_up()
  @press = :moving_view
}

// The pointer is no longer down.
pub fn cancel(event: PointerEvent) {
  give_up()
  @pointers.cancel(event)
}

// ## The wheel

pub fn turn_wheel(event: PointerEvent) {
  event.prevent_default()
  queue.move_view(gestures.wheel(event, always_zooms: true))
}
