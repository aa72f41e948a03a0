// What the player has chosen, and the gestures that are waiting for the next frame.
import shading { Vec2, vec2 }
import extra/gestures { Motion, Pointers }
import ./hand { Gesture, Tool }

pub var tool = Tool.cold
pub var is_paused = false
pub var is_hurried = false
pub var offers_top_ups = true
pub var valley_number = 1

pub live speed = if @is_paused { 0.0 } else if @is_hurried { 4.0 } else { 1.0 }

var pointers = Pointers.new()
var is_using_tool = false
var waiting: List<Gesture> = []

// A finger's press is held back until it slides or lifts, since it may be the start of a pinch.
var held_back: Gesture? = none

pub fn choose(choice: Tool) { @tool = choice }
pub fn toggle_pause() { @is_paused = not @is_paused }
pub fn toggle_hurry() { (@is_hurried, @is_paused) = (not @is_hurried, false) }
pub fn toggle_top_ups() { @offers_top_ups = not @offers_top_ups }
pub fn move_on() { @valley_number += 1 }

pub fn take_gestures() -> List<Gesture> { replace(edit @waiting, []) }

fn pixel_of(event: PointerEvent) -> Vec2 { vec2(F32(event.x), F32(event.y)) }

// One finger or the main button uses the tool. Any other press moves the view.
pub fn press(event: PointerEvent) {
  @pointers.press(event)
  @is_using_tool = @pointers.count() == 1 and event.button == 0
  if not @is_using_tool { return leave() }

  @held_back = :press(pixel_of(event), @tool)
  if event.touch { @waiting.push(:point(pixel_of(event))) } else { confirm_press() }
}

fn confirm_press() {
  if @held_back.take() is some(gesture) { @waiting.push(gesture) }
}

pub fn move(event: PointerEvent) {
  if @pointers.move(event) is some(motion) {
    if @tool == :look or not @is_using_tool {
      move_view(motion)
      return leave()
    }

    confirm_press()
  }

  @waiting.push(:point(pixel_of(event)))
}

pub fn lift(event: PointerEvent) {
  is_tap = @pointers.lift(event)
  confirm_press()
  if is_tap and @tool == :look { @waiting.push(:pin(pixel_of(event))) }
  @waiting.push(:release)
}

pub fn cancel(event: PointerEvent) {
  @pointers.cancel(event)
  leave()
}

pub fn leave() {
  @held_back = none
  @waiting.push(:leave)
}

pub fn turn_wheel(event: PointerEvent) {
  event.prevent_default()
  move_view(gestures.wheel(event, always_zooms: true))
}

// The arrow keys move the view, and + and - zoom it.
pub fn press_key(event: KeyEvent) {
  (width, height) = Window.size()
  if gestures.key(event, F64(width), F64(height)) is some(motion) { move_view(motion) }
}

fn move_view(motion: Motion) {
  to = vec2(F32(motion.x), F32(motion.y))
  @waiting.push(:drag_view(to - vec2(F32(motion.dx), F32(motion.dy)), to, F32(motion.scale)))
}
