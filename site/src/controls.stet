// What the player has chosen, and the gestures that are waiting for the next frame.
import browser
import shading { Vec2, vec2 }
import extra/gestures { Motion, Pointers }
import ./hand { Gesture, Tool }
import ./refusals

// With Shift, an arrow moves the view by this many pixels.
const fine_step: F32 = 6

pub var tool = Tool.cold
pub var is_paused = false
pub var is_hurried = false
pub var offers_top_ups = true
pub var valley_number = 1

pub live speed = if @is_paused { 0.0 } else if @is_hurried { 4.0 } else { 1.0 }

var pointers = Pointers.new()
var is_using_tool = false
var waiting: List<Gesture> = []

// A finger's press is held back until it slides or lifts, since it may be the start of a pinch.
// Meanwhile it may drift, and `aim` is the pixel that the tool's ring has followed it to.
data HeldBack { tool: Tool, landed: Vec2, aim: Vec2 }

var held_back: HeldBack? = none

pub fn choose(choice: Tool) {
  if choice != @tool { @waiting.push(:drop_lane_start) }

  // A finger that's down will still build with the old tool, so the hand has to keep its price up.
  if @held_back?.tool is some(:stack | :loft) { confirm_press() }
  @tool = choice
}

pub fn toggle_pause() { @is_paused = not @is_paused }
pub fn toggle_hurry() { (@is_hurried, @is_paused) = (not @is_hurried, false) }
pub fn toggle_top_ups() { @offers_top_ups = not @offers_top_ups }
pub fn move_on() { @valley_number += 1 }

pub fn take_gestures() -> List<Gesture> { replace(edit @waiting, []) }

fn pixel_of(event: PointerEvent) -> Vec2 { vec2(F32(event.x), F32(event.y)) }

// One finger or the main button uses the tool. Any other press moves the view.
pub fn press(event: PointerEvent) {
  hide_sight()
  @pointers.press(event)
  @is_using_tool = @pointers.count() == 1 and event.button == 0
  if not @is_using_tool { return leave() }

  pixel = pixel_of(event)
  @held_back = HeldBack { tool: @tool, landed: pixel, aim: pixel }
  if event.touch { @waiting.push(:point(pixel)) } else { confirm_press() }
}

// The valley never hears of a finger that lands on a panel, so this listens to the whole page. A
// finger's touchstart comes after its pointerdown, while its press is still held back.
pub fn watch_for_pinches() {
  document.on_touchstart(event => if event.touches.size > 1 { stop_using_tool() }, capture: true)
}

fn stop_using_tool() {
  @is_using_tool = false
  leave()
}

fn confirm_press() {
  if @held_back.take() is some(held) { @waiting.push(:press(held.aim, held.tool)) }
}

pub fn move(event: PointerEvent) {
  if @pointers.move(event) is some(motion) {
    if @tool == :look or not @is_using_tool {
      move_view(motion)
      return leave()
    }

    // It's a stroke after all, and that starts where the finger landed.
    if @held_back.take() is some(held) { @waiting.push(:press(held.landed, held.tool)) }
  }

  if edit @held_back is some(held) { held.aim = pixel_of(event) }
  @waiting.push(:point(pixel_of(event)))
}

// The valley hears of a pointer that it has captured even over a panel, which would hide the work.
pub fn lift(event: PointerEvent) {
  if is_under(".purse, .accounts, .toolbar, .toast", event.client_x, event.client_y) {
    return cancel(event)
  }

  is_tap = @pointers.lift(event)
  confirm_press()
  if is_tap and @tool == :look { @waiting.push(:pin(pixel_of(event))) }
  @waiting.push(:release)
}

// Whether this pixel of the window is in any element that matches the selector.
fn is_under(selector: Str, x: F64, y: F64) -> Bool {
  document.query_selector_all(selector).any(panel => {
    box = panel.get_bounding_client_rect()
    box.left <= x <= box.right and box.top <= y <= box.bottom
  })
}

pub fn cancel(event: PointerEvent) {
  @pointers.cancel(event)
  leave()
}

pub fn leave() {
  @held_back = none
  @waiting.push(:leave)
}

pub fn turn_wheel(event: PointerEvent) {
  event.prevent_default()
  move_view(gestures.wheel(event, always_zooms: true))
}

table way_of_arrow(key: Str) -> Vec2? {
  "ArrowLeft"  => vec2(-1, 0)
  "ArrowRight" => vec2(1, 0)
  "ArrowUp"    => vec2(0, -1)
  "ArrowDown"  => vec2(0, 1)
  else         => none
}

fn is_shortcut(event: KeyEvent) -> Bool { event.ctrl or event.alt or event.meta }

// Enter uses the tool, and Escape drops a lane that it began. The other keys move or zoom the view.
pub fn press_key(event: KeyEvent) {
  if is_shortcut(event) { return }
  if event.key == "Enter" and not event.repeat and @pointers.count() == 0 { use_at_sight() }
  if event.key == "Escape" { @waiting.push(:drop_lane_start) }
  if way_of_arrow(event.key) is some(way) {
    unless_pressed(:show_sight)
    if event.shift {
      event.prevent_default()
      return @waiting.push(:drag_view(way * fine_step, Vec2.zero(), 1))
    }
  }

  (width, height) = Window.size()
  if gestures.key(event, F64(width), F64(height)) is some(motion) { move_view(motion) }
}

fn use_at_sight() {
  (width, height) = Window.size()
  if @tool.builds() and is_under(".accounts", F64(width) / 2, F64(height) / 2) {
    refusals.show(:behind_accounts)
    @waiting.push(:show_sight)
  } else {
    @waiting.push(:use_at_sight(@tool))
  }
}

// Tab comes up in the element that it has led to. A focus event wouldn't do, since a click, a touch
// or a closing dialog sends one too.
pub fn lift_key(event: KeyEvent) {
  if event.key == "Tab" and not is_shortcut(event) { unless_pressed(:show_sight) }
}

// The sight never takes over from a pointer that's pressed.
fn unless_pressed(gesture: Gesture) {
  if @pointers.count() == 0 { @waiting.push(gesture) }
}

pub fn hide_sight() { @waiting.push(:hide_sight) }

fn move_view(motion: Motion) {
  to = vec2(F32(motion.x), F32(motion.y))
  @waiting.push(:drag_view(to - vec2(F32(motion.dx), F32(motion.dy)), to, F32(motion.scale)))
}
