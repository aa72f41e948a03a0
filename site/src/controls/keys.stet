// The keys that work while the valley has the focus. The toolbar has its own.
import browser
import shading { Vec2, vec2 }
import extra/gestures
import ../refusals
import ./covers
import ./pointer
import ./queue
import ./settings

// With Shift, an arrow moves the view by this many pixels.
const fine_step: F32 = 6

table way_of_arrow(key: Str) -> Vec2? {
  "ArrowLeft"  => vec2(-1, 0)
  "ArrowRight" => vec2(1, 0)
  "ArrowUp"    => vec2(0, -1)
  "ArrowDown"  => vec2(0, 1)
  else         => none
}

fn is_shortcut(event: KeyEvent) -> Bool { event.ctrl or event.alt or event.meta }

// Enter uses the tool, and Escape drops a lane that it began. The other keys move or zoom the view.
pub fn press(event: KeyEvent) {
  if is_shortcut(event) { return }
  if event.key == "Enter" and not event.repeat { bring_up_sight(uses_tool: true) }
  if event.key == "Escape" { queue.send(:drop_lane_start) }
  if way_of_arrow(event.key) is some(way) {
    bring_up_sight()
    if event.shift {
      event.prevent_default()
      return queue.send(:drag_view(way * fine_step, Vec2.zero(), 1))
    }
  }

  (width, height) = Window.size()
  if gestures.key(event, F64(width), F64(height)) is some(motion) { queue.move_view(motion) }
}

// Tab comes up in the element that it has led to. A focus event wouldn't do, since a click, a touch
// or a closing dialog sends one too.
pub fn lift(event: KeyEvent) {
  if event.key == "Tab" and not is_shortcut(event) { bring_up_sight() }
}

pub fn lose_focus() { queue.send(:hide_sight) }

// The sight never takes over from a pointer that's down.
fn bring_up_sight(uses_tool: Bool = false) {
  if pointer.is_down() { return }
  if uses_tool { use_tool_at_sight() } else { queue.send(:show_sight) }
}

fn use_tool_at_sight() {
  if settings.tool.builds() and covers.is_sight_behind_accounts() {
    refusals.show(:behind_accounts)
    queue.send(:show_sight)
  } else {
    queue.send(:use_at_sight(settings.tool))
  }
}
