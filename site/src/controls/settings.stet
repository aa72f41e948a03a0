// What the player has chosen on the toolbar.
import ../hand { Tool }
import ./pointer
import ./queue

pub var tool = Tool.cold
pub var is_paused = false
pub var is_hurried = false
pub var offers_top_ups = true
pub var valley_number = 1

pub live speed = if @is_paused { 0.0 } else if @is_hurried { 4.0 } else { 1.0 }

pub fn choose(choice: Tool) {
  if choice != @tool { queue.send(:drop_lane_start) }
  pointer.keep_price_up()
  @tool = choice
}

pub fn toggle_pause() { @is_paused = not @is_paused }
pub fn toggle_hurry() { (@is_hurried, @is_paused) = (not @is_hurried, false) }
pub fn toggle_top_ups() { @offers_top_ups = not @offers_top_ups }
pub fn move_on() { @valley_number += 1 }
