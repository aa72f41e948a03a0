// The gestures that are waiting for the next frame, when the hand makes them.
import shading { vec2 }
import extra/gestures { Motion }
import ../hand { Gesture }

var waiting: List<Gesture> = []

pub fn send(gesture: Gesture) { @waiting.push(gesture) }

pub fn move_view(motion: Motion) {
  to = vec2(F32(motion.x), F32(motion.y))
  send(:drag_view(to - vec2(F32(motion.dx), F32(motion.dy)), to, F32(motion.scale)))
}

pub fn take_all() -> List<Gesture> { replace(edit @waiting, []) }
