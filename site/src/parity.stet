// The keys change the valley exactly as the mouse does. The page never calls these functions. Each
// does one thing both ways, so that it can be proved of every valley and every view.
import ./hand { Gesture, Hand, Tool }
import ./picture/camera { Camera }
import ./valley/valley { Refusal, Valley }

// A hand at work in a valley of its own, and the last refusal that it was given.
data Trial { hand: Hand, valley: Valley, refusal: Refusal? = none }

fn Trial.make(edit self, gesture: Gesture, camera: Camera) {
  var view = copy camera
  @hand.make(gesture, edit @valley, edit view) catch refusal { @refusal = refusal }
}

spec fn end_alike(a: Trial, b: Trial) -> Bool {
  identical(a.valley, b.valley) and a.refusal == b.refusal
}

pub fn enter_is_a_click(tool: Tool, hand: Hand, valley: Valley, camera: Camera) -> ProofOnly<Bool> {
  proved require tool != :lane and hand.is_idle()
  claim result

  var keys = Trial { hand, valley }, mouse = Trial { hand, valley }
  keys.make(:use_at_sight(tool), camera)
  mouse.make(:press(camera.window / 2, tool), camera)
  mouse.make(:release, camera)
  proof_only(end_alike(keys, mouse))
}

// Between the lane's two ends, the view changes from `first` to `second`.
pub fn two_enters_are_a_stroke(
  hand: Hand,
  valley: Valley,
  first: Camera,
  second: Camera,
) -> ProofOnly<Bool> {
  proved require hand.is_idle()
  claim result

  var keys = Trial { hand, valley }, mouse = Trial { hand, valley }
  keys.make(:use_at_sight(:lane), first)
  keys.make(:use_at_sight(:lane), second)
  mouse.make(:press(first.window / 2, :lane), first)
  mouse.make(:point(second.window / 2), second)
  mouse.make(:release, second)
  proof_only(end_alike(keys, mouse))
}
