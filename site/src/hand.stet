// The player's hand: what the pointer does to the valley, with each tool.
import shading { Vec2 }
import ./picture/camera { Camera }
import ./valley/valley { Valley }

pub type Tool = look | cold

// Each Vec2 is a pixel of the window.
pub type Gesture =
  | point(Vec2)
  | press(Vec2, Tool)
  | release
  | leave
  | drag_view(from: Vec2, to: Vec2, zoom: F32)

// `pointer` is a pixel of the window, and `held` is the tool that's being pressed down there.
pub type Hand { pub readonly pointer: Vec2? = none, held: Tool? = none }

pub fn Hand.new() -> Hand { Hand {} }

pub fn Hand.make(edit self, gesture: Gesture, edit valley: Valley, edit camera: Camera) {
  match gesture {
    :point(pixel) => @pointer = pixel
    :press(pixel, tool) => (@pointer, @held) = (pixel, tool)
    :release => @held = none
    :leave => (@pointer, @held) = (none, none)
    :drag_view(from, to, zoom) => camera.drag(from, to, zoom)
  }

  @keep_working(edit valley, camera)
}

// A tool goes on working for as long as it's held down, even if the pointer is still.
pub fn Hand.keep_working(edit self, edit valley: Valley, camera: Camera) {
  pixel = @pointer else return
  if @held == :cold { valley.bring_cold(camera.place_under(pixel)) }
}
