// Which part of the valley the window shows.
import shading { Camera2d, Vec2, clamp, vec2 }
import ../valley/land

// `window` is in CSS pixels. At a `zoom` of 1 the whole valley fits in it.
pub type Camera {
  pub window: Vec2 = vec2(960, 600),
  center: Vec2 = first_center,
  pub readonly zoom: F32 = 1,
}

const most_zoom: F32 = 7

// The valley, and a margin of hills for the controls to lie over.
const framed = land.size + vec2(60, 130)

// The view starts a little to the south, to lift the valley clear of the toolbar.
const first_center = land.size / 2 + vec2(0, 30)

pub fn Camera.new() -> Camera { Camera {} }

// The first view. In a tall window the whole valley would be tiny, so this starts closer in.
pub fn Camera.filling(window: Vec2) -> Camera {
  tallness = (window.y / framed.y) / (window.x / framed.x)
  Camera { window, zoom: clamp(tallness * 0.85, 1, most_zoom) }
}

// How many of the window's pixels there are to a pace.
pub fn Camera.scale(self) -> F32 { min(@window.x / framed.x, @window.y / framed.y) * @zoom }

pub fn Camera.view(self) -> Camera2d {
  size = @window / @scale()
  Camera2d { top_left: @center - size / 2, size }
}

pub fn Camera.middle(self) -> Vec2 { @window / 2 }
pub fn Camera.place_under(self, pixel: Vec2) -> Vec2 { @center + (pixel - @window / 2) / @scale() }
pub fn Camera.pixel_of(self, place: Vec2) -> Vec2 { (place - @center) * @scale() + @window / 2 }

// Zooms by a factor, and moves so that what was under the pixel `from` is under `to`. The middle of
// the window stays over the valley.
pub fn Camera.drag(edit self, from: Vec2, to: Vec2, factor: F32) {
  held = @place_under(from)
  @zoom = clamp(@zoom * factor, 1, most_zoom)
  @center = (@center + held - @place_under(to)).max(Vec2.zero()).min(land.size)
}
