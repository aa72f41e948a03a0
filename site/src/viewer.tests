// Helpers for tests that open the page in a tab with a GPU, and look at its picture.
import shading { Vec2, vec2 }
import test_tabs { BrowserTab, TestColor, css, open_blank_tab, wait }
import ./picture/camera { Camera }

// `camera` follows the page's own, to say where on the screen a place in the valley should be.
pub data Viewer { tab: BrowserTab, camera: Camera }

// Drawing in software is slow, so it's only turned on by `redraw`.
pub fn Viewer.new() -> Viewer {
  tab = open_blank_tab()
  tab.add_gpu()
  tab.resize(996, 678)
  tab.set_gpu_drawing(false)
  tab.visit("/")
  var camera = Camera()
  camera.window = vec2(996, 678)
  Viewer { tab, camera }
}

pub fn Viewer.redraw(self) {
  @tab.set_gpu_drawing(true)
  wait(35ms)
}

pub fn Viewer.color_at(self, place: Vec2) -> TestColor {
  pixel = @camera.pixel_of(place)
  @tab.color_at(css("canvas"), F64(pixel.x), F64(pixel.y))
}

pub fn is_green(color: TestColor) -> Bool {
  color.g > color.r and color.g > color.b and color.g < 130
}

pub fn is_blue(color: TestColor) -> Bool { Int(color.b) > Int(color.g) + 10 and color.g > color.r }

pub fn is_dirt(color: TestColor) -> Bool {
  85 < color.r < 125 and (Int(color.r) - color.g).abs() < 8 and color.b < color.r
}
