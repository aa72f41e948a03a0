// Helpers for tests that open the page in a tab with a GPU, and look at its picture.
import shading { Vec2, vec2 }
import test_tabs { BrowserTab, TestColor, css, open_blank_tab, wait }
import ./picture/camera { Camera }
import ./world { World }

// `world` and `camera` are twins of the page's own, which say what should be where on the screen.
pub data Viewer { tab: BrowserTab, world: World, camera: Camera }

// Drawing in software is slow, so it's only turned on by `redraw`.
pub fn Viewer.new() -> Viewer {
  tab = open_blank_tab()
  tab.add_gpu()
  tab.resize(996, 678)
  tab.set_gpu_drawing(false)
  tab.visit("/")
  var camera = Camera()
  camera.window = vec2(996, 678)
  Viewer { tab, world: World(1), camera }
}

// Lets time pass in the page and in its twin.
pub fn Viewer.watch(edit self, time: Duration) {
  wait(time)
  for _ in 0..time.ms() / 10 { @world.advance(0.01) }
}

pub fn Viewer.redraw(edit self) {
  @tab.set_gpu_drawing(true)
  @watch(40ms)
}

// Lets whole seconds pass with few frames and no drawing, and then draws.
pub fn Viewer.skip(edit self, time: Duration) {
  @tab.set_gpu_drawing(false)
  @tab.set_frame_rate(5)
  @watch(time)
  @tab.set_frame_rate(60)
  @watch(200ms)
  @redraw()
}

pub fn Viewer.point_at(self, place: Vec2) {
  pixel = @camera.pixel_of(place)
  @tab.point_at(css("canvas"), F64(pixel.x), F64(pixel.y))
}

// Opens the page, tabs to the valley and pauses it. The sight is then at (800, 530).
pub fn Viewer.with_keys() -> Viewer {
  var viewer = Viewer()
  viewer.press("tab p")
  viewer
}

// Presses each of these keys in turn, and moves the twin's view as the arrows should.
pub fn Viewer.press(edit self, keys: Str) {
  for key in keys.split(' ') {
    @tab.press(key)
    step = if key.starts_with("shift+") { vec2(6, 6) } else { @camera.window / 10 }
    @camera.drag(way_of(key.strip_prefix("shift+") else key) * step, Vec2.zero(), 1)
  }
}

table way_of(key: Str) -> Vec2 {
  "left"  => vec2(-1, 0)
  "right" => vec2(1, 0)
  "up"    => vec2(0, -1)
  "down"  => vec2(0, 1)
  else    => vec2(0, 0)
}

// Drags the view with the Look tool.
pub fn Viewer.drag_view(edit self, from: Vec2, to: Vec2) {
  @tab.click("Look")
  @tab.point_at(css("canvas"), F64(from.x), F64(from.y))
  @tab.pointer_down()
  @tab.point_at(css("canvas"), F64(to.x), F64(to.y))
  @tab.pointer_up()
  @camera.drag(from, to, 1)
}

// Brings a place to the middle of the window, and turns the wheel until it's as large as can be.
pub fn Viewer.close_in_on(edit self, place: Vec2) {
  middle = @camera.window / 2
  @drag_view(@camera.pixel_of(place), middle)
  for _ in 0..10 { @tab.scroll_by(css("canvas"), 0.0, -500.0) }
  @camera.drag(middle, middle, 100)
  @tab.hover("Look")
}

// Puts a finger on a place, and a moment later another beside it. They spread, close up again and
// lift in turn, which leaves the view as it was.
pub fn Viewer.pinch_and_return(edit self, place: Vec2, lifted_first: Int = 1) {
  (canvas, pixel) = (css("canvas"), @camera.pixel_of(place))
  (x, y) = (F64(pixel.x), F64(pixel.y))
  @tab.finger_down(canvas, x, y)
  @tab.finger_move(canvas, x + 1, y)
  @watch(200ms)
  @tab.finger_down(canvas, x + 100, y, finger: 2)
  for spread in [40.0, 0.0] {
    @tab.finger_move(canvas, x + 1 - spread, y)
    @tab.finger_move(canvas, x + 100 + spread, y, finger: 2)
  }

  @tab.finger_up(finger: lifted_first)
  @tab.finger_up(finger: 3 - lifted_first)
}

pub fn Viewer.color_at(self, place: Vec2) -> TestColor {
  pixel = @camera.pixel_of(place)
  @tab.color_at(css("canvas"), F64(pixel.x), F64(pixel.y))
}

pub fn is_green(color: TestColor) -> Bool {
  color.g > color.r and color.g > color.b and color.g < 130
}

pub fn is_blue(color: TestColor) -> Bool { Int(color.b) > Int(color.g) + 10 and color.g > color.r }

pub fn is_dirt(color: TestColor) -> Bool {
  85 < color.r < 125 and (Int(color.r) - color.g).abs() < 8 and color.b < color.r
}

pub fn is_gold(color: TestColor) -> Bool {
  color.r > 205 and color.g > 135 and Int(color.r) > Int(color.b) + 45
}

pub fn is_dark(color: TestColor) -> Bool { color.r < 55 and color.g < 55 and color.b < 55 }
pub fn is_red(color: TestColor) -> Bool { color.r > 170 and Int(color.r) > Int(color.g) + 70 }
pub fn is_mint(color: TestColor) -> Bool { color.g > 150 and Int(color.g) > Int(color.r) + 50 }
pub fn is_white(color: TestColor) -> Bool { color.r > 170 and color.g > 170 and color.b > 170 }

pub fn is_straw(color: TestColor) -> Bool { color.r > 150 and Int(color.r) > Int(color.b) + 30 }
pub fn is_snow(color: TestColor) -> Bool { color.b > 150 and color.b >= color.g >= color.r > 110 }
