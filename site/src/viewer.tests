// The page tests' helpers. They open the page in a tab, play it, and read its panels and its
// picture. A `pixel` is one of the window's, and a `place` is on the map, in paces.
import random { Rng }
import shading { Vec2, vec2 }
import test_tabs { BrowserTab, TestColor, css, open_blank_tab, wait }
import ./picture/camera { Camera }
import ./world { World }

// `world` and `camera` are twins of the page's own, which say what should be where on the screen.
// The twin world knows nothing of the page's buttons, so it runs on through a pause.
pub data Viewer { tab: BrowserTab, world: World, camera: Camera, frame_rate: Int = 60 }

// ## Opening the page

pub table Screen | width: Int | height: Int | has_touch: Bool {
  desktop        | 996        | 678         | false
  phone          | 360        | 640         | true
}

// Drawing in software is slow, so it's only turned on by `redraw`.
pub fn Viewer.new(screen: Screen = :desktop, has_gpu: Bool = true) -> Viewer {
  tab = open_blank_tab()
  if screen.has_touch { tab.add_touch_screen() }
  if has_gpu {
    tab.add_gpu()
    tab.set_gpu_drawing(false)
  }

  tab.resize(screen.width, screen.height)
  tab.visit("/")
  Viewer {
    tab,
    world: World(1),
    camera: Camera.filling(vec2(F32(screen.width), F32(screen.height))),
  }
}

// Tabs to the valley, and pauses it as day 2 begins. The sight is then at (800, 530).
pub fn Viewer.with_keys() -> Viewer {
  var viewer = Viewer()
  viewer.press("tab p")
  viewer
}

// The same, with only four frames a second, since frames are slow in a test.
pub fn Viewer.paused() -> Viewer {
  var viewer = Viewer.with_keys()
  viewer.set_frame_rate(4)
  viewer
}

// Pauses the valley and chooses a tool by their buttons, so there's no sight.
pub fn Viewer.holding(tool: Str) -> Viewer {
  var viewer = Viewer()
  viewer.set_frame_rate(5)
  for label in ["Pause", tool] { viewer.tab.click(label) }
  viewer
}

pub fn Viewer.phone_with(tool: Str) -> Viewer {
  var viewer = Viewer(screen: :phone)
  for label in ["Pause", tool] { viewer.tab.tap(label) }
  viewer.set_frame_rate(4)
  viewer
}

// Builds three stacks, which leaves 140 pence.
pub fn Viewer.nearly_spent() -> Viewer {
  var viewer = Viewer.paused()
  viewer.press("3")
  expect viewer.money() == ["3,140 pence", "This stack costs 1,000"]
  for at in [vec2(560, 400), vec2(1060, 400), vec2(560, 780)] {
    viewer.click(at)
    viewer.world.valley.buy_stack(at)
  }

  viewer
}

// ## Time

pub fn Viewer.set_frame_rate(edit self, per_second: Int) {
  @frame_rate = per_second
  @tab.set_frame_rate(per_second)
}

fn Viewer.two_frames(self) -> Duration { 2s / @frame_rate }

// Lets time pass in the page and in its twin.
pub fn Viewer.watch(edit self, time: Duration) {
  wait(time)
  for _ in 0..time.ms() / 10 { @world.advance(0.01) }
}

// Draws the picture, which then stays as it is for `color_at` to read.
pub fn Viewer.redraw(edit self) {
  @tab.set_gpu_drawing(true)
  @watch(max(@two_frames(), 40ms))
  @tab.set_gpu_drawing(false)
}

// Lets whole seconds pass with few frames, and then draws.
pub fn Viewer.skip(edit self, time: Duration) {
  @set_frame_rate(5)
  @watch(time)
  @set_frame_rate(60)
  @watch(200ms)
  @redraw()
}

// ## The keys

// Presses each of these keys in turn, and moves the twin's view as the arrows should.
pub fn Viewer.press(edit self, keys: Str) {
  for key in keys.split(' ') {
    @tab.press(key)
    step = if key.starts_with("shift+") { vec2(6, 6) } else { @camera.window / 10 }
    @camera.drag(way_of(key.strip_prefix("shift+") else key) * step, Vec2.zero(), 1)
  }
}

table way_of(key: Str) -> Vec2 {
  "left"  => vec2(-1, 0)
  "right" => vec2(1, 0)
  "up"    => vec2(0, -1)
  "down"  => vec2(0, 1)
  else    => vec2(0, 0)
}

// ## The mouse

pub fn Viewer.point_at_pixel(self, pixel: Vec2) {
  @tab.point_at(css("canvas"), F64(pixel.x), F64(pixel.y))
}

pub fn Viewer.point_at(self, place: Vec2) { @point_at_pixel(@camera.pixel_of(place)) }

// Presses the mouse, and doesn't let go.
pub fn Viewer.hold_at(self, place: Vec2) {
  @point_at(place)
  @tab.pointer_down()
}

// Presses the mouse at one place, and moves it to another without letting go.
pub fn Viewer.stroke(self, from: Vec2, to: Vec2) {
  @hold_at(from)
  @point_at(to)
}

pub fn Viewer.click(self, place: Vec2) {
  @hold_at(place)
  @tab.pointer_up()
}

// Drags the view from one pixel to another, with the Look tool.
pub fn Viewer.drag_view(edit self, from: Vec2, to: Vec2) {
  @tab.click("Look")
  @point_at_pixel(from)
  @tab.pointer_down()
  @point_at_pixel(to)
  @tab.pointer_up()
  @camera.drag(from, to, 1)
}

// Brings a place to the middle of the window, and turns the wheel until it's as large as can be.
pub fn Viewer.close_in_on(edit self, place: Vec2) {
  middle = @camera.window / 2
  @drag_view(@camera.pixel_of(place), middle)
  for _ in 0..10 { @tab.scroll_by(css("canvas"), 0.0, -500.0) }
  @camera.drag(middle, middle, 100)
  @tab.hover("Look")
}

// ## Fingers

pub fn Viewer.land(self, pixel: Vec2, finger: Int = 1) {
  @tab.finger_down(css("canvas"), F64(pixel.x), F64(pixel.y), finger: finger)
}

pub fn Viewer.slide(self, pixel: Vec2, finger: Int = 1) {
  @tab.finger_move(css("canvas"), F64(pixel.x), F64(pixel.y), finger: finger)
}

pub fn Viewer.tap(self, pixel: Vec2) {
  @land(pixel)
  @tab.finger_up()
}

// Lands a finger on one pixel, slides it to another, and lifts it.
pub fn Viewer.swipe(self, from: Vec2, to: Vec2) {
  @land(from)
  @slide(to)
  @tab.finger_up()
}

// A pixel that's at most this far from another, both across and down.
pub fn pixel_near(pixel: Vec2, most: Int, edit rng: Rng) -> Vec2 {
  pixel + vec2(F32(rng.between(-most, most)), F32(rng.between(-most, most)))
}

// Puts a finger on a place, and a moment later another beside it. They spread, close up again and
// lift in turn, which leaves the view as it was.
pub fn Viewer.pinch_and_return(edit self, place: Vec2, lifted_first: Int = 1) {
  pixel = @camera.pixel_of(place)
  (first, second) = (pixel + vec2(1, 0), pixel + vec2(100, 0))
  @land(pixel)
  @slide(first)
  @watch(200ms)
  @land(second, finger: 2)
  for spread in [vec2(40, 0), Vec2.zero()] {
    @slide(first - spread)
    @slide(second + spread, finger: 2)
  }

  @tab.finger_up(finger: lifted_first)
  @tab.finger_up(finger: 3 - lifted_first)
}

// ## The panels

// Waits for the panels to catch up, and reads whatever matches the selector.
fn Viewer.read_panel(self, selector: Str) -> List<Text> {
  wait(max(@two_frames(), 250ms))
  @tab.texts(css(selector))
}

// The purse and any price, each of them marked with "!" if it's red.
pub fn Viewer.money(self) -> List<Text> {
  red = @read_panel(".purse .short")
  @tab.texts(css(".pence, .price")).map(text => if red.has(text) { "{text}!" } else { text })
}

// What the toasts say, the newest first, without their buttons.
pub fn Viewer.toasts(self) -> List<Text> {
  @tab.texts(css(".toast")).map(text => text.replace(" ×", ""))
}

// Anything that's bought or refused changes this.
pub fn Viewer.answers(self) -> List<Text> { @money()[..1] + @toasts() }

// The card's title, and then its lines.
pub fn Viewer.card(self) -> List<Text> { @read_panel(".details :is(h2, p)") }

pub fn Viewer.card_at(self, pixel: Vec2) -> List<Text> {
  @point_at_pixel(pixel)
  @card()
}

// The heading and the seven figures in a column of the accounts, where this year's column is 2.
pub fn Viewer.column(self, number: Int) -> List<Text> {
  @read_panel(".accounts tr > :nth-child({number})")
}

// The figures of the stocktake and the forecast.
pub fn Viewer.figures(self) -> List<Text> { @read_panel(".stock dd, .thrift, .outlook .key span") }

// Lets four days pass, reads the figures and closes the tab. Any snow, stack or useful lane changes
// those.
pub fn Viewer.outcome(self) -> List<Text> {
  wait(1s)
  @tab.click("Hurry")
  wait(8s)
  figures = @figures()
  @tab.close()
  figures
}

// ## The picture

pub fn Viewer.color_at(self, place: Vec2) -> TestColor {
  pixel = @camera.pixel_of(place)
  @tab.color_at(css("canvas"), F64(pixel.x), F64(pixel.y))
}

pub fn is_green(color: TestColor) -> Bool {
  color.g > color.r and color.g > color.b and color.g < 130
}

pub fn is_blue(color: TestColor) -> Bool { Int(color.b) > Int(color.g) + 10 and color.g > color.r }

pub fn is_dirt(color: TestColor) -> Bool {
  85 < color.r < 125 and (Int(color.r) - color.g).abs() < 8 and color.b < color.r
}

pub fn is_gold(color: TestColor) -> Bool {
  color.r > 205 and color.g > 135 and Int(color.r) > Int(color.b) + 45
}

pub fn is_dark(color: TestColor) -> Bool { color.r < 55 and color.g < 55 and color.b < 55 }
pub fn is_red(color: TestColor) -> Bool { color.r > 170 and Int(color.r) > Int(color.g) + 70 }
pub fn is_mint(color: TestColor) -> Bool { color.g > 150 and Int(color.g) > Int(color.r) + 50 }
pub fn is_white(color: TestColor) -> Bool { color.r > 170 and color.g > 170 and color.b > 170 }

pub fn is_straw(color: TestColor) -> Bool { color.r > 150 and Int(color.r) > Int(color.b) + 30 }
pub fn is_snow(color: TestColor) -> Bool { color.b > 150 and color.b >= color.g >= color.r > 110 }
pub fn is_bridge(color: TestColor) -> Bool { color.r > color.b + 30 }
