// The player's hand: what the pointer and the keys do to the valley, with each tool.
import shading { Vec2 }
import ./picture/camera { Camera }
import ./rules/books { Books }
import ./subject { Subject }
import ./valley/land
import ./valley/valley { Refusal, Valley, lane_price, loft_price, stack_price }

pub type Tool = look | lane | stack | cold | loft

pub fn Tool.builds(self) -> Bool { self is :lane | :stack | :loft }

// Each Vec2 is a pixel of the window.
pub type Gesture =
  | point(Vec2)
  | press(Vec2, Tool)
  | release
  | pin(Vec2)
  | leave
  | drag_view(from: Vec2, to: Vec2, zoom: F32)
  | show_sight
  | hide_sight
  | use_at_sight(Tool)
  | drop_lane_start

// The mark in the middle of the window, for a player who's using the keys. `lane_start` is the
// place where they've begun a lane, so that goes whenever the sight does.
data Sight { lane_start: Vec2? = none }

// `pointer` is a pixel of the window, and `held` is the tool that's being pressed down there.
// `sketch` has the places along a lane that the pointer is still drawing, and `pinned` is what was
// last tapped.
pub type Hand {
  pointer: Vec2? = none,
  sketch: List<Vec2> = [],
  held: Tool? = none,
  pinned: Subject? = none,
  sight: Sight? = none,
}

pub fn Hand.new() -> Hand { Hand {} }

pub fn Hand.make(edit self, gesture: Gesture, edit valley: Valley, edit camera: Camera) {
  // Only a tool changes the valley. A brush that's held down goes on working as the view moves.
  claim if gesture is not (:press(_, _) | :release | :use_at_sight(_)) and old @held != :cold {
    identical(valley, old valley)
  }

  // Nor does reading a card, or starting a sketch.
  claim if gesture == :use_at_sight(:look) and old @held != :cold { identical(valley, old valley) }
  claim if gesture == :use_at_sight(:lane) and old @held != :cold and old @lane_start() is none {
    identical(valley, old valley)
  }

  // The keys never hold a tool down, and a sketch that's dropped can't be laid later.
  claim if gesture is not :press(_, _) and old @held is none { @held is none }
  claim if gesture is :drop_lane_start | :hide_sight | :point(_) | :press(_, _) {
    @lane_start() is none
  }

  // A lane's start stays where it was fixed on the map.
  claim if gesture is :drag_view(_, _, _) | :show_sight | :leave {
    identical(@lane_start(), old @lane_start())
  }

  // Whatever is built is paid for at the price that was shown, and a refusal changes nothing.
  spec hand = old self
  spec view = old camera
  claim if fails { identical(valley, old valley) }
  claim if gesture == :release and hand.lane_start() is none {
    every chosen: Tool {
      is_as_quoted(hand.quote(chosen, old valley.books, view), old valley, valley)
    }
  }

  claim if gesture is :use_at_sight(tool) and hand.held is none {
    is_as_quoted(hand.quote(tool, old valley.books, view), old valley, valley)
  }

  claim if gesture is not (:release | :use_at_sight(_)) { is_as_quoted(none, old valley, valley) }

  // A stack or a loft goes where the hand was aiming, which is where its ring is drawn.
  claim if gesture == :release and not hand.has_sight() and hand.aim(view) is some(pixel) {
    is_built_only_under(pixel, view, old valley, valley)
  }

  claim if gesture is :use_at_sight(_) {
    is_built_only_under(view.middle(), view, old valley, valley)
  }

  match gesture {
    :point(pixel) => (@pointer, @sight) = (pixel, none)
    :press(pixel, tool) => (@pointer, @held, @sketch, @sight) = (pixel, tool, [], none)
    :release => @release(edit valley, camera)
    :pin(pixel) => @pinned = subject_under(pixel, valley, camera)
    :leave => self = Hand { pinned: @pinned, sight: @sight }
    :drag_view(from, to, zoom) => camera.drag(from, to, zoom)
    :show_sight => @sight = @sight else Sight {}
    :hide_sight => @sight = none
    :use_at_sight(tool) => @use_at_sight(tool, edit valley, camera)
    :drop_lane_start => @sight = @sight.map(_ => Sight {})
  }

  @keep_working(edit valley, camera)
}

// Either nothing was built or paid, or the quote's price was paid from a purse that had enough, and
// what it was for was built.
spec fn is_as_quoted(quote: Quote?, before: Valley, after: Valley) -> Bool {
  (was, now) = (before.district, after.district)
  if identical(after.books, before.books) {
    identical((now.lanes, now.stacks), (was.lanes, was.stacks)) and lofts(after) == lofts(before)
  } else {
    quote is some(shown)
      and not shown.is_too_dear
      and after.books.purse == before.books.purse - shown.price >= 0
      and (shown.tool != :lane or now.lanes.stretches.size > was.lanes.stretches.size)
      and now.stacks.size == was.stacks.size + (if shown.tool == :stack { 1 } else { 0 })
      and lofts(after) == lofts(before) + (if shown.tool == :loft { 1 } else { 0 })
  }
}

// Any new stack stands on the site for this pixel, and any new loft is on the barn that it picks.
spec fn is_built_only_under(pixel: Vec2, camera: Camera, before: Valley, after: Valley) -> Bool {
  (count, stacks) = (before.district.stacks.size, after.district.stacks)
  site = before.site_for_stack(camera.place_under(pixel))
  (stacks.size == count or identical(stacks.get(count), site))
    and every number, barn in before.trade.ledger.barns {
      after.trade.ledger.barns[number].has_loft == barn.has_loft
        or barn_under(pixel, before, camera) == number
    }
}

spec fn lofts(valley: Valley) -> Int { valley.trade.ledger.barns.count(barn => barn.has_loft) }

// A tool goes on working for as long as it's held down, even if the pointer is still.
pub fn Hand.keep_working(edit self, edit valley: Valley, camera: Camera) {
  claim if old @held != :cold { identical(valley, old valley) }

  place = camera.place_under(@pointer else return)
  if @held == :cold { valley.bring_cold(place) }
  if @held == :lane { sketch_to(edit @sketch, place) }
}

// Places that are very close together would only record the hand's shaking.
fn sketch_to(edit sketch: List<Vec2>, wanted: Vec2) {
  place = wanted.max(Vec2.zero()).min(land.size)
  if sketch.last() is some(last) and (place - last).length() < 6 { return }
  sketch.push(place)
}

// The places along the lane that's being drawn. One that the keys began runs straight to the sight.
pub fn Hand.sketched_lane(self, camera: Camera) -> List<Vec2> {
  start = @lane_start() else return @sketch
  var straight = List<Vec2>()
  sketch_to(edit straight, start)
  sketch_to(edit straight, camera.place_under(camera.middle()))
  straight
}

// A lane, a stack or a loft that's being pressed down is built when it's let go, so that stays the
// tool whose price and marks are shown, even if a key has chosen another.
pub fn Hand.shown_tool(self, chosen: Tool) -> Tool {
  if @held is some(held) and held.builds() { held } else { chosen }
}

// The price of what a tool is about to build.
pub data Quote { tool: Tool, price: Size, is_too_dear: Bool }

pub fn Hand.quote(self, chosen: Tool, books: Books, camera: Camera) -> Quote? {
  (tool, lane) = (@shown_tool(chosen), @sketched_lane(camera))
  price: Size = match tool {
    :stack => stack_price
    :loft => loft_price
    :lane if not lane.is_empty() => lane_price(lane)
    else => return none
  }

  Quote { tool, price, is_too_dear: not books.can_pay(price) }
}

fn Hand.lane_start(self) -> Vec2? { (try @sight).lane_start }

fn Hand.release(edit self, edit valley: Valley, camera: Camera) {
  tool = @held.take() else return
  pixel = @pointer else return
  build(tool, pixel, replace(edit @sketch, []), edit valley, camera)
}

fn Hand.use_at_sight(edit self, tool: Tool, edit valley: Valley, camera: Camera) {
  (place, lane) = (camera.place_under(camera.middle()), @sketched_lane(camera))
  is_starting_lane = tool == :lane and @lane_start() is none
  @sight = Sight { lane_start: if is_starting_lane { place } else { none } }
  if tool == :look { @pinned = subject_under(camera.middle(), valley, camera) }
  if tool == :cold { valley.bring_cold(place) }
  if not is_starting_lane { build(tool, camera.middle(), lane, edit valley, camera) }
}

// Buys whatever the tool builds: the lane that's sketched, or a stack or a loft at the pixel.
fn build(tool: Tool, pixel: Vec2, lane: [Vec2], edit valley: Valley, camera: Camera) {
  match tool {
    :lane => valley.buy_lane(lane)
    :stack => valley.buy_stack(camera.place_under(pixel))
    :loft => valley.buy_loft(barn_under(pixel, valley, camera) else fail Refusal.no_barn)
    :look | :cold => {}
  }
}

// Whether it's neither pressing a tool down nor partway through a lane.
pub spec fn Hand.is_idle(self) -> Bool { @held is none and @lane_start() is none }

pub fn Hand.has_sight(self) -> Bool { @sight is not none }

// The pixel that the player is pointing at. While the sight shows, it stands in for the pointer.
pub fn Hand.aim(self, camera: Camera) -> Vec2? {
  if @has_sight() { camera.middle() } else { @pointer }
}

// What the player is asking about: the thing that an idle hand aims at, or else the pinned one.
pub fn Hand.attention(self, valley: Valley, camera: Camera) -> Subject? {
  if @held is none
      and @aim(camera) is some(pixel)
      and subject_under(pixel, valley, camera) is some(found) {
    return found
  }

  @pinned
}

// How many pixels the player may miss a thing by.
const reach: F32 = 8

fn subject_under(pixel: Vec2, valley: Valley, camera: Camera) -> Subject? {
  subject.near(camera.place_under(pixel), reach / camera.scale(), valley)
}

pub fn barn_under(pixel: Vec2, valley: Valley, camera: Camera) -> Int? {
  subject.barn_near(camera.place_under(pixel), reach / camera.scale(), valley)
}
