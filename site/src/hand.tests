import shading { vec2 }
import ./valleys { on_day_two }

// Makes these gestures in the first valley, once it has saved up this much, and returns the valley.
fn after(gestures: [Gesture], savings: Int = 0) -> Valley {
  var valley = Valley(1), camera = Camera(), hand = Hand()
  while valley.books.purse < savings { _ = valley.tick() }
  for gesture in gestures { hand.make(gesture, edit valley, edit camera) }
  valley
}

fn pixel(x: F32, y: F32) -> Vec2 { Camera().pixel_of(vec2(x, y)) }

test "the cold tool leaves spells only where it's held down" {
  spells = after([
    :point(pixel(100, 500)),
    :press(pixel(400, 500), :cold),
    :point(pixel(600, 500)),
    :release,
    :point(pixel(900, 500)),
    :press(pixel(1200, 500), :look),
  ]).weather.spells
  expect spells.map(spell => spell.at.x.round()) == [400, 600]
}

test "a lane is laid when it's let go, and not if the gesture is broken off" {
  (start, end) = (Gesture.press(pixel(500, 600), :lane), Gesture.point(pixel(700, 700)))
  expect after([start, end, :release]).district.lanes.junction_near(vec2(600, 650), 12) is not none
  expect after([start, end]).district.lanes.junction_near(vec2(600, 650), 12) is none
  expect after([start, end, :leave, :release]).district.lanes.junction_near(vec2(600, 650), 12)
    is none
}

test "a stack is built where it's let go, if there's room" {
  valley = after([:press(pixel(100, 100), :stack), :point(pixel(560, 640)), :release, :release])
  expect valley.district.stacks.size == 7
    and (valley.district.stacks[6] - vec2(560, 640)).length() < 30
  expect after([:press(pixel(0, 0), :stack), :release]) fails Refusal.no_room
}

test "a thirteenth stack is refused as one too many" {
  var gestures = List<Gesture>()
  for k in 0..7 {
    gestures.extend([
      :press(pixel(200 + F32(k % 6) * 240, 290 + F32(k / 6) * 350), :stack),
      :release,
    ])
  }

  expect after(gestures[..12], savings: 6000).district.stacks.size == 12
  expect after(gestures, savings: 6000) fails Refusal.too_many_stacks
}

fn lofts_in(valley: Valley) -> List<Text> {
  (farms, barns) = (valley.district.farms, valley.trade.ledger.barns)
  List.filled_by(barns.size, k => k).filter(k => barns[k].has_loft).map(k => farms[k].name)
}

test "a loft is built once, on the barn where it's let go, and not if the gesture is broken off" {
  (start, end) = (Gesture.press(pixel(1013, 508), :loft), Gesture.point(pixel(583, 476)))
  expect lofts_in(after([start, end, :release, :release])) == ["Birchwick"]
  expect lofts_in(after([start, end])) == []
  expect lofts_in(after([start, end, :leave, :release])) == []
  expect after([start, :point(pixel(20, 20)), :release]) fails Refusal.no_barn
}

test "Loft picks each barn that Look does, and sees past wagons and stacks" {
  set_time_limit(120s)
  valley = on_day_two()
  var camera = Camera(), hidden = 0
  camera.drag(camera.middle(), camera.middle(), each(1, 3))
  for k in 0..160 * 100 {
    at = camera.pixel_of(vec2(F32(k % 160), F32(k / 160)) * 10)
    picked = barn_under(at, valley, camera)
    match subject_under(at, valley, camera) {
      some(:barn(barn)) => expect picked == barn
      none => expect picked is none
      else => if picked is not none { hidden += 1 }
    }
  }

  expect hidden > 0
}

test "a lane costs 2 for each pace along its sketch, and only the total is rounded" {
  var gestures: List<Gesture> = [:press(pixel(500, 600), :lane)]
  for k in 1..=10 { gestures.push(:point(pixel(500 + F32(k % 2) * 20.2, 600))) }
  expect after(gestures + [:release]).books.purse == 4000 - 404
  expect after(gestures + [:leave, :release]).books.purse == 4000
}

test "a tapped barn keeps the attention until something else is tapped" {
  var valley = Valley(1), camera = Camera(), hand = Hand()
  for gesture in [Gesture.pin(camera.pixel_of(valley.district.farms[7].at)), :leave] {
    hand.make(gesture, edit valley, edit camera)
  }

  expect hand.attention(valley, camera) == Subject.barn(7)

  hand.make(:pin(pixel(0, 0)), edit valley, edit camera)
  expect hand.attention(valley, camera) is none
}

test "snow that's brushed over the whole valley lies on every barn" {
  var gestures: List<Gesture> = [:press(pixel(0, 50), :cold)]
  for row in 0..10 {
    for k in 0..=80 {
      gestures.push(:point(pixel(F32(k) * 20, 50 + F32(row) * 100)))
    }
  }

  var valley = after(gestures)
  for _ in 0..12 { _ = valley.tick() }
  expect valley.chills.count(chill => chill == 100) == 320
}

// ## The sight

fn pan(x: F32, y: F32, zoom: F32 = 1) -> Gesture { :drag_view(vec2(x, y), Vec2.zero(), zoom) }

const enter = Gesture.use_at_sight(:lane)

test "a sketch keeps its start on the map and ends at the sight, however the view moves or zooms" {
  var valley = Valley(1), camera = Camera(), hand = Hand()
  for gesture in [enter, pan(90, 0), :show_sight, pan(0, 70, zoom: 3), :leave, pan(-20, 5)] {
    hand.make(gesture, edit valley, edit camera)
  }

  camera.window = vec2(500, 900)
  expect hand.sketched_lane(camera) == [vec2(800, 530), camera.place_under(vec2(250, 450))]
}

test "two Enters lay the lane that a straight stroke of the mouse does" {
  scale = Camera().scale()
  by_keys = after([pan(-166 * scale, 0), enter, pan(0, 113 * scale), pan(0, 113 * scale), enter])
  by_mouse = after([:press(pixel(634, 530), :lane), :point(pixel(634, 756)), :release])
  (ours, theirs) = (by_keys.district.lanes.junctions, by_mouse.district.lanes.junctions)
  expect ours.size == theirs.size > Valley(1).district.lanes.junctions.size
  for k, junction in ours {
    expect (junction.at - theirs[k].at).length() < 0.01
      and junction.neighbors == theirs[k].neighbors
  }
}

test "nothing is laid if a lane ends where it began, or if its sketch was dropped" {
  lanes = Valley(1).district.lanes
  expect after([enter, pan(0, 120), enter]).district.lanes != lanes
  expect after([enter, enter]).district.lanes == lanes
  expect after([enter, pan(0, 120), pan(0, -120), enter]).district.lanes == lanes
  for drop in [
    Gesture.drop_lane_start,
    :hide_sight,
    :point(pixel(0, 0)),
    :press(pixel(0, 0), :look),
  ] {
    expect after([enter, pan(0, 120), drop, :release, enter]).district.lanes == lanes
  }
}

test "a mouse that's at rest has the attention again once the sight has gone" {
  var valley = Valley(1), camera = Camera(), hand = Hand()
  hand.make(:point(camera.pixel_of(valley.district.farms[7].at)), edit valley, edit camera)
  hand.make(:show_sight, edit valley, edit camera)
  expect hand.attention(valley, camera) != Subject.barn(7)
  hand.make(:hide_sight, edit valley, edit camera)
  expect hand.attention(valley, camera) == Subject.barn(7)
}

test "steps of 6 pixels can bring the sight to every barn, without zooming" {
  var valley = Valley(1)
  for barn, farm in copy valley.district.farms {
    var camera = Camera.filling(vec2(996, 678)), hand = Hand()
    steps = ((camera.pixel_of(farm.at) - camera.middle()) / 6).map(x => x.round())
    for gesture in [Gesture.show_sight, pan(steps.x * 6, steps.y * 6)] {
      hand.make(gesture, edit valley, edit camera)
    }

    expect hand.attention(valley, camera) == Subject.barn(barn)
  }
}
