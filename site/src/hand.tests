import shading { vec2 }

// Makes these gestures in the first valley, and returns the valley.
fn after(gestures: [Gesture]) -> Valley {
  var valley = Valley(1), camera = Camera(), hand = Hand()
  for gesture in gestures { hand.make(gesture, edit valley, edit camera) }
  valley
}

fn pixel(x: F32, y: F32) -> Vec2 { Camera().pixel_of(vec2(x, y)) }

test "the cold tool leaves spells only where it's held down" {
  spells = after([
    :point(pixel(100, 500)),
    :press(pixel(400, 500), :cold),
    :point(pixel(600, 500)),
    :release,
    :point(pixel(900, 500)),
    :press(pixel(1200, 500), :look),
  ]).weather.spells
  expect spells.map(spell => spell.at.x.round()) == [400, 600]
}
