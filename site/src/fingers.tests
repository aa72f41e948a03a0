// Fingers that don't keep still, on a phone.
import shading { Vec2, vec2 }
import test_tabs { BrowserTab, css }
import ./lofts { card, phone_with }
import ./purse { money }

with test_tabs

fn land(tab: BrowserTab, pixel: Vec2) { tab.finger_down(css("canvas"), F64(pixel.x), F64(pixel.y)) }

fn slide(tab: BrowserTab, pixel: Vec2) {
  tab.finger_move(css("canvas"), F64(pixel.x), F64(pixel.y))
}

fn card_at(pixel: Vec2, tab: BrowserTab) -> List<Text> {
  tab.point_at(css("canvas"), F64(pixel.x), F64(pixel.y))
  card(tab)
}

test "a finger that drifts to the next barn gives that one the loft" {
  set_time_limit(5m)
  tab = phone_with("Loft").tab
  land(tab, vec2(78, 290))
  slide(tab, vec2(84, 284))
  tab.finger_up()
  expect card_at(vec2(84, 284), tab)[..2] == ["Fernridge barn", "It has 15 of 25 bales."]
  expect card_at(vec2(78, 290), tab)[..2] == ["Birchwick barn", "It has 12 of 12 bales."]
  expect money(tab)[0] == "3,060 pence"
}

test "a finger that drifts builds its stack where a still tap would" {
  set_time_limit(5m)
  tab = phone_with("Stack").tab
  land(tab, each(vec2(141, 248), vec2(149, 248)))
  slide(tab, vec2(149, 248))
  tab.finger_up()
  expect card_at(vec2(187, 253), tab).first() == "Stack 7"
  expect money(tab)[0] == "2,140 pence"
}
