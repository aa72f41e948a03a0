// One player's visit to one valley: the world, their view of it and their hand in it.
import shading { Vec2 }
import ./hand { Gesture, Hand, Quote, Tool }
import ./picture/camera { Camera }
import ./picture/marks { Mark }
import ./rules/trade { Trade }
import ./subject { Card }
import ./world { World }

pub type Session { pub readonly world: World, pub readonly camera: Camera, hand: Hand = Hand() }

// Time passes only here and in `advance`, and neither books a top-up while they're turned off.
pub fn Session.new(valley_number: Int, window: Vec2, offers_top_ups: Bool) -> Session {
  claim before Trade.book(_, proposal) { proposal.purpose == :urgent or offers_top_ups }

  Session {
    world: World(valley_number, offers_top_ups: offers_top_ups),
    camera: Camera.filling(window),
  }
}

pub fn Session.resize(edit self, window: Vec2) { @camera.window = window }

// This fails with a `Refusal` if the gesture asks for something that can't be built.
pub fn Session.make(edit self, gesture: Gesture) {
  @hand.make(gesture, edit @world.valley, edit @camera)
}

pub fn Session.advance(edit self, seconds: F64, offers_top_ups: Bool) {
  claim before Trade.book(_, proposal) { proposal.purpose == :urgent or offers_top_ups }

  @hand.keep_working(edit @world.valley, @camera)
  @world.valley.offers_top_ups = offers_top_ups
  @world.advance(seconds)
}

pub fn Session.has_sight(self) -> Bool { @hand.has_sight() }

pub fn Session.card(self) -> Card? {
  @hand.attention(@world.valley, @camera).map(subject => subject.card(@world.valley))
}

pub fn Session.quote(self, tool: Tool) -> Quote? { @hand.quote(tool, @world.valley.books, @camera) }

pub fn Session.guides(self, tool: Tool) -> List<Mark> {
  for_tool = marks.of_hand(@hand, tool, @world.valley, @camera)
  subject = @hand.attention(@world.valley, @camera) else return for_tool
  marks.of_subject(subject, @world) + for_tool
}
