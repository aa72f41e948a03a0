// Lines and rings that are drawn over the valley to guide the player.
import gpu
import graphics { RenderPass }
import shading { Quad, Rgb, Vec2, abs, srgb, vec2 }
import ../hand { Hand, Tool, barn_under }
import ../subject { Outline, Subject }
import ../valley/district { yard_radius }
import ../valley/land { to_line }
import ../valley/valley { Valley }
import ../valley/weather { spell_radius }
import ../world { World }
import ./camera { Camera }
import ./paint { Shot, ember, gold, ink, mint }

const chalk = srgb(0xfffaf0)
const frost = srgb(0xbfe0ff)

// A subject's ring stands this far off. So does the Loft tool's, which is drawn in its place.
const ring_gap: F32 = 6

// A mark follows the places that are `radius` from the line between `from` and `to`. That's a ring
// if the two are the same, and just the line if `radius` is 0.
pub data Mark { from: Vec2, to: Vec2, radius: F32, color: Rgb, weight: F32 = 1 }

fn ring(at: Vec2, radius: F32, color: Rgb) -> Mark { Mark { from: at, to: at, radius, color } }

fn line_through(places: [Vec2], color: Rgb) -> List<Mark> {
  List.filled_by(max(places.size - 1, 0), k => Mark {
    from: places[k],
    to: places[k + 1],
    radius: 0,
    color,
  })
}

// Four strokes round the middle of the window. Like every mark's width, their length goes by the
// window's size and not by the zoom.
pub fn of_sight(camera: Camera) -> List<Mark> {
  (place, unit) = (camera.place_under(camera.middle()), camera.view().size.length() / 1200)
  [vec2(1, 0), vec2(0, 1), vec2(-1, 0), vec2(0, -1)].map(way => Mark {
    from: place + way * 9 * unit,
    to: place + way * 17 * unit,
    radius: 0,
    color: chalk,
    weight: 1.6,
  })
}

// Shows what the tool would do where the hand is aiming.
pub fn of_hand(hand: Hand, tool: Tool, valley: Valley, camera: Camera) -> List<Mark> {
  pixel = hand.aim(camera) else return []
  place = camera.place_under(pixel)
  is_too_dear = hand.quote(tool, valley.books, camera)?.is_too_dear == true
  match hand.shown_tool(tool) {
    :look => []
    :lane => line_through(hand.sketched_lane(camera), if is_too_dear { ember } else { chalk })
    :cold => [Mark { ..ring(place, spell_radius * 0.6, frost), weight: 0.4 }]
    :stack => match valley.site_for_stack(place) {
      some(site) => [ring(site, yard_radius, if is_too_dear { ember } else { gold })]
      none => [ring(place, 8, ember)]
    }
    :loft => {
      farm = valley.district.farms[barn_under(pixel, valley, camera) else return []]
      [ring(farm.at, farm.radius() + ring_gap, if is_too_dear { ember } else { gold })]
    }
  }
}

// Rings the subject, and traces what's left of each round that has to do with it.
pub fn of_subject(subject: Subject, world: World) -> List<Mark> {
  (valley, time) = (world.valley, world.time())
  var marks = List<Mark>()
  for wagon in subject.wagons(valley) {
    marks.append(line_through(valley.wagons[wagon].journey.way_after(time), chalk))
    for stop in valley.trade.rounds[wagon].stops {
      farm = valley.district.farms[stop.barn]
      marks.push(
        ring(farm.at, farm.radius() + 2, if stop.purpose == :urgent { ember } else { mint })
      )
    }
  }

  Outline { at, radius } = subject.outline(valley, time)
  marks.push(ring(at, radius + ring_gap, chalk))
  marks
}

// Every dark outline goes down before any color, so that a line's pieces join up.
pub fn draw(edit pass: RenderPass, marks: [Mark], shot: Shot) {
  buffer = gpu.Buffer.of(marks)
  half_width = shot.view.size.length() / 1150
  for is_outline in [true, false] {
    reach = if is_outline { half_width * 1.9 } else { half_width }
    pass.draw_quads(
      buffer,
      :alpha,
      mark => mark.quad(reach * mark.weight + shot.pixel),
      (pixel, mark) => {
        distance = abs(to_line(pixel.position_2d(), mark.from, mark.to) - mark.radius)
        (if is_outline { ink } else { mark.color }).with_alpha(
          shot.cover(distance - reach * mark.weight)
        )
      },
    )
  }
}

fn Mark.quad(self, margin: F32) -> Quad {
  if @from == @to {
    Quad.square(@from, @radius + margin)
  } else {
    Quad.stroke(@from, @to, @radius + margin)
  }
}
