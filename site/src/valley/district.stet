// The map: the land, and the lanes, farms and stacks on it.
import math { tau }
import random { Rng }
import shading { Vec2, direction }
import ./land { Land, to_line }
import ./lanes { Lanes }
import ./routes { Atlas, Routes }
import ./settlement { Farm, Settlement }

// A lane runs round each stack at this distance, and its wagons wait on that.
pub const yard_radius: F32 = 27

// `edition` goes up whenever the map changes.
pub type District {
  pub readonly land: Land,
  pub readonly lanes: Lanes,
  pub readonly farms: List<Farm>,
  pub readonly stacks: List<Vec2> = [],
  pub readonly edition: Int = 0,
  atlas: Atlas = Atlas(),
}

pub fn District.new(edit rng: Rng) -> District {
  land = Land { phase: F32(rng.float() * tau) }
  Settlement { lanes, farms } = settlement.settle(land, edit rng)
  District { land, lanes, farms }
}

pub fn District.routes(edit self, origin: Int) -> Frozen<Routes> { @atlas.routes(@lanes, origin) }

pub fn District.lay_lane(edit self, points: [Vec2]) {
  @lanes.lay(points)
  @revise()
}

fn District.revise(edit self) {
  @atlas = Atlas()
  @edition += 1
}

// The nearest place with room for a stack, its yard and its track, if there's one close by. The
// search spirals outward as the seeds of a sunflower do.
pub fn District.site_near(self, wanted: Vec2) -> Vec2? {
  for k in 0..300 {
    at = wanted + direction(F32(k) * 2.4) * F32(k).sqrt() * 5
    if @has_room_at(at) { return at }
  }

  none
}

fn District.has_room_at(self, at: Vec2) -> Bool {
  @land.has_ground_for(at, yard_radius + 6)
    and @stacks.all(stack => (stack - at).length() > yard_radius * 2 + 14)
    and @farms.all(farm => (farm.at - at).length() > yard_radius + farm.radius() + 7)
    and @lanes.junction_near(at, yard_radius + 8) is none
    and @farms.any(farm => @has_room_for_track(at, @lanes.place_of(farm.gate)))
}

// The margin allows for the track's width, and for its bending toward the junctions that it passes.
fn District.has_room_for_track(self, from: Vec2, to: Vec2) -> Bool {
  @farms.all(farm => to_line(farm.at, from, to) > farm.radius() + 6)
}

const yard_junctions = 12

// Builds a stack's yard, with a track to a lane that leads to the farms. It returns junctions,
// evenly spaced round the yard, for this many wagons to wait at.
pub fn District.build_yard(edit self, at: Vec2, wagons: Int) -> List<Int> {
  claim result.size == wagons and @stacks.size == old @stacks.size + 1
  claim identical(@stacks.get(old @stacks.size), some(at))
  claim identical(@farms, old @farms)

  entrance = @entrance_for(at)
  facing = (entrance - at).normalize_or_zero()
  var ring = List<Int>()
  for k in 0..yard_junctions {
    ring.push(
      @lanes.add(at + facing.rotate(direction(F32(k) * tau / yard_junctions)) * yard_radius)
    )
  }

  for k, junction in ring { @lanes.join(junction, ring[(k + 1) % yard_junctions]) }
  @stacks.push(at)
  @lay_lane([@lanes.place_of(ring[0]), entrance])
  List.filled_by(wagons, k => ring[(2 + k * yard_junctions / wagons) % yard_junctions])
}

// The nearest junction that leads to the farms, and that has no barn between it and this site.
fn District.entrance_for(self, at: Vec2) -> Vec2 {
  routes = Routes(@lanes, @farms[0].gate)
  var linked = List<Vec2>()
  for id, junction in @lanes.junctions {
    if routes.reaches(id) { linked.push(junction.at) }
  }

  linked.sort_with((a, b) => (a - at).length() < (b - at).length())
  linked.first_where(end => @has_room_for_track(at, end))
    else panic("a site has room for a track to some farm's gate")
}
