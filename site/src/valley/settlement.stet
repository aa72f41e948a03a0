// Settles a new valley with hamlets, the lanes between them, and farms along the lanes.
import math { pi }
import random { Rng }
import shading { Vec2, sin, sqrt, vec2 }
import ../rules/barn { Bales }
import ./land { Land }
import ./lanes { Lanes }
import ./names

pub const farm_count = 320
const hamlet_spacing: F32 = 118

// Where a barn stands. Wagons stop at the junction `gate`, and throw the bales across.
// `capacity` leaves out any loft, which adds nothing to the barn's circle or to its flock.
pub data Farm { name: Text, at: Vec2, gate: Int, capacity: Bales }

// A barn's area is in proportion to the bales that it can hold without a loft.
pub fn Farm.radius(self) -> F32 { radius_for(@capacity) }

fn radius_for(capacity: Bales) -> F32 { sqrt(F32(capacity)) * 2.05 }

pub data Settlement { lanes: Lanes, farms: List<Farm> }

pub fn settle(land: Land, edit rng: Rng) -> Settlement {
  hamlets = scatter_hamlets(land, edit rng)
  var lanes = Lanes()
  for hamlet in hamlets { _ = lanes.add(hamlet) }
  for link in choose_links(land, hamlets) {
    lanes.lay(winding_line(hamlets[link.from], hamlets[link.to], edit rng))
  }

  farms = build_farms(land, lanes, hamlets, edit rng)
  Settlement { lanes, farms }
}

fn scatter_hamlets(ground: Land, edit rng: Rng) -> List<Vec2> {
  var hamlets = List<Vec2>()
  for _ in 0..1500 {
    (x, y) = rng.float32_pair()
    at = vec2(x, y) * land.size
    is_apart = hamlets.all(other => (other - at).length() > hamlet_spacing)
    if is_apart and ground.rim(at) < 0.93 and ground.has_ground_for(at, 42) { hamlets.push(at) }
  }

  hamlets
}

// ## Lanes

data Link { from: Int, to: Int, cost: F32 }

// Cheapest first, two hamlets get a lane if there's no way between them yet, or only a very long
// one. That connects them all, and leaves plenty of shortcuts for the player to find.
fn choose_links(land: Land, hamlets: [Vec2]) -> List<Link> {
  count = hamlets.size
  var costs = List.filled_by(count * count, k => if k / count == k % count { F32(0) } else { 1e9 })
  var chosen = List<Link>()
  for link in possible_links(land, hamlets) {
    if costs[link.from * count + link.to] < link.cost * 3.3 { continue }
    chosen.push(link)
    shorten_by(link, edit costs, count)
  }

  chosen
}

fn possible_links(land: Land, hamlets: [Vec2]) -> List<Link> {
  var links = List<Link>()
  for to in 0..hamlets.size {
    for from in 0..to {
      (a, b) = (hamlets[from], hamlets[to])
      is_wet = any k in 1..10 { not land.has_ground_for(a.mix(b, F32(k) / 10), 16) }
      links.push(Link { from, to, cost: (a - b).length() * (if is_wet { 1.9 } else { 1 }) })
    }
  }

  links.sorted_by(link => link.cost.to_int_clamped())
}

// Updates the table of costs between each pair of hamlets, now that there's a new link.
fn shorten_by(link: Link, edit costs: [F32], count: Int) {
  for a in 0..count {
    for b in 0..count {
      forward = costs[a * count + link.from] + costs[link.to * count + b]
      backward = costs[a * count + link.to] + costs[link.from * count + b]
      costs[a * count + b] = min(costs[a * count + b], min(forward, backward) + link.cost)
    }
  }
}

fn winding_line(from: Vec2, to: Vec2, edit rng: Rng) -> List<Vec2> {
  (bow, wiggle) = rng.float32_pair()
  List.filled_by(17, k => {
    along = F32(k) / 16
    sway = sin(along * pi) * (bow - 0.5) * 0.2 + sin(along * 2 * pi) * (wiggle - 0.5) * 0.16
    from.mix(to, along) + (to - from).perpendicular() * sway
  })
}

// ## Farms

// Most farms huddle in the hamlets, and a few stand alone by the lanes.
fn build_farms(land: Land, lanes: Lanes, hamlets: [Vec2], edit rng: Rng) -> List<Farm> {
  var farms = List<Farm>()
  for _ in 0..20_000 {
    if farms.size == farm_count { break }
    gate = rng.below(lanes.junctions.size)
    is_in_hamlet = hamlets.any(hamlet => (hamlet - lanes.place_of(gate)).length() < 36)
    if not is_in_hamlet and not rng.chance(0.07) { continue }

    capacity = Bales(rng.between(10, 30))
    radius = radius_for(capacity)
    at = lanes.place_of(gate) + roadside(lanes, gate, edit rng) * (radius + 9)
    is_clear = land.has_ground_for(at, radius + 6)
      and farms.all(farm => (farm.at - at).length() > farm.radius() + radius + 7)
      and lanes.junction_near(at, radius + 7) is none
    if is_clear {
      farms.push(Farm { name: names.farm(farms.size), at, gate, capacity })
    }
  }

  farms
}

// The direction to one side of the lane or the other.
fn roadside(lanes: Lanes, junction: Int, edit rng: Rng) -> Vec2 {
  along = lanes.place_of(lanes.junctions[junction].neighbors[0]) - lanes.place_of(junction)
  along.normalize_or_zero().perpendicular() * (if rng.chance(0.5) { 1 } else { -1 })
}
