import shading { vec2 }
import ./journey { pace }

fn new_district() -> District {
  var rng = random.new(1)
  District(edit rng)
}

// A place beside a straight road. Both distances are in ticks of driving, to the nearest half.
pub data Plot { along: F32, aside: F32 = 0 }

pub fn junction_along(ticks: F32) -> Int { (ticks * 2).to_int_clamped() }

// A map whose distances can be worked out by hand: one road, with a track to the farm on each plot.
pub fn straight_road(plots: [Plot]) -> District {
  var lanes = Lanes(), farms = List<Farm>()
  for k in 0..=junction_along(200) {
    lanes.join(max(k - 1, 0), lanes.add(vec2(F32(k) / 2 * pace, 0)))
  }

  for plot in plots {
    (turning, at) = (junction_along(plot.along), vec2(plot.along, plot.aside) * pace)
    gate = if plot.aside == 0 { turning } else { lanes.add(at) }
    lanes.join(turning, gate)
    farms.push(Farm { name: "", at, gate, capacity: 30 })
  }

  District { land: Land { phase: 0 }, lanes, farms }
}

test "a stack stands clear of the river and the barns, and its wagons can reach the farms" {
  wanted = vec2(F32(each(1..8)) * 200, F32(each(1..5)) * 200)
  var district = new_district()
  site = district.site_near(wanted) else return
  expect (site - wanted).length() < 90
  expect district.land.river_distance(site) > 40
  expect district.farms.all(farm => (farm.at - site).length() > yard_radius + farm.radius())

  // A scrap of lane that leads nowhere mustn't be taken for the way out.
  district.lay_lane([site + vec2(0, 30), site + vec2(3, 31)])
  homes = district.build_yard(site, 3)
  routes = district.routes(district.farms[100].gate)
  expect Set.of(homes).size == 3 and homes.all(home => routes.reaches(home))
}

test "there's a site in the middle of the valley, but none up in the hills" {
  district = new_district()
  expect district.site_near(vec2(800, 300)) is not none
  expect district.site_near(vec2(-200, -200)) is none
}

test "a new lane shortens a route that was already known" {
  var district = new_district()
  (from, to) = (district.farms[0].gate, district.farms[1].gate)
  before = district.routes(from).paces_to(to)
  district.lay_lane([district.lanes.place_of(from), district.lanes.place_of(to)])
  expect district.routes(from).paces_to(to) < before * 0.9
}
