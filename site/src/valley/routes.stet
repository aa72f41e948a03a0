// The shortest ways along the lanes.
import shading { Vec2 }
import ./lanes { Lanes }

// This stands for the distance to a junction that no lane leads to.
const too_far: F32 = 1e9

// The shortest ways between one junction and all the others. `toward` has the next junction on the
// way back to the origin.
pub type Routes { pub readonly origin: Int, paces: List<F32>, toward: List<Int> }

// This is Dijkstra's algorithm.
pub fn Routes.new(lanes: Lanes, origin: Int) -> Routes {
  var paces = List.filled(lanes.junctions.size, too_far)
  var toward = List.filled(lanes.junctions.size, origin)
  var frontier = Heap<Reached>()
  paces[origin] = 0
  frontier.push(Reached { junction: origin, paces: 0 }, is_nearer)
  while frontier.pop(is_nearer) is some(here) {
    if here.paces > paces[here.junction] { continue }
    for next in lanes.junctions[here.junction].neighbors {
      total = here.paces + (lanes.place_of(next) - lanes.place_of(here.junction)).length()
      if total < paces[next] {
        (paces[next], toward[next]) = (total, here.junction)
        frontier.push(Reached { junction: next, paces: total }, is_nearer)
      }
    }
  }

  Routes { origin, paces, toward }
}

data Reached { junction: Int, paces: F32 }

fn is_nearer(a: Reached, b: Reached) -> Bool { a.paces < b.paces }

pub fn Routes.reaches(self, junction: Int) -> Bool { @paces[junction] < too_far }
pub fn Routes.paces_to(self, junction: Int) -> F32 { @paces[junction] }

// The places along the way from a junction to the origin, including both.
pub fn Routes.way_from(self, lanes: Lanes, start: Int) -> List<Vec2> {
  require @reaches(start)

  var way: List<Vec2> = [lanes.place_of(start)], junction = start
  while junction != @origin {
    junction = @toward[junction]
    way.push(lanes.place_of(junction))
  }

  way
}

// Remembers the routes that have been worked out. It has to be replaced when the lanes change.
pub type Atlas { known: Map<Int, Frozen<Routes>> }

pub fn Atlas.new() -> Atlas { Atlas { known: Map() } }

pub fn Atlas.routes(edit self, lanes: Lanes, origin: Int) -> Frozen<Routes> {
  if @known.get(origin) is some(routes) { return routes }
  routes = Frozen.of(Routes(lanes, origin))
  @known[origin] = routes
  routes
}
