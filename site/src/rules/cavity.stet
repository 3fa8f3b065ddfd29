// The space that the comb fills. Its shape never changes, whichever piece hangs where.
import ./comb { piece_width }
import ./point { Point }

// A bee can stand this far from the middle of a site. It's over half a piece's width, so that
// neighboring sites join up.
const footing = 88.0

// `steps[a][b]` is the number of sites that a bee enters on her shortest way from a to b.
pub type Cavity { pub readonly sites: List<Point>, steps: List<List<Int>> }

pub fn Cavity.new(take sites: List<Point>) -> Cavity {
  count = sites.size
  var steps = sites.map(a => sites.map(b => direct_steps(a, b) else count))
  for via in 0..count {
    for a in 0..count {
      for b in 0..count {
        steps[a][b] = min(steps[a][b], steps[a][via] + steps[via][b])
      }
    }
  }

  Cavity { sites, steps }
}

fn direct_steps(a: Point, b: Point) -> Int? {
  if a == b { 0 } else if a.is_within(1.1 * piece_width, b) { 1 } else { none }
}

pub fn Cavity.nearest_site(self, place: Point) -> Int {
  var nearest = 0, least = F64.infinity()
  for i, site in @sites {
    distance = site.distance(place)
    if distance < least { (nearest, least) = (i, distance) }
  }

  nearest
}

// The closest place to stand, at least `margin` from the edge.
pub fn Cavity.keep_inside(self, place: Point, margin: F64 = 0.0) -> Point {
  site = @sites[@nearest_site(place)]
  reach = footing - margin
  if site.is_within(reach, place) {
    place
  } else {
    site.toward(place, reach / site.distance(place))
  }
}

// The place to head for next, so as to reach `goal` without stepping off the comb.
pub fn Cavity.waypoint(self, from: Point, goal: Point) -> Point {
  here = @nearest_site(from)
  there = @nearest_site(goal)
  if @steps[here][there] <= 1 { return goal }
  for next, site in @sites {
    if @steps[here][next] == 1 and @steps[next][there] < @steps[here][there] { return site }
  }

  goal
}

// A walk, as far as the place from which a bee heads straight for her goal.
pub data Way { last_turn: Point, length: F64 = 0.0 }

// The way that the waypoints take. It serves for any goal in the same site.
pub fn Cavity.way(self, from: Point, goal: Point) -> Way {
  var way = Way { last_turn: from }
  loop {
    next = @waypoint(way.last_turn, goal)
    if next == goal { return way }
    way = Way { last_turn: next, length: way.length_to(next) }
  }
}

pub fn Way.length_to(self, goal: Point) -> F64 { @length + @last_turn.distance(goal) }
