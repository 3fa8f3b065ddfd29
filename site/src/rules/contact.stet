// The first rule: scent spreads only through contact with bees, comb or food.
import ./point { Point }
import ./scent { Rate, Scent }

pub table Kind | radius: F64 {
  worker       | 17.0
  queen        | 22.0
  caged_queen  | 44.0
  cell         | 10.0
  syrup        | 22.0
}

// Anything that carries a scent.
pub data Body { kind: Kind, at: Point, scent: Scent }

// Two bodies that may be touching, by their positions in a list. At a meal, one feeds the other.
pub data Meeting { first: Size, second: Size, is_meal: Bool = false }

const meal_rate = 3600

// A living queen's scent clings. It rubs off this many times more slowly than it rubs on.
const cling = 5

// How fast one body takes on the scent of another, for each tick that they touch.
table uptake(taker: Kind, giver: Kind) -> Rate {
  :worker                | :worker                => 320
  :worker                | :queen or :caged_queen => 400
  :worker                | :cell                  => 50
  :worker                | :syrup                 => 250
  :cell                  | :worker                => 60
  :cell                  | :queen or :caged_queen => 300
  :syrup                 | :queen or :caged_queen => 200
  :syrup                 | :worker or :cell       => 15
  :queen or :caged_queen | :worker                => 30
  :queen or :caged_queen | :cell                  => 10
  :queen or :caged_queen | :syrup                 => 100
  _                      | _                      => 0
}

pub fn are_touching(a: Body, b: Body) -> Bool {
  a.at.is_within(a.kind.radius + b.kind.radius, b.at)
}

// Gives each body's scent after one tick. The meetings are only proposals, and one whose bodies
// don't touch does nothing, so no mistake in finding them can carry scent through the air.
pub fn spread(bodies: [Body], meetings: [Meeting]) -> List<Scent> {
  claim result.size == bodies.size
  claim every i in 0..bodies.size { came_by_contact(bodies, i, result[i]) }

  var scents = bodies.map(body => body.scent)
  for meeting in meetings {
    rub(bodies, meeting.first, meeting.second, meeting.is_meal, edit scents)
    rub(bodies, meeting.second, meeting.first, meeting.is_meal, edit scents)
  }

  scents
}

// A body's scent changes only if it touches another. And it gains the queen's note only by touching
// one that already had as much, so the note travels no further than one touch in a tick.
pub spec fn came_by_contact(bodies: [Body], index: Int, now: Scent) -> Bool {
  body = bodies.get(index) else return false
  is_touched = any j in 0..bodies.size { j != index and are_touching(body, bodies[j]) }
  has_source = any j in 0..bodies.size {
    are_touching(body, bodies[j]) and bodies[j].scent.royal >= now.royal
  }

  (now == body.scent or is_touched) and (now.royal <= body.scent.royal or has_source)
}

fn rub(bodies: [Body], taker: Size, giver: Size, is_meal: Bool, edit scents: List<Scent>) {
  if taker == giver or not are_touching(bodies[taker], bodies[giver]) { return }
  is_dining = is_meal and bodies[taker].kind == :worker
  rate = if is_dining { meal_rate } else { uptake(bodies[taker].kind, bodies[giver].kind) }
  offered = bodies[giver].scent
  is_fading = offered.royal < scents[taker].royal
  scents[taker] = scents[taker].toward(offered, if is_fading { rate / cling } else { rate })
}
