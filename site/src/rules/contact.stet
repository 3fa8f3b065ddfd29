// The first rule: scent spreads only through contact with bees, comb or food.
import ./point { Point }
import ./scent { Note, Rate, Scent }

pub table Kind | radius: F64 {
  worker       | 17.0
  queen        | 22.0
  caged_queen  | 44.0
  cell         | 10.0
  syrup        | 22.0
}

// Anything that carries a scent.
pub data Body { kind: Kind, at: Point, scent: Scent }

// Two bodies that may be touching, by their positions in a list. At a meal, one feeds the other.
pub data Meeting { first: Size, second: Size, is_meal: Bool = false }

const meal_rate = 3600

// A living queen's scent clings. It rubs off this many times more slowly than it rubs on.
const cling = 5

// How fast one body takes on the scent of another, for each tick that they touch.
table uptake(taker: Kind, giver: Kind) -> Rate {
  :worker                | :worker                => 320
  :worker                | :queen or :caged_queen => 400
  :worker                | :cell                  => 50
  :worker                | :syrup                 => 250
  :cell                  | :worker                => 60
  :cell                  | :queen or :caged_queen => 300
  :syrup                 | :queen or :caged_queen => 200
  :syrup                 | :worker or :cell       => 15
  :queen or :caged_queen | :worker                => 30
  :queen or :caged_queen | :cell                  => 10
  :queen or :caged_queen | :syrup                 => 100
  _                      | _                      => 0
}

pub fn are_touching(a: Body, b: Body) -> Bool {
  a.at.is_within(a.kind.radius + b.kind.radius, b.at)
}

// Gives each body's scent after one tick. The meetings are only proposals, and one whose bodies
// don't touch does nothing, so no mistake in finding them can carry scent through the air.
pub fn spread(bodies: [Body], meetings: [Meeting]) -> List<Scent> {
  claim result.size == bodies.size
  claim every i in 0..bodies.size { came_by_contact(bodies, bodies[i], result[i]) }

  var scents = bodies.map(body => body.scent)
  for meeting in meetings {
    rub(bodies, meeting.first, meeting.second, meeting.is_meal, edit scents)
    rub(bodies, meeting.second, meeting.first, meeting.is_meal, edit scents)
  }

  scents
}

// A body gains a note only by touching one that already had as much, and loses it only by touching
// one that had as little. So no note travels further than one touch in a tick.
pub spec fn came_by_contact(bodies: [Body], body: Body, now: Scent) -> Bool {
  note_came_by_contact(bodies, body, :hive, now.hive)
    and note_came_by_contact(bodies, body, :royal, now.royal)
    and note_came_by_contact(bodies, body, :anise, now.anise)
}

spec fn note_came_by_contact(bodies: [Body], body: Body, note: Note, now: Int) -> Bool {
  had = body.scent.amount_of(note)
  has_source = any other in bodies {
    are_touching(body, other) and other.scent.amount_of(note) >= now
  }

  has_sink = any other in bodies {
    are_touching(body, other) and other.scent.amount_of(note) <= now
  }

  (now <= had or has_source) and (now >= had or has_sink)
}

// Whatever touches nothing else keeps its scent exactly.
pub proof fn nothing_comes_through_the_air(bodies: [Body], body: Body, now: Scent) {
  require came_by_contact(bodies, body, now)
  require every other in bodies { identical(other, body) or not are_touching(body, other) }
  claim now == body.scent
}

fn rub(bodies: [Body], taker: Size, giver: Size, is_meal: Bool, edit scents: List<Scent>) {
  if taker == giver or not are_touching(bodies[taker], bodies[giver]) { return }
  is_dining = is_meal and bodies[taker].kind == :worker
  rate = if is_dining { meal_rate } else { uptake(bodies[taker].kind, bodies[giver].kind) }
  offered = bodies[giver].scent
  is_fading = offered.royal < scents[taker].royal
  scents[taker] = scents[taker].toward(offered, if is_fading { rate / cling } else { rate })
}
