// Passes scent round the hive. Nothing else changes the scent of a worker, a cell or the syrup.
import ./comb { Comb }
import ./contact { Body, Kind, Meeting, are_touching, came_by_contact }
import ./hive { Hive }
import ./syrup { Syrup }
import ./worker { Worker }

pub fn worker_body(bee: Worker) -> Body {
  Body { kind: :worker, at: bee.stride.at, scent: bee.coat }
}

pub fn syrup_body(spoonful: Syrup) -> Body {
  Body { kind: :syrup, at: spoonful.at, scent: spoonful.scent }
}

pub fn queen_body(hive: Hive) -> Body {
  kind: Kind = if hive.colony.is_queen_caged() { :caged_queen } else { :queen }
  Body { kind, at: hive.queen.stride.at, scent: hive.queen.coat }
}

pub fn cell_body(wax: Comb, cell: Int) -> Body {
  Body { kind: :cell, at: wax.place_of(cell), scent: wax.scents[cell] }
}

// All that carries a scent: the workers, then the queen, then the syrup, and last the cells.
pub fn bodies_of(hive: Hive) -> List<Body> {
  claim every body in result { is_really_there(body, hive) }

  cells = List.filled_by(hive.comb.scents.size, cell => cell_body(hive.comb, cell))
  hive.colony.workers.map(worker_body) + [queen_body(hive)] + hive.syrup.map(syrup_body) + cells
}

// The hive has a thing of this kind, in this place and with this scent.
spec fn is_really_there(body: Body, hive: Hive) -> Bool {
  match body.kind {
    :worker => any bee in hive.colony.workers {
      identical(body.at, bee.stride.at) and body.scent == bee.coat
    }
    :syrup => any spoonful in hive.syrup {
      identical(body.at, spoonful.at) and body.scent == spoonful.scent
    }
    :cell => any cell, held in hive.comb.scents {
      identical(body.at, hive.comb.place_of(cell)) and body.scent == held
    }
    :queen | :caged_queen => identical(body.at, hive.queen.stride.at)
      and body.scent == hive.queen.coat
      and (body.kind == :caged_queen) == (hive.colony.released_at is none)
  }
}

// Every pair of bodies that touch. The cells lie on a grid, so they're looked up by place.
pub fn find_meetings(hive: Hive, bodies: [Body]) -> List<Meeting> {
  first_cell = bodies.size - hive.comb.scents.size
  var meetings = List<Meeting>()
  for first, body in bodies[..first_cell] {
    for second in first + 1..first_cell {
      if are_touching(body, bodies[second]) { meetings.push(Meeting { first, second }) }
    }

    for cell in hive.comb.cells_near(body.at, body.kind.radius + Kind.cell.radius) {
      meetings.push(Meeting { first, second: first_cell + cell })
    }
  }

  meetings
}

pub fn mingle(edit hive: Hive, meals: [Meeting]) {
  spec earlier = old hive
  spec around = bodies_of(earlier)
  claim hive.colony.workers.size == earlier.colony.workers.size
    and hive.colony.brood == earlier.colony.brood
  claim every i, bee in hive.colony.workers {
    came_by_contact(around, worker_body(earlier.colony.workers[i]), bee.coat)
      and identical(bee, earlier.colony.workers[i].wearing(bee.coat))
  }

  claim came_by_contact(around, queen_body(earlier), hive.queen.coat)
  claim hive.syrup.size == earlier.syrup.size and hive.comb.scents.size == earlier.comb.scents.size
  claim every i, spoonful in hive.syrup {
    came_by_contact(around, syrup_body(earlier.syrup[i]), spoonful.scent)
      and identical(spoonful.at, earlier.syrup[i].at)
  }

  claim every i, held in hive.comb.scents {
    came_by_contact(around, cell_body(earlier.comb, i), held)
  }

  bodies = bodies_of(hive)
  scents = contact.spread(bodies, find_meetings(hive, bodies) + meals)
  queen_index = hive.colony.workers.size
  hive.colony.wear(scents[..queen_index])
  hive.queen.coat = scents[queen_index]
  for i in 0..hive.syrup.size { hive.syrup[i].scent = scents[queen_index + 1 + i] }
  hive.comb.scents = scents[queen_index + 1 + hive.syrup.size..]
}
