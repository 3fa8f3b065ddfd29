// Passes scent round the hive. Nothing else changes the scent of a worker, a cell or the syrup.
import ./contact { Body, Kind, Meeting, are_touching }
import ./hive { Hive }
import ./syrup { Syrup }
import ./worker { Worker }

pub fn worker_body(bee: Worker) -> Body {
  Body { kind: :worker, at: bee.stride.at, scent: bee.coat }
}

pub fn syrup_body(drop: Syrup) -> Body { Body { kind: :syrup, at: drop.at, scent: drop.scent } }

pub fn queen_body(hive: Hive) -> Body {
  kind: Kind = if hive.colony.is_queen_caged() { :caged_queen } else { :queen }
  Body { kind, at: hive.queen.stride.at, scent: hive.queen.coat }
}

// All that carries a scent: the workers, then the queen, then the syrup, and last the cells.
pub fn bodies_of(hive: Hive) -> List<Body> {
  cells = List.filled_by(hive.comb.scents.size, cell => {
    Body { kind: :cell, at: hive.comb.place_of(cell), scent: hive.comb.scents[cell] }
  })

  hive.colony.workers.map(worker_body) + [queen_body(hive)] + hive.syrup.map(syrup_body) + cells
}

// Every pair of bodies that touch. The cells lie on a grid, so they're looked up by place.
pub fn find_meetings(hive: Hive, bodies: [Body]) -> List<Meeting> {
  first_cell = bodies.size - hive.comb.scents.size
  var meetings = List<Meeting>()
  for first, body in bodies[..first_cell] {
    for second in first + 1..first_cell {
      if are_touching(body, bodies[second]) { meetings.push(Meeting { first, second }) }
    }

    for cell in hive.comb.cells_near(body.at, body.kind.radius + Kind.cell.radius) {
      meetings.push(Meeting { first, second: first_cell + cell })
    }
  }

  meetings
}

pub fn mingle(edit hive: Hive, meals: [Meeting]) {
  spec earlier = bodies_of(old hive)
  spec bees = (old hive).colony.workers.size
  spec drops = (old hive).syrup.size
  claim hive.colony.workers.size == bees and hive.colony.brood == old hive.colony.brood
  claim every i, bee in hive.colony.workers {
    contact.came_by_contact(earlier, i, bee.coat)
      and identical(bee, (old hive).colony.workers[i].wearing(bee.coat))
  }

  claim contact.came_by_contact(earlier, bees, hive.queen.coat)
  claim every i, drop in hive.syrup { contact.came_by_contact(earlier, bees + 1 + i, drop.scent) }
  claim every i, held in hive.comb.scents {
    contact.came_by_contact(earlier, bees + 1 + drops + i, held)
  }

  bodies = bodies_of(hive)
  scents = contact.spread(bodies, find_meetings(hive, bodies) + meals)
  queen_index = hive.colony.workers.size
  hive.colony.wear(scents[..queen_index])
  hive.queen.coat = scents[queen_index]
  for i in 0..hive.syrup.size { hive.syrup[i].scent = scents[queen_index + 1 + i] }
  hive.comb.scents = scents[queen_index + 1 + hive.syrup.size..]
}
