fn bee(x: F64, smell: Scent) -> Body { Body { kind: :worker, at: Point { x }, scent: smell } }

fn royal_notes(bodies: [Body], meetings: [Meeting]) -> List<Int> {
  spread(bodies, meetings).map(found => Int(found.royal))
}

const pair = Meeting { first: 0, second: 1 }

test "two bees that touch trade scent, and a hair's breadth apart they don't" {
  scented = bee(0.0, scent.of_queen)
  expect royal_notes([scented, bee(34.0, scent.of_hive)], [pair]) == [993_600, 32_000]
  expect royal_notes([scented, bee(34.1, scent.of_hive)], [pair]) == [1_000_000, 0]
}

test "a shared meal passes far more than a touch, but not at a distance" {
  meal = Meeting { ..pair, is_meal: true }
  scented = bee(0.0, scent.of_queen)
  expect royal_notes([scented, bee(20.0, scent.of_hive)], [meal]) == [928_000, 360_000]
  expect royal_notes([scented, bee(90.0, scent.of_hive)], [meal]) == [1_000_000, 0]
}

test "scent goes one touch along a chain of bees in a tick" {
  chain = [bee(0.0, scent.of_queen), bee(25.0, scent.of_hive), bee(50.0, scent.of_hive)]
  meetings = [pair, Meeting { first: 1, second: 2 }, Meeting { first: 0, second: 2 }]
  expect royal_notes(chain, meetings)[2] == 0
}

test "comb and syrup take scent from a bee and give it to one" {
  thing = Body { kind: each(Kind.cell, Kind.syrup), at: Point {}, scent: scent.of_hive }
  expect royal_notes([thing, bee(5.0, scent.of_queen)], [pair])[0] > 0

  soaked = Body { ..thing, scent: scent.of_queen }
  expect royal_notes([soaked, bee(5.0, scent.of_hive)], [pair])[1] > 0
}

// A claim can't tell how far a touch should reach, so the distances are written out here.
test "each kind of touch passes scent both ways, and reaches no further than it should" {
  (one, other, reach) = each(
    (Kind.worker, Kind.worker, 34.0),
    (Kind.worker, Kind.queen, 39.0),
    (Kind.worker, Kind.caged_queen, 61.0),
    (Kind.worker, Kind.cell, 27.0),
    (Kind.worker, Kind.syrup, 39.0),
    (Kind.queen, Kind.cell, 32.0),
    (Kind.queen, Kind.syrup, 44.0),
    (Kind.caged_queen, Kind.cell, 54.0),
    (Kind.caged_queen, Kind.syrup, 66.0),
  )

  for (giver, taker) in [(one, other), (other, one)] {
    for angle in [0.0, 0.8, 1.6, 3.1, 4.7] {
      scented = Body { kind: giver, at: Point {}, scent: scent.of_queen }
      near = Body { kind: taker, at: point.polar(angle, reach - 0.1), scent: scent.of_hive }
      far = Body { ..near, at: point.polar(angle, reach + 0.1) }
      expect royal_notes([scented, near], [pair])[1] > 0
      expect spread([scented, far], [pair]) == [scent.of_queen, scent.of_hive]
    }
  }
}
