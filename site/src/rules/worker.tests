// A cottage bee's gentleness is 55, so she tolerates 369,000, or 319,000 if she's a guard.
fn cottage_bee(job: Job, royal_percent: Int) -> Worker {
  Worker {
    birth: Birth { id: 1, mother: :old_queen(:cottage), laid_at: -2000 },
    job,
    haunt: Point {},
    stride: Stride(Point {}),
    coat: scent.of_hive,
    home: scent.of_hive.toward(scent.of_queen, 100 * royal_percent),
  }
}

test "posture softens as a worker learns the queen's scent" {
  postures =
    [0, 50, 51, 63, 64, 81, 82].map(known => cottage_bee(:nurse, known).posture(scent.of_queen))
  expect postures == [:hostile, :hostile, :wary, :wary, :calm, :calm, :devoted]
}

test "a guard takes more convincing than a nurse" {
  expect cottage_bee(:nurse, 65).accepts(scent.of_queen)
  expect not cottage_bee(:guard, 65).accepts(scent.of_queen)
}

fn ticks_to_accept(crop: Int) -> Int {
  var bee = Worker { ..cottage_bee(:nurse, 0), coat: scent.of_queen, crop }
  var ticks = 0
  while not bee.accepts(scent.of_queen) {
    bee = bee.wearing(scent.of_queen)
    ticks += 1
  }

  ticks
}

// Closing 0.3% of the gap in a tick takes ln(0.369) / ln(0.997) ticks, and syrup makes that 0.9%.
test "wearing the queen's scent isn't enough until it's learned, which syrup speeds up" {
  expect ticks_to_accept(0) == 332
  expect ticks_to_accept(1) == 111
}

test "a queen who smells of the hive is accepted sooner" {
  bee = cottage_bee(:nurse, 45)
  expect not bee.accepts(scent.of_queen)
  expect bee.accepts(scent.of_queen.toward(scent.of_hive, 2000))
}
