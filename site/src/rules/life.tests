// Whole games, played by keepers of different skill.
import ./apiary
import ./breed { Birth, Line, Stock }
import ./calendar { day }
import ./chronicle { Chronicle }
import ./honors
import ./point { Point }
import ./staging { hive_with_bees_at, tend }
import ./stride { Stride }
import ./syrup { Syrup }

fn introduce(edit hive: Hive) {
  while hive.fate == :undecided and 10 * hive.accepting_count() < 9 * hive.colony.workers.size {
    tend(edit hive)
    tick(edit hive)
  }

  hive.colony.release_queen()
}

fn play_out(edit hive: Hive) {
  while hive.fate == :undecided { tick(edit hive) }
}

test "a careful keeper can crown each queen in each hive" {
  var opened = apiary.open_hive(each(Stock.all), each(Line.all), 3)
  introduce(edit opened)
  play_out(edit opened)
  expect opened.fate == :crowned
}

// The stars for tending her until the last tick of a day, and then opening the cage.
fn stars_for_release_on(last_day: Int, take hive: Hive) -> Int {
  var record = Chronicle(hive)
  while hive.fate == :undecided {
    if hive.colony.now == last_day * day - 1 { hive.colony.release_queen() }
    if hive.colony.is_queen_caged() { tend(edit hive) }
    tick(edit hive)
    record.observe(hive)
  }

  honors.earned(hive, record).size
}

// This keeper earns all three in about seven games out of ten, so she gets five tries.
test "three stars can be earned in each hive, with each queen" {
  set_time_limit(2m)
  (stock, last_day) =
    each((Stock.cottage, 6), (Stock.orchard, 7), (Stock.forest, 8), (Stock.soot, 9))
  line = each(Line.all)
  expect [1, 2, 3, 4, 5].any(seed => {
    stars_for_release_on(last_day, apiary.open_hive(stock, line, seed)) == 3
  })
}

test "a queen who's released at once is killed, and then the hive stands still" {
  var opened = apiary.open_hive(:cottage, each(Line.all), 3)
  opened.colony.release_queen()
  play_out(edit opened)
  ended_at = opened.colony.now
  tick(edit opened)
  expect opened.fate == :slain and opened.colony.now == ended_at and ended_at < day
}

test "a hive whose queen is never released dwindles, without one egg of hers" {
  var opened = apiary.open_hive(:cottage, :golden, 3)
  play_out(edit opened)
  expect opened.fate == :dwindled
    and opened.daughter_count() == 0
    and opened.colony.brood.is_empty()
}

test "through a whole succession, each bee keeps the birth that she had as an egg" {
  var opened = apiary.open_hive(:cottage, :silver, 5)
  introduce(edit opened)
  var births = Map<Int, Birth>()
  for bee in opened.colony.workers { births[bee.birth.id] = bee.birth }
  for young in opened.colony.brood { births[young.birth.id] = young.birth }
  expect births.all((_, birth) => birth.mother == :old_queen(:cottage))

  while opened.fate == :undecided {
    daughters = opened.daughter_count()
    tick(edit opened)
    for young in opened.colony.brood {
      if not births.has(young.birth.id) {
        expect young.birth.mother == :new_queen(:silver)
        births[young.birth.id] = young.birth
      }
    }

    expect opened.colony.workers.all(bee => births.get(bee.birth.id) == bee.birth)
    expect opened.daughter_count() <= daughters + 1
  }

  expect opened.fate == :crowned
}

test "a queen and a spoonful that nothing touches trade no scent with the hive" {
  var opened = apiary.open_hive(:cottage, :golden, 1)
  opened.queen.stride = Stride(Point { y: 520.0 })
  opened.syrup.push(Syrup { at: Point { x: 70.0, y: 520.0 } })
  for _ in 0..3 * day { tick(edit opened) }

  expect opened.queen.coat == scent.of_queen and opened.syrup[0].scent == scent.of_syrup
  expect opened.comb.scents.all(held => held == scent.of_hive)
  expect opened.colony.workers.all(bee => bee.coat == scent.of_hive and bee.home == scent.of_hive)
}

// A touch alone would pass 2.5% of it.
test "a bee who sips in a tick takes on a third of the syrup's scent" {
  var opened = hive_with_bees_at([Point { x: 320.0 }])
  opened.syrup.push(Syrup { at: opened.colony.workers[0].stride.at })
  tick(edit opened)
  expect 350_000 < opened.colony.workers[0].coat.anise < 400_000
}
