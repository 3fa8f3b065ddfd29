// Hungry bees sip syrup, and fed ones share it mouth to mouth.
import ./calendar { day }
import ./contact { Meeting, are_touching }
import ./hive { Hive, smells_the_same, without_finished_syrup }
import ./mingling { syrup_body, worker_body }
import ./point { Point }
import ./stride { Stride }

const full_crop = 2 * day
const least_to_share = day / 2
const meal_time = 16

// Gives this tick's meals, with their diners numbered as in `mingling.bodies_of`.
pub fn feed(edit hive: Hive) -> List<Meeting> {
  claim smells_the_same(hive, without_finished_syrup(old hive))

  // A spoonful stays for the tick of its last sip, so that that sip has a scent too.
  hive.syrup.retain(spoonful => spoonful.sips > 0)
  if hive.colony.is_queen_caged() {
    for edit spoonful in hive.syrup { spoonful.seep_from(hive.queen.stride.at, hive.cavity) }
  }

  var meals = List<Meeting>()
  for diner in 0..hive.colony.workers.size {
    if hive.colony.workers[diner].is_fed() { continue }
    source = sip(edit hive, diner) else beg(edit hive, diner) else continue
    meals.push(Meeting { first: diner, second: source, is_meal: true })
  }

  for i in 0..hive.colony.workers.size {
    hive.colony.set_crop(i, max(hive.colony.workers[i].crop - 1, 0))
  }

  meals
}

fn sip(edit hive: Hive, diner: Size) -> Size? {
  body = worker_body(hive.colony.workers[diner])
  found = try hive.syrup.find_where(
    spoonful => spoonful.sips > 0 and are_touching(body, syrup_body(spoonful))
  )
  hive.syrup[found].sips -= 1
  dine(edit hive, diner, hive.syrup[found].at, full_crop)
  hive.colony.workers.size + 1 + found
}

fn beg(edit hive: Hive, diner: Size) -> Size? {
  body = worker_body(hive.colony.workers[diner])
  giver = try hive.colony.workers.find_where(bee => {
    bee.crop > least_to_share and bee.stride.rest == 0 and are_touching(body, worker_body(bee))
  })

  portion = hive.colony.workers[giver].crop / 2
  dine(edit hive, diner, hive.colony.workers[giver].stride.at, portion)
  dine(edit hive, giver, body.at, portion)
  giver
}

fn dine(edit hive: Hive, diner: Size, facing: Point, crop: Int) {
  seat = hive.colony.workers[diner].stride
  hive.colony.set_stride(diner, Stride {
    ..seat,
    heading: seat.at.angle_to(facing),
    rest: meal_time,
  })

  hive.colony.set_crop(diner, crop)
}
