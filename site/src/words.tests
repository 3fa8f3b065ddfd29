import ./rules/apiary
import ./rules/breed { Birth }
import ./rules/calendar { day }
import ./rules/court
import ./rules/harvest
import ./rules/hive { Hive }
import ./rules/life
import ./rules/worker { Worker }

fn names_in(hive: Hive) -> Set<Text> {
  Set.of(hive.colony.workers.map(bee => worker_name(bee.birth.name)))
}

test "a new hive's 72 workers have 72 names" {
  expect names_in(apiary.open_hive(each(Stock.all), :golden, 1)).size == 72
}

test "until day 60 of a crowned hive, the workers' names all differ, and none changes" {
  set_time_limit(2m)
  var opened = apiary.open_hive(:cottage, :golden, 1)
  var first_names = Map<Int, Text>()
  while opened.colony.now < 60 * day and not opened.is_lost() {
    if opened.colony.now == 10 * day { opened.colony.release_queen() }
    life.tick(edit opened)
    if opened.colony.now % (day / 10) != 0 { continue }
    expect names_in(opened).size == opened.colony.workers.size
    for bee in opened.colony.workers {
      name = worker_name(bee.birth.name)
      expect first_names.get_or_insert(bee.birth.id, name) == name
    }
  }

  expect opened.fate == :crowned and first_names.size > 250
}

test "there's a short, plain name for every bee that a hive can hold" {
  expect worker_names.size > court.most_bees
  expect worker_names.all(
    name => name.size <= 8 and name.bytes.all(c => c is 'A'..='Z' | 'a'..='z')
  )
}

expect forecast(Shares { kept: 97, eaten: 6 }) == "You'd get 97 drops, and 6 would be eaten."
expect forecast(Shares { kept: 0, eaten: 3 }) == "You'd get 0 drops, and 3 would be eaten."

test "a queen's story says how every one of her daughters works and eats" {
  line = each(Line.all)
  birth = Birth { id: 0, mother: :new_queen(line), laid_at: 0, quirk: each(-8..=8) }
  daughter = Worker { ..apiary.open_hive(:cottage, line, 1).colony.workers[0], birth }
  meal = ["nothing", "one each", "two each"][harvest.appetite(birth.traits().gentleness)]
  expect queen_story(line)
    .ends_with("up to {daughter.most_drops_a_day()} drops a day, and eat {meal} at a harvest.")
}
