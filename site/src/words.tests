import ./rules/apiary
import ./rules/calendar { day }
import ./rules/court
import ./rules/hive { Hive }
import ./rules/life

fn names_in(hive: Hive) -> Set<Text> {
  Set.of(hive.colony.workers.map(bee => worker_name(bee.birth.name)))
}

test "a new hive's 72 workers have 72 names" {
  expect names_in(apiary.open_hive(each(Stock.all), :golden, 1)).size == 72
}

test "until day 60 of a crowned hive, the workers' names all differ, and none changes" {
  set_time_limit(2m)
  var opened = apiary.open_hive(:cottage, :golden, 1)
  var first_names = Map<Int, Text>()
  while opened.colony.now < 60 * day and not opened.is_lost() {
    if opened.colony.now == 10 * day { opened.colony.release_queen() }
    life.tick(edit opened)
    if opened.colony.now % (day / 10) != 0 { continue }
    expect names_in(opened).size == opened.colony.workers.size
    for bee in opened.colony.workers {
      name = worker_name(bee.birth.name)
      expect first_names.get_or_insert(bee.birth.id, name) == name
    }
  }

  expect opened.fate == :crowned and first_names.size > 250
}

test "there's a short, plain name for every bee that a hive can hold" {
  expect worker_names.size > court.most_bees
  expect worker_names.all(
    name => name.size <= 8 and name.bytes.all(c => c is 'A'..='Z' | 'a'..='z')
  )
}

expect forecast(Shares { kept: 97, eaten: 6 }) == "You'd get 97 drops, and 6 would be eaten."
expect forecast(Shares { kept: 0, eaten: 3 }) == "You'd get 0 drops, and 3 would be eaten."
