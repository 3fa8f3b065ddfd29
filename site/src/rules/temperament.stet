// A hive's temperament is the average of its living workers' traits.
import ./worker { Worker }

pub data Temperament { gentleness: Int, curiosity: Int, pace: Int }

pub fn temperament_of(workers: [Worker]) -> Temperament {
  claim is_average(result.gentleness, workers.map(bee => Int(bee.birth.traits().gentleness)))
  claim is_average(result.curiosity, workers.map(bee => Int(bee.birth.traits().curiosity)))
  claim is_average(result.pace, workers.map(bee => Int(bee.birth.traits().pace)))

  traits = workers.map(bee => bee.birth.traits())
  count = max(traits.size, 1)
  Temperament {
    gentleness: traits.sum(one => one.gentleness) / count,
    curiosity: traits.sum(one => one.curiosity) / count,
    pace: traits.sum(one => one.pace) / count,
  }
}

spec fn is_average(level: Int, levels: [Int]) -> Bool {
  levels.is_empty() or level == levels.sum() / levels.size
}

pub fn Temperament.in_words(self) -> Text {
  "{temper(@gentleness)} and {manner(@curiosity, @pace)}"
}

table temper(gentleness: Int) -> Str {
  0..=17  => "Fierce"
  18..=39 => "Fiery"
  40..=69 => "Mild"
  else    => "Sweet"
}

table manner(curiosity: Int, pace: Int) -> Str {
  72..=100 | _       => "inquisitive"
  _        | 0..=36  => "drowsy"
  _        | 37..=69 => "steady"
  _        | _       => "restless"
}
