// Where a hive's seed comes from. It's a port so that a test can choose one, and know every bee.
pub port Luck {
  seed() -> Int
}

pub data RandomLuck {}

pub RandomLuck is Luck {
  fn seed(self) -> Int { Random.below(1_000_000) }
}
