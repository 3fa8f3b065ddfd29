// The best result for each hive, which the browser keeps.
import json { Json }
import storage
import ./rules/breed { Stock }

type Trophies { stars: Map<Text, Int> = Map() }
  // No hive ever loses a star.
  claim every method {
    every name, had in old @stars { (@stars.get(name) else 0) >= had }
  }

Trophies is Json

fn Trophies.enter(edit self, stock: Stock, stars: Int) {
  claim (@stars.get(stock.name) else 0) >= stars

  @stars[stock.name] = max(@stars.get(stock.name) else 0, stars)
}

live saved = storage.slot("queen-in-disguise.stars", Trophies {})

pub fn best_stars(stock: Stock) -> Int { (@saved.value.stars.get(stock.name) else 0).clamp(0, 3) }

// This tab's copy may be out of date, so it has no say in whether the stars are saved.
pub fn award(stock: Stock, stars: Int) {
  if stars > 0 { @saved.change(it => it.enter(stock, stars)) }
}
