// The best result for each hive, which the browser keeps.
import json { Json }
import storage
import ./rules/breed { Stock }

data Trophies { stars: Map<Text, Int> = Map() }
Trophies is Json

live saved = storage.slot("queen-in-disguise.stars", Trophies {})

pub fn best_stars(stock: Stock) -> Int { (@saved.value.stars.get(stock.name) else 0).clamp(0, 3) }

pub fn award(stock: Stock, stars: Int) {
  if stars > best_stars(stock) { @saved.change(it => it.stars[stock.name] = stars) }
}
