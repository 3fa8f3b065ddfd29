// The best result for each hive, which the browser keeps.
import storage
import ./rules/breed { Stock }

live saved = storage.slot("queen-in-disguise.stars", Map<Text, Int>())

pub fn best_stars(stock: Stock) -> Int { (@saved.value.get(stock.name) else 0).clamp(0, 3) }

pub fn award(stock: Stock, stars: Int) {
  if stars > best_stars(stock) { @saved.change(it => it[stock.name] = stars) }
}
