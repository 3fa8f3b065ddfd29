// The best results for each hive, which the browser keeps.
import json { Json }
import storage
import ./rules/breed { Line, Stock }

type Trophies { stars: Map<Text, Int> = Map() }
  // No hive ever loses a star.
  claim every method {
    every name, had in old @stars { (@stars.get(name) else 0) >= had }
  }

Trophies is Json

fn Trophies.enter(edit self, stock: Stock, stars: Int) {
  claim (@stars.get(stock.name) else 0) >= stars

  @stars[stock.name] = max(@stars.get(stock.name) else 0, stars)
}

live saved = storage.slot("queen-in-disguise.stars", Trophies {})

pub fn best_stars(stock: Stock) -> Int { (@saved.value.stars.get(stock.name) else 0).clamp(0, 3) }

// This tab's copy may be out of date, so it has no say in whether the stars are saved.
pub fn award(stock: Stock, stars: Int) {
  if stars > 0 { @saved.change(it => it.enter(stock, stars)) }
}

type Jars { drops: Map<Text, Int> = Map() }
  // No best is ever lowered, or forgotten.
  claim every method {
    every name, had in old @drops { @drops.get(name) is some(best) and best >= had }
  }

Jars is Json

fn pairing(stock: Stock, line: Line) -> Text { "{stock.name}.{line.name}" }

fn Jars.best(self, stock: Stock, line: Line) -> Int? { @drops.get(pairing(stock, line)) }

fn Jars.enter(edit self, stock: Stock, line: Line, jar: Int) {
  claim @best(stock, line) == max((old self).best(stock, line) else jar, jar)

  @drops[pairing(stock, line)] = max(@best(stock, line) else jar, jar)
}

// The jars have a slot of their own, or an older page would drop them as it saved its stars.
live saved_jars = storage.slot("queen-in-disguise.jars", Jars {})

pub fn best_jar(stock: Stock, line: Line) -> Int? { @saved_jars.value.best(stock, line) }

pub fn award_jar(stock: Stock, line: Line, jar: Int) {
  @saved_jars.change(it => it.enter(stock, line, jar))
}
