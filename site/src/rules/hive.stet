import random { Rng }
import ./cavity { Cavity }
import ./colony { Colony }
import ./comb { Comb }
import ./point { Point }
import ./queen { Queen }
import ./syrup { Syrup }
import ./worker { Posture, Worker }

pub data Hive {
  cavity: Cavity,
  doors: List<Point>,
  comb: Comb,
  colony: Colony,
  queen: Queen,
  syrup: List<Syrup> = [],
  rng: Rng,
}

pub fn Hive.posture_of(self, bee: Worker) -> Posture { bee.posture(@queen.coat) }

pub fn Hive.accepting_count(self) -> Size { @colony.workers.count(bee => bee.accepts(@queen.coat)) }
