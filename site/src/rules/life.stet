// One tick in the life of the hive.
import ./colony { Colony, everyone_lives_on, is_fresh_from, is_just_laid }
import ./contact { Meeting, came_by_contact }
import ./court
import ./feeding
import ./fetching
import ./hive {
  Fate, Hive, is_brood_clear_of_honey, no_drop_is_astray, smells_the_same, without_finished_syrup,
}
import ./mingling { bodies_of, cell_body, queen_body, syrup_body, worker_body }
import ./scent { Scent }
import ./walking

pub const fewest_workers = 16

pub fn tick(edit hive: Hive) {
  // Scent moves only by contact. `met` is the hive at the moment that it passes, when everything
  // stands where this tick leaves it, and still smells as the last tick left it.
  spec met = stirred(old hive)
  claim if (old hive).is_lost() {
    identical(hive, old hive)
  } else {
    smells_the_same(met, without_finished_syrup(old hive))
      and workers_follow(hive, met)
      and queen_follows(hive, met)
      and syrup_follows(hive, met)
      and comb_follows(hive, met)
  }

  // Only a worker who touches the queen can change her strength, and her verdict decides which way.
  claim if hive.queen.strength < old hive.queen.strength { was_judged(hive, met, false) }
  claim if hive.queen.strength > old hive.queen.strength { was_judged(hive, met, true) }

  // Nobody's mother ever changes. Each worker has the birth of a worker or an egg from before.
  claim every bee in hive.colony.workers {
    (any elder in (old hive).colony.workers { elder.birth == bee.birth })
      or (any young in (old hive).colony.brood { young.birth == bee.birth })
  }

  // Nobody vanishes before her time, and the only new brood is an egg that the free queen has just
  // laid.
  claim (old hive).is_lost() or everyone_lives_on(hive.colony, (old hive).colony)
  claim every young in hive.colony.brood {
    (old hive).colony.brood.has(young) or is_just_laid(young.birth, hive.colony)
  }

  // Every drop is accounted for, and only a harvest fills the jar or feeds the bees.
  claim no_drop_is_astray(hive, old hive)
    and hive.jar == old hive.jar
    and hive.eaten == old hive.eaten
  claim if is_brood_clear_of_honey(old hive) { is_brood_clear_of_honey(hive) }

  // The note of the latest harvest stays as it was written.
  claim hive.haul == old hive.haul

  // Only the keeper opens the cage.
  claim hive.colony.released_at == old hive.colony.released_at

  // A hive is lost or won just as README.md says. A crown is kept for as long as the hive lives.
  claim if not (old hive).is_lost() {
    (hive.fate == :slain) == (hive.queen.strength == 0)
      and hive.is_lost() == (hive.queen.strength == 0 or hive.colony.workers.size < 16)
  }

  claim if not hive.is_lost() {
    (hive.fate == :crowned) == (old hive.fate == :crowned or are_three_in_four_hers(hive.colony))
  }

  if hive.is_lost() { return }
  bustle(edit hive)
  hive.colony.turn_over(hive.comb, hive.doors)

  // The last drops to move are those of the dead. Saying so here keeps the proof short.
  prove no_drop_is_astray(hive, old hive)
  court.lay(edit hive)
  hive.fate = fate_of(hive)
}

fn bustle(edit hive: Hive) {
  spec met = stirred(old hive)
  claim queen_follows(hive, met)
  claim syrup_follows(hive, met)
  claim comb_follows(hive, met)
  claim if hive.queen.strength < old hive.queen.strength { was_judged(hive, met, false) }
  claim if hive.queen.strength > old hive.queen.strength { was_judged(hive, met, true) }
  claim hive.colony.brood == old hive.colony.brood
  claim hive.colony.workers.size == old hive.colony.workers.size
  claim every i, bee in hive.colony.workers { bee.birth == (old hive).colony.workers[i].birth }

  meals = stir(edit hive)
  mingling.mingle(edit hive, meals)
  hive.queen.renew_scent(hive.colony.line)
  court.attend(edit hive)
}

// All that happens in a tick before scent passes. It gives the tick's meals.
fn stir(edit hive: Hive) -> List<Meeting> {
  hive.colony.grow_older()
  hive.save_ticks(1)
  walking.move_workers(edit hive)
  walking.move_queen(edit hive)
  fetching.fetch(edit hive)
  feeding.feed(edit hive)
}

// Only the claims call this, since they can't call a function that edits.
fn stirred(take hive: Hive) -> Hive {
  _ = stir(edit hive)
  hive
}

// The queen is crowned once three workers in four are her daughters.
fn fate_of(hive: Hive) -> Fate {
  if hive.queen.strength == 0 { return :slain }
  if hive.colony.workers.size < fewest_workers { return :dwindled }
  if 4 * hive.daughter_count() >= 3 * hive.colony.workers.size { :crowned } else { hive.fate }
}

// Each worker has taken her coat from what she touched, and has learned from that coat alone. Or
// else she has just emerged, and knows only her cell.
spec fn workers_follow(now: Hive, met: Hive) -> Bool {
  every bee in now.colony.workers {
    (any elder in met.colony.workers {
      came_by_contact(bodies_of(met), worker_body(elder), bee.coat)
        and identical(bee, elder.wearing(bee.coat))
    }) or (any young in met.colony.brood { is_fresh_from(bee, young, now.comb) })
  }
}

// The queen has taken her coat from what she touched, and then from her own glands.
spec fn queen_follows(now: Hive, met: Hive) -> Bool {
  identical(now.queen.stride.at, met.queen.stride.at) and any rubbed: Scent {
    came_by_contact(bodies_of(met), queen_body(met), rubbed)
      and now.queen.coat == rubbed.toward(scent.of_queen, met.colony.line.potency)
  }
}

spec fn syrup_follows(now: Hive, met: Hive) -> Bool {
  now.syrup.size == met.syrup.size and every i, spoonful in now.syrup {
    identical(spoonful.at, met.syrup[i].at)
      and came_by_contact(bodies_of(met), syrup_body(met.syrup[i]), spoonful.scent)
  }
}

spec fn comb_follows(now: Hive, met: Hive) -> Bool {
  identical(now.comb.pieces, met.comb.pieces)
    and now.comb.scents.size == met.comb.scents.size
    and every cell, held in now.comb.scents {
      came_by_contact(bodies_of(met), cell_body(met.comb, cell), held)
    }
}

// A worker who touched the queen gave this verdict, by all that she has learned up to this tick.
spec fn was_judged(now: Hive, met: Hive, is_accepted: Bool) -> Bool {
  any bee in met.colony.workers {
    court.is_attending(met, bee) and any coat: Scent {
      came_by_contact(bodies_of(met), worker_body(bee), coat)
        and bee.wearing(coat).accepts(now.queen.coat) == is_accepted
    }
  }
}

spec fn are_three_in_four_hers(bees: Colony) -> Bool {
  4 * bees.workers.count(bee => bee.birth.mother is :new_queen(_)) >= 3 * bees.workers.size
}
