// One game. The page keeps one of these, and can change its hive only by the methods here.
import ./apiary
import ./breed { Line, Stock }
import ./calendar { day_of, summer_end }
import ./chronicle { Chronicle, census_of }
import ./hive { Hive, drops_accounted_for, is_brood_clear_of_honey, smells_the_same, stored_drops }
import ./honors { Honor }
import ./keeper { Move }
import ./life
import ./scent
import ./undo
import ./walking

pub type Introduction {
  pub readonly hive: Hive,
  pub readonly record: Chronicle,
  pub readonly honors: List<Honor> = [],
  first_honey: Int,
}
  claim @first_honey + @hive.colony.fetched == drops_accounted_for(@hive)
  claim every method { @first_honey == (old self).first_honey }
  claim is_brood_clear_of_honey(@hive)
  // No undo can leave the jar with less than nothing.
  claim @hive.jar >= (@hive.haul?.kept else 0)
  // Only the keeper changes the jar, or what there is to undo.
  claim every method except [make, undo_harvest] {
    @hive.jar == (old self).hive.jar and @hive.haul == (old self).hive.haul
  }
  // Nothing but a tick moves scent, teaches a worker or changes who lives in the hive.
  claim every method except [tick] { no_scent_has_passed(@hive, (old self).hive) }
  // Stars come with the crown, and not before.
  claim if @hive.fate == :undecided { @honors.is_empty() }
  claim if @hive.fate == :crowned { @honors.has(:crowned) }
  // A star that's been earned is never taken back, whatever becomes of the hive.
  claim every method {
    every honor in (old self).honors { @honors.has(honor) }
  }

spec fn no_scent_has_passed(now: Hive, earlier: Hive) -> Bool {
  smells_the_same(Hive { ..now, syrup: earlier.syrup }, earlier)
    and every i, spoonful in now.syrup {
      spoonful.scent == (earlier.syrup.get(i)?.scent else scent.of_syrup)
    }
}

pub fn Introduction.new(stock: Stock, line: Line, seed: Int) -> Introduction {
  claim result.first_honey == stored_drops(result.hive.comb)

  opened = apiary.open_hive(stock, line, seed)
  first_honey = opened.comb.fillings.sum(filling => filling.drops())
  Introduction { record: Chronicle(opened), first_honey, hive: opened }
}

// From the first tick or the first move, until the hive is lost or its summer ends.
pub fn Introduction.is_under_way(self) -> Bool {
  (@hive.fate == :undecided or @hive.is_summer())
    and (@hive.colony.now > 0 or not @record.moves.is_empty())
}

// The jar that counts, in the one tick that ends a living hive's summer.
pub fn Introduction.final_jar(self) -> Int? {
  spec is_dawn_of_31 = day_of(@hive.colony.now) == 31 and day_of(@hive.colony.now - 1) == 30
  claim result == if is_dawn_of_31 and not @hive.is_lost() { some(@hive.jar) } else { none }

  if @hive.colony.now == summer_end and not @hive.is_lost() { @hive.jar } else { none }
}

// The bees walk about, but no time passes.
pub fn Introduction.mill_about(edit self) { walking.move_workers(edit @hive) }

pub fn Introduction.make(edit self, move: Move) {
  // What an undo would take is what this very move has put in the jar.
  claim if succeeds { @hive.jar - old @hive.jar == (@hive.haul?.kept else 0) }
  claim if fails { identical(self, old self) }

  keeper.make(edit @hive, move)
  @record.moves.push(move)
}

// The harvest stays in the record, so the game is still under way.
pub fn Introduction.undo_harvest(edit self) {
  claim if fails {
    identical(self, old self)
  } else {
    (old @hive).haul is some(haul) and @hive.jar == old @hive.jar - haul.kept and @hive.haul is none
  }

  undo.undo_harvest(edit @hive)
}

pub fn Introduction.release_queen(edit self) {
  @hive.colony.release_queen()
  @record.at_release = census_of(@hive)
}

pub fn Introduction.tick(edit self) {
  // So all that's claimed of `life.tick` holds of the page's hive.
  claim identical(@hive, a_tick_later(old @hive))

  // The stars are settled in the tick that crowns her.
  claim @honors == old @honors or (old @hive.fate == :undecided and @hive.fate == :crowned)

  was_undecided = @hive.fate == :undecided
  life.tick(edit @hive)
  @record.observe(@hive)
  if was_undecided { @honors = honors.earned(@hive, @record) }
}

// Only the claim calls this, since it can't call a function that edits.
fn a_tick_later(take hive: Hive) -> Hive {
  life.tick(edit hive)
  hive
}
