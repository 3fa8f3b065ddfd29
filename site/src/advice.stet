// What an old beekeeper would say next. It never gives away how many bees accept a caged queen.
import ./rules/calendar { day }
import ./rules/chronicle { Chronicle }
import ./rules/hive { Hive }

pub table Advice | title: Str                   | text: Str {
  begin          | "A stranger in the hive"     | "These bees take their new queen for an intruder. Her scent, in violet, spreads only by touch. Drag her cage in among them."
  pour           | "Bribe them"                 | "Pour syrup so that it touches the cage. It soaks up her scent, the bees pass it from mouth to mouth, and a fed bee learns faster."
  swap           | "Reach the guards"           | "Guards keep to the door. Choose Comb, and drag a violet piece over to them, so that they walk on her scent."
  watch          | "Watch their wings"          | "Spread wings reject her, and folded wings accept her. Work on the doubters, and open the cage when only a few are left."
  shelter        | "She's weakening"            | "Hostile bees bite through the mesh. Keep the cage among bees with folded wings, who will nurse her."
  hurry          | "Time is short"              | "The workers are dying of old age, and she can't lay in the cage. Her eggs will need six days."
  distract       | "They're coming for her"     | "Every doubter has heard her piping. Syrup will lure the hungry ones away while they get used to her."
  lay            | "She's laying"               | "Each egg takes six days to become a bee. Any brood that was already here is still the old queen's."
  harvest        | "Honey for your jar"         | "House bees who accept her carry nectar to the framed larders. Choose Harvest and click a piece, before day 30 is over."
  shorten        | "Shorten their walk"         | "A larder by a door fills faster. Choose Comb and swap one there, and harvest it before it runs out of room."
  lure           | "Lure the eaters away"       | "Bees on a piece eat before your jar is filled, unless they're very gentle. Pour syrup nearby to lure the hungry ones away."
  succeed        | "Her daughters are emerging" | "They have her colors and her temper. She's crowned once three workers in four are hers."
  crowned        | "Long live the queen"        | "Now fill your jar, until day 30 is over. A larder by a door fills faster, and syrup lures the eaters away."
  autumn         | "The harvest is in"          | "The hive is hers. Watch for as long as you like, or choose another."
  lost           | "This hive is lost"          | "Choose a hive to try again."
}

pub fn advice_for(hive: Hive, record: Chronicle) -> Advice {
  if hive.is_lost() { return :lost }
  released_at = hive.colony.released_at else return while_caged(hive, record)
  if not hive.is_summer() { return :autumn }
  if hive.fate == :crowned { return :crowned }
  if hive.is_holding_audience() and hive.accepting_count() < hive.colony.workers.size {
    return :distract
  }

  // Once she has met the hive, each lesson about honey has two days.
  match (hive.colony.now - released_at) / day {
    2 | 3 => :harvest
    4 | 5 => :shorten
    6 | 7 => :lure
    else => if hive.daughter_count() == 0 { :lay } else { :succeed }
  }
}

fn while_caged(hive: Hive, record: Chronicle) -> Advice {
  now = hive.colony.now
  if now >= 9 * day { return :hurry }
  if hive.queen.strength_percent() < 50 { return :shelter }
  if record.moves.is_empty() { return :begin }
  if now >= 5 * day { return :watch }
  if not record.moves.any(move => move is :offer_syrup(_)) { return :pour }
  if not record.moves.any(move => move is :swap_comb(_, _)) { return :swap }
  :watch
}
