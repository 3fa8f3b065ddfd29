// How the honey in a piece of comb is shared between the bees and the keeper.
import ./breed { Level }
import ./hive { Haul, Hive }

// The drops that go into the jar, and those that the bees eat first.
pub data Shares { kept: Int, eaten: Int }

pub table appetite(gentleness: Level) -> Int {
  70..=100 => 0
  40..=69  => 1
  else     => 2
}

fn share_out(honey: Int, gentlenesses: [Level]) -> Shares {
  eaten = min(honey, gentlenesses.sum(appetite))
  Shares { kept: honey - eaten, eaten }
}

// What a harvest of this piece would give now. The page shows this.
pub fn shares_of(hive: Hive, piece: Size) -> Shares {
  // No drop is made or spilled, and a harvest never takes from the jar.
  claim result.kept + result.eaten == hive.comb.honey_in(piece)
  claim result.kept >= 0 and result.eaten >= 0

  // Each worker on the piece eats by her own gentleness, while the honey lasts.
  claim result.eaten
    == min(hive.comb.honey_in(piece), eaters(hive, piece, 70) + eaters(hive, piece, 40))

  diners = hive.colony.workers.filter(bee => hive.comb.piece_at(bee.stride.at) == piece)
  share_out(hive.comb.honey_in(piece), diners.map(bee => bee.birth.traits().gentleness))
}

// How many workers have their middles on the piece, and are less gentle than this.
spec fn eaters(hive: Hive, piece: Size, gentleness: Int) -> Int {
  hive.colony.workers.count(bee => {
    hive.comb.piece_at(bee.stride.at) == piece and bee.birth.traits().gentleness < gentleness
  })
}

// Takes the piece's honey, and gives the note that an undo would need.
pub fn gather(edit hive: Hive, piece: Size) -> Haul {
  shares = shares_of(hive, piece)
  levels = hive.comb.levels_in(piece)
  hive.comb.drain(piece)
  hive.jar += shares.kept
  hive.eaten += shares.eaten
  Haul { piece, made_at: hive.colony.now, kept: shares.kept, levels }
}
