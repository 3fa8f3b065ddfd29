// The hives that need a queen, and how each one starts out.
import random { Rng }
import ./breed { Line, Quirk, Stock, brood_time }
import ./calendar { day }
import ./cavity { Cavity }
import ./colony { Colony }
import ./comb { Comb, Piece, Purpose, cells_per_piece, piece_width }
import ./hive { Hive, drops_accounted_for, is_brood_clear_of_honey, stored_drops }
import ./point { Point }
import ./queen { Queen }
import ./stride { Stride }
import ./walking

pub const first_workers = 72
const oldest_worker = 10 * day

// L is a larder, N is a nursery and B is bare comb. Q is the larder where the cage starts, and D is
// bare comb beside a door.
fn plan_of(stock: Stock) -> [Str; 4] {
  match stock {
    :cottage => [
      "  Q L L  ",
      " L N N L ",
      "B N N N B",
      " B B B D ",
    ]
    :orchard => [
      "L L Q L L",
      " B N N B ",
      "L N B N L",
      " D     D ",
    ]
    :forest => [
      " Q L L L  ",
      "N N     B ",
      " N     N N",
      "  D B B D ",
    ]
    :soot => [
      " Q L   L D",
      "N N B   N ",
      " N   B N N",
      "D B   L L ",
    ]
  }
}

table purpose_of(mark: u8) -> Purpose {
  'N'        => :nursery
  'L' or 'Q' => :larder
  else       => :bare
}

data Mark { letter: u8, at: Point }

// The plan's letters, with its middle at the origin.
fn marks_of(stock: Stock) -> List<Mark> {
  row_height = piece_width * 3.0.sqrt() / 2.0
  var marks = List<Mark>()
  for row, letters in plan_of(stock) {
    for column, letter in letters.bytes {
      x = (F64(column) - F64(letters.size - 1) / 2.0) * piece_width / 2.0
      if letter != ' ' {
        marks.push(Mark { letter, at: Point { x, y: (F64(row) - 1.5) * row_height } })
      }
    }
  }

  marks
}

pub fn pieces_of(stock: Stock) -> List<Piece> {
  marks_of(stock).map(mark => Piece { purpose: purpose_of(mark.letter), at: mark.at })
}

pub fn open_hive(stock: Stock, line: Line, seed: Int) -> Hive {
  claim drops_accounted_for(result) == stored_drops(result.comb) and result.colony.fetched == 0
  claim is_brood_clear_of_honey(result)

  var rng = random.new(seed)
  marks = marks_of(stock)
  cage = marks.first_where(mark => mark.letter == 'Q') else panic("the plan has no cage")
  doors = marks.filter(mark => mark.letter == 'D').map(mark => doorstep(mark.at))
  wax = Comb(pieces_of(stock), edit rng)
  var bees = Colony(stock, line)
  populate(edit bees, wax, edit rng)
  bees.turn_over(wax, doors)
  var opened = Hive {
    cavity: Cavity(marks.map(mark => mark.at)),
    doors,
    comb: wax,
    colony: bees,
    queen: Queen { stride: Stride(cage.at) },
    rng,
  }

  // Everyone walks to her post before the keeper looks in.
  for _ in 0..2 * day { walking.move_workers(edit opened) }
  opened
}

// A door is in the roof above the top row, or in the floor below the bottom one.
fn doorstep(site: Point) -> Point { site + Point { y: 35.0 * site.y.sign() } }

// The workers begin as eggs that are overdue to emerge, and the brood as eggs that aren't.
fn populate(edit bees: Colony, wax: Comb, edit rng: Rng) {
  // Only an egg that's overdue can be put in honey, and it emerges before the game begins.
  claim every young in bees.brood {
    (old bees).brood.has(young)
      or young.birth.emerges_at() <= bees.now
      or wax.fillings.get(young.cell) == some(:empty)
  }

  for _ in 0..first_workers {
    cell = rng.below(wax.fillings.size)
    age = brood_time + rng.below(oldest_worker)
    bees.inherit_egg(cell, age, breed.any_quirk(edit rng))
  }

  for cell, filling in wax.fillings {
    is_nursery = wax.pieces[cell / cells_per_piece].purpose == :nursery
    if is_nursery and filling == :empty and rng.chance(0.08) {
      age = rng.below(brood_time)
      bees.inherit_egg(cell, age, breed.any_quirk(edit rng))
    }
  }
}
