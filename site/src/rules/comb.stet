// The comb is made of six-sided pieces, each of 37 cells. Every cell holds a scent of its own.
import random { Rng }
import ./point { Point, polar }
import ./scent { Scent }

pub const cell_width = 26.0
pub const cells_per_piece = 37

// From the middle of a piece to the middle of the next.
pub const piece_width: F64 = cell_width * F64(cells_per_piece).sqrt()

// Pieces interlock at a slant, so the cells are turned back by this angle to keep the rows level.
pub const tilt: F64 = -(1.5 * 3.0.sqrt()).atan2(5.5)

// Where each cell of a piece lies, from the piece's middle.
pub const cell_offsets: List<Point> = offsets_within(3)

pub const drops_per_cell = 5

pub type Purpose = nursery | larder | bare
pub type Drops = Int where 1 <= it <= drops_per_cell
pub type Filling = empty | honey(Drops) | pollen

pub fn Filling.drops(self) -> Int {
  if self is :honey(drops) { drops } else { 0 }
}

pub data Piece { purpose: Purpose, at: Point }

// Cells are numbered piece by piece, and keep their numbers wherever their piece is moved.
pub data Comb { pieces: List<Piece>, fillings: List<Filling>, scents: List<Scent> }

fn offsets_within(rings: Int) -> List<Point> {
  along = polar(tilt, cell_width)
  aslant = polar(tilt + 60.0.to_radians(), cell_width)
  var offsets = List<Point>()
  for row in -rings..=rings {
    for column in -rings..=rings {
      if (row + column).abs() <= rings { offsets.push(along * F64(column) + aslant * F64(row)) }
    }
  }

  offsets
}

pub fn Comb.new(take pieces: List<Piece>, edit rng: Rng) -> Comb {
  var fillings = List<Filling>()
  for piece in pieces {
    for offset in cell_offsets {
      fillings.push(first_filling(piece.purpose, offset, edit rng))
    }
  }

  Comb { pieces, scents: List.filled(fillings.size, scent.of_hive), fillings }
}

// Bees store honey from the top down, and pollen round the edge of their brood.
fn first_filling(purpose: Purpose, offset: Point, edit rng: Rng) -> Filling {
  match purpose {
    :larder if offset.y < 20.0 + 70.0 * rng.float() => :honey(drops_per_cell)
    :nursery if offset.length() > 2.5 * cell_width and rng.chance(0.3) => :pollen
    :bare if rng.chance(0.05) => :honey(drops_per_cell)
    else => :empty
  }
}

pub fn Comb.place_of(self, cell: Int) -> Point {
  @pieces[cell / cells_per_piece].at + cell_offsets[cell % cells_per_piece]
}

// The cells whose middles are within `reach` of a place.
pub fn Comb.cells_near(self, place: Point, reach: F64) -> List<Size> {
  var found = List<Size>()
  for number, piece in @pieces {
    if not piece.at.is_within(3.0 * cell_width + reach + 1.0, place) { continue }
    inside = place - piece.at
    for i, offset in cell_offsets {
      if offset.is_within(reach, inside) { found.push(number * cells_per_piece + i) }
    }
  }

  found
}

pub fn Comb.piece_at(self, place: Point) -> Size? {
  nearby = @cells_near(place, 0.6 * cell_width)
  (try nearby.min_by(cell => @place_of(cell).distance(place))) / cells_per_piece
}

pub fn Comb.honey_in(self, piece: Size) -> Int {
  @fillings[piece * cells_per_piece..(piece + 1) * cells_per_piece].sum(filling => filling.drops())
}

// The drops in each cell of a piece.
pub fn Comb.levels_in(self, piece: Size) -> List<Int> {
  @fillings[piece * cells_per_piece..(piece + 1) * cells_per_piece].map(filling => filling.drops())
}

pub fn Comb.drain(edit self, piece: Size) {
  require (piece + 1) * cells_per_piece <= @fillings.size
  claim @fillings.size == old @fillings.size
  claim @fillings.sum(filling => filling.drops())
    == (old @fillings).sum(filling => filling.drops()) - (old self).honey_in(piece)
  claim every cell, held in old @fillings {
    is_drained = cell / cells_per_piece == piece and held is :honey(_)
    @fillings[cell] == if is_drained { :empty } else { held }
  }

  first = piece * cells_per_piece
  for cell in first..first + cells_per_piece {
    invariant @fillings.sum(filling => filling.drops())
      == (old @fillings).sum(filling => filling.drops())
        - (old @fillings)[first..cell].sum(filling => filling.drops())

    if @fillings[cell] is :honey(_) { @fillings[cell] = :empty }
  }
}

pub fn Comb.swap(edit self, first: Size, second: Size) {
  // The two pieces trade places, and take their cells and their scents along.
  claim identical(@pieces[first].at, old @pieces[second].at)
  claim identical(@pieces[second].at, old @pieces[first].at)
  claim @scents == old @scents and @fillings == old @fillings

  place = @pieces[first].at
  @pieces[first].at = @pieces[second].at
  @pieces[second].at = place
}
