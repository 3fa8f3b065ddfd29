import random

const beside = Point { x: piece_width }

fn three_pieces() -> Comb {
  var rng = random.new(1)
  below = polar(60.0.to_radians(), piece_width)
  Comb(
    [
      Piece { purpose: :larder, at: Point {} },
      Piece { purpose: :nursery, at: beside },
      Piece { purpose: :bare, at: below },
    ],
    edit rng,
  )
}

expect cell_offsets.size == cells_per_piece

test "pieces interlock, with no overlap and no gap" {
  comb = three_pieces()
  for cell in 0..comb.scents.size {
    expect comb.cells_near(comb.place_of(cell), cell_width - 0.01) == [cell]
  }

  corner = polar(30.0.to_radians(), piece_width / 3.0.sqrt())
  for cell in comb.cells_near(corner, 2.0 * cell_width) {
    expect comb.cells_near(comb.place_of(cell), cell_width + 0.01).size == 7
  }
}

test "a piece takes its scent with it when it's swapped" {
  var comb = three_pieces()
  middle = comb.cells_near(Point {}, 1.0)[0]
  comb.scents[middle] = scent.of_queen
  comb.swap(0, 1)
  expect comb.cells_near(beside, 1.0).map(cell => comb.scents[cell]) == [scent.of_queen]
  expect comb.piece_at(beside) == 0 and comb.piece_at(Point {}) == 1
  expect comb.piece_at(Point { x: -200.0 }) is none
}

test "a new comb's honey cells are full" {
  amounts = three_pieces().fillings.map(filling => filling.drops())
  expect amounts.has(5) and amounts.all(drops => drops is 0 | 5)
}
