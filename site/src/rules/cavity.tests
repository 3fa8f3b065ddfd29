// Five sites in a horseshoe, round a hole at the origin.
fn horseshoe() -> Cavity {
  Cavity(List.filled_by(5, i => point.polar((60.0 * F64(i)).to_radians(), piece_width)))
}

test "the way across a hole goes round it" {
  cavity = horseshoe()
  expect cavity.waypoint(cavity.sites[0], cavity.sites[4]) == cavity.sites[1]
  expect cavity.waypoint(cavity.sites[4], cavity.sites[0]) == cavity.sites[3]

  next_door = cavity.sites[1] + Point { x: 9.0 }
  expect cavity.waypoint(cavity.sites[0], next_door) == next_door
}

test "a place off the comb is brought back to its edge" {
  cavity = horseshoe()
  expect cavity.keep_inside(Point { x: 900.0 }).x.is_near(piece_width + 88.0, 0.001)
  expect cavity.keep_inside(Point { x: 170.0 }) == Point { x: 170.0 }
}
