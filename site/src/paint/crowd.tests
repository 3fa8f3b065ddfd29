import test_tabs
import ../luck { Luck }
import ../twin { KnownLuck, Twin, after_half_a_day }

// Bare wax, honey and an old worker all have less blue than green, and a halo has much more.
fn is_violet_round(both: Twin, place: Point) -> Bool {
  ring = List.filled_by(8, i => place + point.polar((45.0 * F64(i)).to_radians(), 12.0))
  ring.map(spot => both.player.color_of(spot)).any(color => color.b > color.g + 10)
}

// Whether a stain on the comb, or a sister's halo, could be taken for this bee's halo.
fn is_in_violet_company(hive: Hive, one: Worker) -> Bool {
  is_on_a_stain =
    hive.comb.cells_near(one.stride.was, 28.0).any(cell => hive.comb.scents[cell].royal > 200_000)
  is_on_a_stain or hive.colony.workers.any(other => {
    other.birth != one.birth
      and other.coat.royal > 0
      and other.stride.was.is_within(45.0, one.stride.was)
  })
}

test "a bee who wears much more of the scent than she has learned has a halo, and a stranger has none"
    with test_tabs, Luck = KnownLuck() {
  set_time_limit(2m)
  both = after_half_a_day()
  var carriers = 0, strangers = 0
  for one in both.hive.colony.workers {
    if is_in_violet_company(both.hive, one) { continue }
    if one.coat.royal > one.home.royal + 400_000 {
      expect is_violet_round(both, one.stride.was)
      carriers += 1
    } else if one.coat.royal == 0 {
      expect not is_violet_round(both, one.stride.was)
      strangers += 1
    }
  }

  expect carriers >= 1 and strangers >= 20
}
