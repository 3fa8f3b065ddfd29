import test_tabs { TestColor }
import ../luck { Luck }
import ../twin { KnownLuck, Twin, after_half_a_day }

with test_tabs, Luck = KnownLuck()

type Spark = violet | red

fn is_white(color: TestColor) -> Bool { min(color.r, min(color.g, color.b)) > 250 }

// A spark is a white star, whose color shows between its rays. This looks on the side that's away
// from the cage, since that's painted over it.
fn spark_at(both: Twin, place: Point) -> Spark? {
  if not is_white(both.player.color_of(place)) { return none }
  outward = place - both.hive.queen.stride.at
  diagonal = Point { x: outward.x.sign(), y: outward.y.sign() }
  colors = [1.5, 2.5, 3.5].map(units => both.player.color_of(place + diagonal * units))
  glow = try colors.first_where(color => color.g < 130)
  if glow.b > glow.r + 40 { :violet } else if glow.r > glow.b + 100 { :red } else { none }
}

// Two workers touch within 34 units. Just as a tick ends, each is painted at the start of her step.
test "a violet spark shows between workers who touch and differ in her scent, and no others" {
  set_time_limit(2m)
  both = after_half_a_day()
  var sparking = 0, only_near = 0, too_alike = 0
  for i, one in both.hive.colony.workers {
    for other in both.hive.colony.workers[..i] {
      gap = one.stride.at.distance(other.stride.at)
      differ = (one.coat.royal - other.coat.royal).abs() > 140_000
      if gap > (if differ { 70.0 } else { 34.0 }) { continue }

      is_passing = differ and gap <= 34.0
      shown = spark_at(both, one.stride.was.toward(other.stride.was, 0.5))
      expect (shown == Spark.violet) == is_passing
      if is_passing { sparking += 1 } else if differ { only_near += 1 } else { too_alike += 1 }
    }
  }

  expect sparking >= 5 and only_near >= 5 and too_alike >= 5
}

// A worker touches the cage within 61 units of its middle.
test "a red spark shows at each hostile bee who's at the cage, and at no other" {
  set_time_limit(2m)
  both = after_half_a_day()
  cage = both.hive.queen.stride.at
  var biting = 0
  for one in both.hive.colony.workers {
    is_biting = both.hive.posture_of(one) == :hostile and one.stride.at.is_within(61.0, cage)
    jaws = one.stride.was + polar(one.stride.was.angle_to(cage), 9.0)
    expect (spark_at(both, jaws) == Spark.red) == is_biting
    if is_biting { biting += 1 }
  }

  expect biting >= 5
}
