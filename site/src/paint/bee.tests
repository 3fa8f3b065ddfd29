import codec
import test_tabs { TestColor }
import ../colors { color_distance }
import ./brood { cap_color }

fn from_hex(color: Str) -> TestColor {
  [r, g, b, ..] = codec.from_hex(color[1..]) else panic("a color isn't in hex")
  TestColor { r, g, b }
}

fn contrast(one: Str, other: Str) -> Int { color_distance(from_hex(one), from_hex(other)) }

test "each queen's daughters can be told from the old workers, and from another queen's" {
  mothers = [Mother.old_queen(:cottage)] + Line.all.map(line => Mother.new_queen(line))
  for i, one in mothers {
    for other in mothers[..i] {
      expect contrast(livery_of(one).fur, livery_of(other).fur) > 100
      expect contrast(livery_of(one).band, livery_of(other).band) > 100
    }
  }
}

test "a cap is solid, unlike wax, violet or honey, and shows up every mother's stripes" {
  expect cap_color.size == "#rrggbb".size
  for other in ["#f6e2a8", "#dca85c", "#ad84ff", "#f59b0a"] {
    expect contrast(cap_color, other) > 300
  }

  for mother in [Mother.old_queen(:cottage)] + Line.all.map(line => Mother.new_queen(line)) {
    expect contrast(cap_color, livery_of(mother).band) > 150
  }
}

test "wary wings are solid, and unlike wax, violet, other wings or any bee's fur" {
  wary = pose_of(:wary).wing
  expect wary.ends_with("ff")
  wings = [Posture.hostile, Posture.calm, Posture.devoted].map(posture => pose_of(posture).wing)
  furs = Line.all.map(line => livery_of(:new_queen(line)).fur)
  for other in wings + furs + ["#f6e2a8", "#dca85c", "#ad84ff", brush.royal_color] {
    expect contrast(wary, other) > 200
  }
}
