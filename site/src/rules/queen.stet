import ./breed { Line }
import ./scent { Scent }
import ./stride { Stride }

pub const full_strength = 100_000

pub type Strength = Int where 0 <= it <= full_strength

// Whatever touches the queen rubs off on her coat, and that's her disguise.
pub data Queen {
  stride: Stride,
  coat: Scent = scent.of_queen,
  strength: Strength = full_strength,
  next_egg_at: Int = 0,
}

// This rounds up, so that a living queen never shows 0.
pub fn Queen.strength_percent(self) -> Int {
  claim 0 <= result <= 100 and (result == 0) == (@strength == 0)

  (100 * @strength).ceil_div(full_strength)
}

// Her glands are the only source of the royal note.
pub fn Queen.renew_scent(edit self, line: Line) {
  @coat = @coat.toward(scent.of_queen, line.potency)
}
