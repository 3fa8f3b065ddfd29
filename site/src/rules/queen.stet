import ./breed { Line }
import ./scent { Scent }
import ./stride { Stride }

// Whatever touches the queen rubs off on her coat, and that's her disguise.
pub data Queen { stride: Stride, coat: Scent = scent.of_queen }

// Her glands are the only source of the royal note.
pub fn Queen.renew_scent(edit self, line: Line) {
  @coat = @coat.toward(scent.of_queen, line.potency)
}
