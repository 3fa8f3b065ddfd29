// What the page calls things.
import ./rules/breed { Line }

pub table queen_name(line: Line) -> Str {
  :golden => "Aurelia"
  :silver => "Selene"
  :copper => "Ember"
}
