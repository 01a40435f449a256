// What a browser makes of a media query, by the standard's logic of true, false and unknown. None
// of this runs. It's the yardstick that a verdict is proved against.
import ./media { Query, Width }

// `answers` is one way in which the undecided parts could turn out. A browser knows nothing of a
// part that isn't in it. The result is none for unknown, and a query only holds if it's true.
pub spec fn answer_to(query: Query, width: Width, answers: Map<Text, Bool>) -> Bool? {
  match query {
    :always(is_true) => is_true
    :width(:less, pixels) => F64(width) < pixels
    :width(:at_most, pixels) => F64(width) <= pixels
    :width(:equal, pixels) => F64(width) == pixels
    :width(:at_least, pixels) => F64(width) >= pixels
    :width(:more, pixels) => F64(width) > pixels
    :undecided(text) => answers.get(text)
    :malformed => none
    :opposite(inner) => not try answer_to(inner, width, answers)
    :all_of(parts) => {
      if any part in parts { answer_to(part, width, answers) == false } { return false }
      if every part in parts { answer_to(part, width, answers) == true } { true } else { none }
    }
    :any_of(parts) => {
      if any part in parts { answer_to(part, width, answers) == true } { return true }
      if every part in parts { answer_to(part, width, answers) == false } { false } else { none }
    }
  }
}

pub spec fn is_all_read(query: Query) -> Bool {
  match query {
    :undecided(_) => false
    :opposite(inner) => is_all_read(inner)
    :all_of(parts) | :any_of(parts) => every part in parts { is_all_read(part) }
    else => true
  }
}
