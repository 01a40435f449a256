// Says whether a media query holds on a screen of a given width.
import ./media_meaning { answer_to, is_all_read }
import ./verdict { Verdict, both, decided, either }

// In CSS pixels.
pub type Width = Int where 1 <= it <= 100_000

pub fn read_width(text: Str) -> Width? { Width.of(try text.trim().parse_digits(10)) }

pub type Relation = less | at_most | equal | at_least | more

// An `undecided` part is one that this page doesn't read. A `malformed` one is known to mean
// nothing to a browser, so that neither it nor its opposite holds.
pub type Query =
  | always(Bool)
  | width(Relation, pixels: F64)
  | undecided(Text)
  | malformed
  | opposite(Query)
  | all_of(List<Query>)
  | any_of(List<Query>)

// With `is_negated`, says whether the query's opposite holds.
pub fn verdict_at(query: Query, width: Width, is_negated: Bool = false) -> Verdict {
  // A yes or a no is what a browser would say, however the undecided parts turn out.
  claim every answers: Map<Text, Bool> {
    holds = answer_to(query, width, answers) == some(not is_negated)
    result == :undecided or holds == (result == :yes)
  }

  claim if is_all_read(query) { result != :undecided }

  match query {
    :always(is_true) => decided(is_true != is_negated)
    :width(relation, pixels) => decided(is_related(F64(width), relation, pixels) != is_negated)
    :undecided(_) => :undecided
    :malformed => :no
    :opposite(inner) => verdict_at(inner, width, is_negated: not is_negated)
    :all_of(parts) => combined(parts, width, is_negated, needs_all: not is_negated)
    :any_of(parts) => combined(parts, width, is_negated, needs_all: is_negated)
  }
}

fn combined(parts: [Query], width: Width, is_negated: Bool, needs_all: Bool) -> Verdict {
  claim every answers: Map<Text, Bool> {
    holds = if needs_all {
      every part in parts { answer_to(part, width, answers) == some(not is_negated) }
    } else {
      any part in parts { answer_to(part, width, answers) == some(not is_negated) }
    }

    result == :undecided or holds == (result == :yes)
  }

  claim if every part in parts { is_all_read(part) } { result != :undecided }

  var so_far = decided(needs_all)
  for part in parts {
    next = verdict_at(part, width, is_negated)
    so_far = if needs_all { both(so_far, next) } else { either(so_far, next) }
  }

  so_far
}

fn is_related(width: F64, relation: Relation, pixels: F64) -> Bool {
  match relation {
    :less => width < pixels
    :at_most => width <= pixels
    :equal => width == pixels
    :at_least => width >= pixels
    :more => width > pixels
  }
}
