// What each name after a colon means. A name that isn't decided here is always left undecided.
import ./position { Position, first }
import ./selector { Column, Doubt, Reason, Test }

// Each of these depends on something that markup doesn't record. The words follow "it".
pub const states: List<(Text, Text)> = [
  ("hover", "is under the pointer"),
  ("active", "is being pressed"),
  ("focus", "has the focus"),
  ("focus-visible", "has a visible focus"),
  ("focus-within", "has the focus on it or inside it"),
  ("link", "is an unvisited link"),
  ("visited", "is a visited link"),
  ("target", "is the target of the page’s address"),
  ("checked", "is checked"),
  ("indeterminate", "is in an indeterminate state"),
  ("valid", "has a valid value"),
  ("invalid", "has an invalid value"),
  ("user-valid", "was given a valid value"),
  ("user-invalid", "was given an invalid value"),
  ("in-range", "has a value within its limits"),
  ("out-of-range", "has a value outside its limits"),
  ("placeholder-shown", "is showing its placeholder"),
  ("autofill", "was filled in by the browser"),
  ("open", "is open"),
  ("popover-open", "is an open popover"),
  ("modal", "is open as a modal"),
  ("fullscreen", "fills the screen"),
  ("picture-in-picture", "is playing in a floating window"),
  ("playing", "is playing"),
  ("paused", "is paused"),
  ("defined", "is built in or defined by a script"),
]

// These are real CSS, but this page doesn't work them out.
const unsupported_classes = "default host optional read-only read-write required scope"
const unsupported_functions = "dir host host-context lang state"

// CSS 2 wrote these with one colon, and that still works.
const old_elements = "after before first-letter first-line"

const new_elements =
  "backdrop cue details-content file-selector-button marker placeholder selection"

const element_functions = "cue highlight part slotted"

// Some browsers don't know these yet, and refuse a selector that has one.
const patchy = "details-content open paused picture-in-picture playing"

// These are valid with one name in their brackets. Whatever else is in brackets goes unchecked.
const functions_of_a_name = "dir highlight lang part state"

// What's in the brackets after an undecided name.
pub type Brackets = absent | one_name | other

fn is_among(name: Str, names: Str) -> Bool { names.words().any(word => word == name) }

table decided_class(name: Str) -> Test? {
  "root"          => :fact(:root)
  "empty"         => :fact(:empty)
  "any-link"      => :fact(:any_link)
  "disabled"      => :fact(:disabled)
  "enabled"       => :fact(:enabled)
  "only-child"    => :fact(:only_child)
  "only-of-type"  => :fact(:only_of_type)
  "first-child"   => :fact(:position(Position { formula: first }))
  "last-child"    => :fact(:position(Position { formula: first, from_end: true }))
  "first-of-type" => :fact(:position(Position { formula: first, of_type: true }))
  "last-of-type"  => :fact(:position(Position { formula: first, from_end: true, of_type: true }))
  else            => none
}

// The test for `:name`.
pub fn class_test(name: Str) -> Test {
  if decided_class(name) is some(test) { return test }
  if is_among(name, old_elements) { return element_test(name, :absent) }
  is_state = states.any(state => state.0 == name)
  reason = if is_state { Reason.state } else { unsupported_if_among(name, unsupported_classes) }
  undecided(reason, name, :absent, :classes)
}

// The test for a `:name(…)` that the parser has no rule for.
pub fn function_test(name: Str, brackets: Brackets) -> Test {
  undecided(unsupported_if_among(name, unsupported_functions), name, brackets, :classes)
}

// The test for `::name` or `::name(…)`.
pub fn element_test(name: Str, brackets: Brackets) -> Test {
  known = if brackets == :absent { "{old_elements} {new_elements}" } else { element_functions }
  undecided(if is_among(name, known) { :pseudo_element } else { :unknown }, name, brackets, :types)
}

fn undecided(reason: Reason, name: Str, brackets: Brackets, column: Column) -> Test {
  is_well_formed = match brackets {
    :absent => true
    :one_name => is_among(name, functions_of_a_name)
    :other => false
  }

  is_valid = reason != :unknown and is_well_formed and not is_among(name, patchy)
  :undecided(Doubt { reason, name, column, is_valid })
}

fn unsupported_if_among(name: Str, names: Str) -> Reason {
  if is_among(name, names) { :unsupported } else { :unknown }
}
