// Reads what follows a colon.
part of parser

import ./position { Formula, Position, read_formula }
import ./pseudo

// Returns the test, and the selectors in its brackets.
fn read_pseudo(edit input: Scanner, context: Context) -> (Test, List<Selector>) {
  is_element = input.eat(":")
  name = read_name(edit input, "a name after the colon").lower_ascii()
  if not input.eat("(") {
    test = if is_element { pseudo.element_test(name, :absent) } else { pseudo.class_test(name) }

    return (test, [])
  }

  inner = Context { ..context, is_nested: true }
  found = if is_element {
    (pseudo.element_test(name, brackets_of(input.rest)), read_undecided(edit input, name, inner))
  } else {
    read_function(edit input, name, inner)
  }

  _ = skip_gap(edit input)
  if not input.eat(")") { fail input.error("Expected ) here.") }
  found
}

fn read_function(edit input: Scanner, name: Str, context: Context) -> (Test, List<Selector>) {
  match name {
    "is" => (:any_of, read_choices(edit input, context))
    "where" => (:weightless, read_choices(edit input, context))
    "not" => (:none_of, read_list(edit input, context))
    "has" if context.is_in_has => fail input.error("One :has() can’t go inside another.")
    "has" =>
      (:has, read_list(edit input, Context { ..context, is_in_has: true }, is_relative: true))
    "nth-child" | "nth-last-child" | "nth-of-type" | "nth-last-of-type" =>
      read_position(edit input, name, context)
    else => (
      pseudo.function_test(name, brackets_of(input.rest)),
      read_undecided(edit input, name, context),
    )
  }
}

// A browser quietly skips a broken choice in :is() or :where(). It's reported here like any other
// mistake, since it may be the very thing that the author is looking for.
fn read_choices(edit input: Scanner, context: Context) -> List<Selector> {
  _ = skip_gap(edit input)
  if input.peek() == ')' { [] } else { read_list(edit input, context) }
}

fn read_position(edit input: Scanner, name: Str, context: Context) -> (Test, List<Selector>) {
  formula = read_formula(edit input)
  wanted = Position { formula, from_end: name.contains("last"), of_type: name.ends_with("type") }
  if skip_gap(edit input) and not wanted.of_type and starts_name(input.rest) {
    start = input.offset()
    word = read_name(edit input, "“of”")
    if word.lower_ascii() != "of" { fail input.error_at(start, "Expected “of” or ) here.") }
    if word != "of" {
      fail input.error_at(start, "Chromium drops the rule unless “of” is in lower case.")
    }

    return (unless_huge(formula, :position_among(wanted)), read_list(edit input, context))
  }

  (unless_huge(formula, :fact(:position(wanted))), [])
}

fn unless_huge(formula: Formula, test: Test) -> Test {
  if not formula.is_huge() { return test }
  :undecided(Doubt { reason: :huge_number, column: :classes, is_valid: true })
}

// `rest` is the text after the opening bracket.
fn brackets_of(rest: Str) -> pseudo.Brackets {
  var input = scan.new(rest)
  _ = skip_gap(edit input)
  if not starts_name(input.rest) { return :other }
  _ = input.eat_chars_while(tokens.continues_name)
  _ = skip_gap(edit input)
  if input.peek() == ')' { :one_name } else { :other }
}

// A few undecided parts hold selectors, which count toward specificity. The rest are passed over.
fn read_undecided(edit input: Scanner, name: Str, context: Context) -> List<Selector> {
  if name is "host" | "host-context" | "slotted" { return read_list(edit input, context) }
  skip_arguments(edit input)
  []
}

// This stops before the ) that ends them. A selector's mistakes are reported and not recovered
// from, so unlike `run_until` it fails at an unclosed quote. It also only pairs round brackets, and
// knows no comment or `url(`. That's just for simplicity, and such a part is never decided anyway.
fn skip_arguments(edit input: Scanner) {
  var depth = 0
  while input.peek() is some(char) and (char != ')' or depth > 0) {
    if char == '(' { depth += 1 }
    if char == ')' { depth -= 1 }
    tokens.skip_literal(edit input)
  }
}
