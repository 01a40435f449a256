// Turns the text of a selector into steps, or says what's wrong with it and where.
import scan { ParseError, Scanner }
import ./selector { Attribute, Link, Operator, Selector, Step, Test }
import ./tokens { read_name, read_string, skip_comments, skip_gap, starts_name }

// Reads selectors that are separated by commas. People paste whole rules, so a `{` ends the list.
pub fn parse(text: Str) -> List<Selector> fails ParseError {
  var input = scan.new(text)
  selectors = read_list(edit input)
  if input.peek() is not none | some('{') { fail unexpected(input) }
  selectors
}

fn read_list(edit input: Scanner) -> List<Selector> {
  var selectors = List<Selector>()
  loop {
    selectors.push(read_selector(edit input))
    if not input.eat(",") { return selectors }
  }
}

fn read_selector(edit input: Scanner) -> Selector {
  _ = skip_gap(edit input)
  start = input.offset()
  var steps = List<Step>()
  loop {
    steps.append(read_compound(edit input))
    source = copy input.text_since(start)
    link = read_combinator(edit input) else return Selector { source, steps: steps.reversed() }

    // Coming from the right, a combinator is crossed on the way to the part on its left.
    steps[steps.size - 1].link = link
  }
}

// Returns none at the end of the selector.
fn read_combinator(edit input: Scanner) -> Link? {
  has_space = skip_gap(edit input)
  if input.peek() is none | some(',' | ')' | '{') { return none }
  for link in [Link.parent, Link.previous, Link.earlier] {
    if input.eat(link.symbol) {
      _ = skip_gap(edit input)
      return link
    }
  }

  if not has_space { fail unexpected(input) }
  :ancestor
}

// Reads the parts that describe one element, such as `a.active[href]`.
fn read_compound(edit input: Scanner) -> List<Step> {
  var steps = List<Step>()
  while read_part(edit input) is some(step) {
    if not steps.is_empty() and step.test is :fact(:anything | :tag(_)) {
      fail input.error_at(
        step.start,
        "A tag name or * has to come before an element’s other parts.",
      )
    }

    steps.push(step)
    skip_comments(edit input)
  }

  if steps.is_empty() { fail unexpected(input) }
  steps
}

fn read_part(edit input: Scanner) -> Step? {
  start = input.offset()
  test = try read_test(edit input)
  Step { test, source: input.text_since(start), start }
}

fn read_test(edit input: Scanner) -> Test? {
  if input.eat("#") { return :fact(:id(read_name(edit input, "an ID"))) }
  if input.eat(".") { return :fact(:class(read_name(edit input, "a class name"))) }
  if input.eat("[") { return read_attribute(edit input) }
  if input.eat("*") { return :fact(:anything) }
  if not starts_name(input.rest) { return none }
  :fact(:tag(read_name(edit input, "a tag name")))
}

fn read_attribute(edit input: Scanner) -> Test {
  _ = skip_gap(edit input)
  var attribute = Attribute { name: read_name(edit input, "an attribute’s name") }
  _ = skip_gap(edit input)
  for operator in Operator.all {
    if operator != :present and input.eat(operator.symbol) {
      attribute.operator = operator
      attribute.value = read_value(edit input)
      attribute.ignores_case = read_case_flag(edit input)
      break
    }
  }

  _ = skip_gap(edit input)
  if not input.eat("]") {
    fail input.error("Expected ] here. A value with spaces or punctuation needs quotes.")
  }

  :fact(:attribute(attribute))
}

fn read_value(edit input: Scanner) -> Text {
  _ = skip_gap(edit input)
  if starts_name(input.rest) { return read_name(edit input, "a value") }
  read_string(edit input) else fail input.error(
    "Expected a value here. One that isn’t a plain word needs straight quotes."
  )
}

fn read_case_flag(edit input: Scanner) -> Bool? {
  _ = skip_gap(edit input)
  if input.eat("i") or input.eat("I") { return true }
  if input.eat("s") or input.eat("S") { return false }
  none
}

fn unexpected(input: Scanner) -> ParseError {
  input.error(match input.peek() {
    none | some('{') => "The selector stops short. Another part has to come here."
    some(',') => "A selector is missing before this comma."
    some('>' | '+' | '~') => "A combinator needs a part on each side. If the rule is nested, write its parent’s selector first."
    some('@') => "This starts an at-rule. Paste just the selector that’s inside it."
    some(char) => "A selector can’t have “{char}” here."
  })
}
