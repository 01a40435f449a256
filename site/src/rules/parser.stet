// Turns the text of a selector into steps, or says what's wrong with it and where.
import scan { ParseError, Scanner }
import ./selector { Attribute, Column, Doubt, Link, Operator, Selector, Step, Test }
import ./specificity { column_of }
import ./tokens { read_name, read_string, skip_comments, skip_gap, starts_name }

part parser_pseudo

// The brackets that a selector is in, which limit what it may contain.
data Context { is_nested: Bool = false, is_in_has: Bool = false }

// Reads selectors that are separated by commas. People paste whole rules, so a `{` ends the list.
pub fn parse(text: Str) -> List<Selector> fails ParseError {
  var input = scan.new(text)
  selectors = read_list(edit input, Context {}) catch TooDeep(_) {
    fail input.error("These brackets are nested too deeply for this page.")
  }

  if input.peek() is not none | some('{') { fail unexpected(input) }
  selectors
}

// The selectors of :has() are relative, which means that each may begin with a combinator.
fn read_list(edit input: Scanner, context: Context, is_relative: Bool = false) -> List<Selector>
    fails ParseError | TooDeep {
  max_depth 32

  var selectors = List<Selector>()
  loop {
    _ = skip_gap(edit input)
    start = input.offset()
    steps = read_steps(edit input, context, is_relative)
    source = input.text[start..steps[steps.size - 1].end()]
    selectors.push(Selector {
      source,
      steps: if is_relative { steps } else { from_the_right(steps) },
    })

    if not input.eat(",") { return selectors }
  }
}

// Returns the steps as they're written, each with the combinator on its left.
fn read_steps(edit input: Scanner, context: Context, is_relative: Bool) -> List<Step> {
  var steps = List<Step>()
  var link = if is_relative { read_symbol(edit input) else Link.ancestor } else { Link.same }
  loop {
    var compound = read_compound(edit input, context)
    compound[0].link = link
    steps.extend(compound)
    link = read_combinator(edit input) else return steps
    if compound.any(step => step.is_pseudo_element()) {
      fail input.error("A pseudo-element has to be at the end of its selector.")
    }
  }
}

// Coming from the right, a combinator is crossed on the way to the part on its left.
fn from_the_right(written: [Step]) -> List<Step> {
  var steps = List<Step>(), link = Link.same
  for step in reverse written {
    steps.push(Step { ..step, link })
    link = step.link
  }

  steps
}

// Returns none at the end of the selector.
fn read_combinator(edit input: Scanner) -> Link? {
  has_space = skip_gap(edit input)
  if input.peek() is none | some(',' | ')' | '{') { return none }
  if read_symbol(edit input) is some(link) { return link }
  if not has_space { fail unexpected(input) }
  :ancestor
}

fn read_symbol(edit input: Scanner) -> Link? {
  for link in [Link.parent, Link.previous, Link.earlier] {
    if input.eat(link.symbol) {
      _ = skip_gap(edit input)
      return link
    }
  }

  none
}

// Reads the parts that describe one element, such as `a.active[href]`.
fn read_compound(edit input: Scanner, context: Context) -> List<Step> {
  var steps = List<Step>()
  while read_part(edit input, context) is some(step) {
    if misplacement(step, steps, context) is some(message) {
      fail input.error_at(step.start, message)
    }

    is_on_a_part = steps.any(before => before.is_pseudo_element())
    steps.push(if is_on_a_part { after_pseudo_element(step) } else { step })
    skip_comments(edit input)
  }

  if steps.is_empty() { fail unexpected(input) }
  steps
}

// What follows a pseudo-element tests that and not its element, and only some such pairs are valid.
fn after_pseudo_element(step: Step) -> Step {
  test = Test.undecided(Doubt { reason: :after_pseudo_element, column: column_of(step.test) })
  Step { ..step, test, arguments: if step.test == :weightless { [] } else { step.arguments } }
}

fn misplacement(step: Step, before: [Step], context: Context) -> Text? {
  has_namespace = step.test is :undecided(Doubt { reason: :namespace, .. })
  is_tag =
    step.test is :fact(:anything | :tag(_)) or (has_namespace and not step.source.starts_with("["))
  if is_tag and not before.is_empty() {
    return "A tag name or * has to come before an element’s other parts."
  }

  if context.is_nested and step.is_pseudo_element() {
    return "A pseudo-element can’t go inside brackets."
  }

  if not step.source.starts_with(":") and before.any(other => other.is_pseudo_element()) {
    return "This has to come before the pseudo-element."
  }

  none
}

fn read_part(edit input: Scanner, context: Context) -> Step? {
  start = input.offset()
  (test, arguments) = if input.eat(":") {
    read_pseudo(edit input, context)
  } else {
    (try read_test(edit input), List<Selector>())
  }

  Step { test, arguments, source: input.text_since(start), start }
}

fn read_test(edit input: Scanner) -> Test? {
  if input.eat("#") { return :fact(:id(read_name(edit input, "an ID"))) }
  if input.eat(".") { return :fact(:class(read_name(edit input, "a class name"))) }
  if input.eat("[") { return read_attribute(edit input) }
  if input.eat("&") {
    return :undecided(Doubt { reason: :nesting, column: none, is_valid: true })
  }

  test = read_tag(edit input)
  if not eat_namespace_bar(edit input) { return test }
  tag = read_tag(edit input) else fail input.error("Expected a tag name here.")
  column = if tag is :fact(:anything) { none } else { Column.types }
  in_namespace(column, has_prefix: test is some(:fact(:tag(_))))
}

fn read_tag(edit input: Scanner) -> Test? {
  if input.eat("*") { return :fact(:anything) }
  if not starts_name(input.rest) { return none }
  :fact(:tag(read_name(edit input, "a tag name")))
}

fn eat_namespace_bar(edit input: Scanner) -> Bool {
  not input.rest.starts_with("|=") and input.eat("|")
}

// A prefix is only valid if the style sheet declares it.
fn in_namespace(column: Column?, has_prefix: Bool) -> Test {
  :undecided(Doubt { reason: :namespace, column, is_valid: not has_prefix })
}

fn read_attribute(edit input: Scanner) -> Test {
  _ = skip_gap(edit input)
  starts_with_bar = input.eat("*|") or eat_namespace_bar(edit input)
  name = read_name(edit input, "an attribute’s name")
  has_prefix = not starts_with_bar and eat_namespace_bar(edit input)
  if has_prefix { _ = read_name(edit input, "an attribute’s name") }

  test = read_comparison(edit input, name)
  _ = skip_gap(edit input)
  if not input.eat("]") {
    fail input.error("Expected ] here. A value with spaces or punctuation needs quotes.")
  }

  if test is :undecided(_) { return test }
  if starts_with_bar or has_prefix { in_namespace(:classes, has_prefix) } else { test }
}

fn read_comparison(edit input: Scanner, name: Str) -> Test {
  _ = skip_gap(edit input)
  for operator in Operator.all {
    if operator == :present or not input.eat(operator.symbol) { continue }
    value = read_value(edit input)
    _ = skip_gap(edit input)
    if input.eat("s") or input.eat("S") {
      return :undecided(Doubt { reason: :exact_case, column: :classes })
    }

    ignores_case = input.eat("i") or input.eat("I")
    return :fact(:attribute(Attribute { name, operator, value, ignores_case }))
  }

  :fact(:attribute(Attribute { name }))
}

fn read_value(edit input: Scanner) -> Text {
  _ = skip_gap(edit input)
  if starts_name(input.rest) { return read_name(edit input, "a value") }
  read_string(edit input) else fail input.error(
    "Expected a value here. One that isn’t a plain word needs straight quotes."
  )
}

fn unexpected(input: Scanner) -> ParseError {
  input.error(match input.peek() {
    none | some('{') => "The selector stops short. Another part has to come here."
    some(',') => "A selector is missing before this comma."
    some('>' | '+' | '~') => "A combinator needs a part on each side. If the rule is nested, write its parent’s selector first."
    some('@') => "This starts an at-rule. Paste just the selector that’s inside it."
    some(char) => "A selector can’t have “{char}” here."
  })
}
