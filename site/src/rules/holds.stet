// Says how firm a hold each rule has on one element.
import ./document { Document }
import ./facts
import ./meaning { World, applies }
import ./one_element { passing, relatives, selected, verdict_on }
import ./remarks
import ./selector { Selector, Step }
import ./sheet { Rule }
import ./spans { Span, span_of, span_of_rule }
import ./specificity { Specificity, compare, outweighs }

// `span` has the scores that the rule may have if it applies. `doubts` names the conditions and the
// parts that leave it uncertain, or its score open.
pub data Hold { rule: Rule, is_certain: Bool, span: Span, doubts: List<Text> = [] }

pub fn holds_on(document: Document, rules: [Rule], at: Size) -> List<Hold> {
  rules.filter_map(rule => hold_on(document, rule, at))
}

// Whether one of the rule's selectors styles the element itself.
spec fn styles(document: Document, rule: Rule, index: Size, world: World, at: Size) -> Bool {
  rule.selectors.get(index) is some(selector)
    and not selector.styles_a_part()
    and applies(document, rule.selectors, index, world, at)
}

// Returns none if the rule can't style the element.
fn hold_on(document: Document, rule: Rule, at: Size) -> Hold? {
  require at < document.nodes.size

  // No rule that might apply is passed over, and none is relied on unless it's sure to.
  claim every world: World {
    every index in 0..rule.selectors.size {
      if styles(document, rule, index, world, at) { result is not none }
    }
  }

  claim if result is some(hold) and hold.is_certain {
    rule.conditions.is_empty() and any index in 0..rule.selectors.size {
      every world: World { styles(document, rule, index, world, at) }
    }
  }

  var is_matched = false, possible = List<Selector>()
  for index, selector in rule.selectors {
    if selector.styles_a_part() { continue }
    verdict = verdict_on(document, rule.selectors, index, at)
    if verdict != :no { possible.push(selector) }
    if verdict == :yes { is_matched = true }
  }

  if possible.is_empty() { return none }
  var span = span_of_rule(document, rule.selectors, at)
  if not is_matched { span.least = lightest(possible) }
  parts = if is_matched and span.is_exact() { [] } else { open_parts(document, possible, at) }
  Hold {
    rule,
    is_certain: is_matched and rule.conditions.is_empty(),
    span,
    doubts: Set.of(rule.conditions + parts).keys(),
  }
}

// If the rule applies at all, one of these selectors matches.
fn lightest(selectors: [Selector]) -> Specificity {
  require not selectors.is_empty()
  claim every selector in selectors { not outweighs(result, span_of(selector).least) }

  var least = span_of(selectors[0]).least
  for selector in selectors {
    score = span_of(selector).least
    if compare(score, least) is :loses(_) { least = score }
  }

  least
}

fn open_parts(document: Document, selectors: [Selector], at: Size) -> List<Text> {
  selectors.flat_map(selector => parts_met(document, selector.steps, false, [at]))
    + remarks.risks(selectors)
}

// The undecided parts on the routes from `starts` that might get to the end, as they're written.
fn parts_met(document: Document, steps: [Step], is_relative: Bool, starts: [Size]) -> List<Text> {
  var parts = List<Text>(), reached: List<Size> = starts
  for index, step in steps {
    tried = relatives(document, step.link, is_relative, reached)
    onward = selected(document, steps[index + 1..], is_relative, :lenient, tried)
    reached = passing(document, step, :lenient, onward)
    found = parts_in(document, step, reached)
    parts = if is_relative { parts + found } else { found + parts }
  }

  parts
}

// `reached` has the elements that may pass the step.
fn parts_in(document: Document, step: Step, reached: [Size]) -> List<Text> {
  if reached.is_empty() { return [] }
  asked = match step.test {
    :undecided(_) => return [step.source]
    :fact(fact) if reached.any(at => facts.needs_a_script(document, fact, at)) =>
      return [step.source]
    :position_among(position) => {
      siblings = reached.flat_map(at => facts.passed_over(document, at, position))
      Set.of(siblings + reached).keys()
    }
    else => Set.of(reached).keys()
  }

  step.arguments.flat_map(choice => parts_met(document, choice.steps, step.test == :has, asked))
}
