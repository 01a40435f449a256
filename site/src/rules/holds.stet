// Says how firm a hold each rule has on one element.
import ./document { Document }
import ./meaning { World, applies }
import ./one_element { verdict_on }
import ./remarks
import ./selector { Selector }
import ./sheet { Rule }
import ./spans { Span, span_of, span_of_rule }
import ./specificity { Specificity, compare, outweighs }
import ./tracing { causes_along }

// This leaves the rule's conditions aside. `span` has the scores that it may have if it applies.
// `doubts` names the parts that leave the match uncertain, or its score open.
pub data Hold { rule: Rule, is_matched: Bool, span: Span, doubts: List<Text> = [] }

pub fn holds_on(document: Document, rules: [Rule], at: Size) -> List<Hold> {
  rules.filter_map(rule => hold_on(document, rule, at))
}

// Whether one of the rule's selectors styles the element itself.
spec fn styles(document: Document, rule: Rule, index: Size, world: World, at: Size) -> Bool {
  rule.selectors.get(index) is some(selector)
    and not selector.styles_a_part()
    and applies(document, rule.selectors, index, world, at)
}

// Returns none if the rule can't style the element.
fn hold_on(document: Document, rule: Rule, at: Size) -> Hold? {
  require at < document.nodes.size

  // No rule that might apply is passed over, and none counts as matched unless it's sure to be.
  claim every world: World {
    every index in 0..rule.selectors.size {
      if styles(document, rule, index, world, at) { result is not none }
    }
  }

  claim if result is some(hold) and hold.is_matched {
    any index in 0..rule.selectors.size {
      every world: World { styles(document, rule, index, world, at) }
    }
  }

  // Whichever of its selectors match, the heaviest has a score in the span.
  claim every world: World {
    every index, selector in rule.selectors {
      if result is some(hold) and styles(document, rule, index, world, at) {
        is_low_enough = any other, choice in rule.selectors {
          styles(document, rule, other, world, at)
            and not outweighs(hold.span.least, span_of(choice).least)
        }

        is_low_enough and every actual: Specificity {
          if span_of(selector).reaches(actual) { hold.span.reaches(actual) }
        }
      }
    }
  }

  var is_matched = false, possible = List<Selector>(), lightest: Specificity? = none
  for index, selector in rule.selectors {
    invariant every world: World {
      every earlier, choice in rule.selectors {
        if earlier < index and styles(document, rule, earlier, world, at) {
          lightest is some(least) and not outweighs(least, span_of(choice).least)
        }
      }
    }

    invariant not is_matched or any earlier, choice in rule.selectors {
      not outweighs(Specificity {}, span_of(choice).least)
        and every world: World { styles(document, rule, earlier, world, at) }
    }

    if selector.styles_a_part() { continue }
    verdict = verdict_on(document, rule.selectors, index, at)
    if verdict == :no { continue }
    if verdict == :yes { is_matched = true }
    possible.push(selector)
    score = span_of(selector).least
    if not (lightest is some(least) and compare(score, least) is :wins(_)) { lightest = score }
  }

  // If the rule applies at all, it scores no less than the lightest selector that might match.
  floor = try lightest
  var span = span_of_rule(document, rule.selectors, at)
  if not is_matched { span.least = floor }
  prove not is_matched or any index, choice in rule.selectors {
    not outweighs(span.least, span_of(choice).least)
      and every world: World { styles(document, rule, index, world, at) }
  }

  parts = if is_matched and span.is_exact() { [] } else { open_parts(document, possible, at) }
  Hold { rule, is_matched, span, doubts: Set.of(parts).keys() }
}

// The undecided parts that the element meets, in the order that they're written, and then those
// that put the whole rule at risk.
fn open_parts(document: Document, selectors: [Selector], at: Size) -> List<Text> {
  require at < document.nodes.size

  var causes =
    selectors.flat_map(selector => causes_along(document, selector, false, :possible, [at]))
  causes.sort_by(cause => cause.start)
  causes.map(cause => cause.source) + remarks.risks(selectors)
}
