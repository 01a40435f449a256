// The scores that a selector may have in a browser, which undecided parts can leave open.
import ./document { Document }
import ./meaning { World, applies }
import ./one_element { verdict_on }
import ./refusal { may_be_dropped }
import ./selector { Selector, Step }
import ./specificity { Specificity, compare, outweighs, score }

// `most` is none if there's no limit.
pub data Span { least: Specificity, most: Specificity? }

pub fn Span.exactly(only: Specificity) -> Span { Span { least: only, most: only } }

pub fn Span.is_exact(self) -> Bool { @most == @least }

pub spec fn Span.allows(self, actual: Specificity) -> Bool {
  not outweighs(@least, actual) and @reaches(actual)
}

pub spec fn Span.reaches(self, actual: Specificity) -> Bool {
  if @most is some(most) { not outweighs(actual, most) } else { true }
}

pub fn Span.always_beats(self, other: Span) -> Bool {
  claim result == not other.reaches(@least)

  other.most is some(most) and compare(@least, most) is :wins(_)
}

// The span of whichever turns out to be the heavier.
pub fn Span.joined_by(self, other: Span) -> Span {
  Span {
    least: heavier(@least, other.least),
    most: if @most is some(a) and other.most is some(b) { heavier(a, b) } else { none },
  }
}

pub fn Span.label(self) -> Text {
  most = @most else return "at least {@least.label()}"
  if @is_exact() { most.label() } else { "from {@least.label()} to {most.label()}" }
}

pub fn span_of(selector: Selector) -> Span {
  Span {
    least: score(without_doubtful_choices(selector)),
    most: if selector.steps.any(hides_points) { none } else { score(selector) },
  }
}

// A choice that :is() skips earns nothing. After a pseudo-element, :is() is itself undecided.
fn without_doubtful_choices(selector: Selector) -> Selector {
  steps = selector.steps.map(step => {
    may_skip = step.test is :any_of | :undecided(_)
    kept = step.arguments.filter(choice => not (may_skip and may_be_dropped([choice])))
    Step { ..step, arguments: kept.map(without_doubtful_choices) }
  })

  Selector { ..selector, steps }
}

// `&` brings the enclosing rule's score, and an unknown part may count what's in its brackets.
fn hides_points(step: Step) -> Bool {
  match step.test {
    :weightless => false
    :undecided(doubt) if doubt.reason == :nesting => true
    :undecided(doubt) if doubt.reason == :unknown => step.source.ends_with(")")
    else => step.arguments.any(choice => choice.steps.any(hides_points))
  }
}

// What a rule scores on an element. A list counts as the heaviest of its selectors that match.
pub fn span_of_rule(document: Document, selectors: [Selector], at: Size) -> Span {
  // No selector that might style the element is overlooked.
  claim every world: World {
    every index, selector in selectors {
      if applies(document, selectors, index, world, at) and not selector.styles_a_part() {
        every actual: Specificity {
          if span_of(selector).reaches(actual) { result.reaches(actual) }
        }
      }
    }
  }

  // And none is relied on unless it's sure to.
  claim result.least == Specificity {} or any index, selector in selectors {
    result.least == span_of(selector).least
      and not selector.styles_a_part()
      and every world: World { applies(document, selectors, index, world, at) }
  }

  var span = Span.exactly(Specificity {})
  for index, selector in selectors {
    if selector.styles_a_part() { continue }
    match verdict_on(document, selectors, index, at) {
      :yes => span = span.joined_by(span_of(selector))
      :undecided => span = span.joined_by(Span { ..span_of(selector), least: Specificity {} })
      :no => {}
    }
  }

  span
}

fn heavier(a: Specificity, b: Specificity) -> Specificity {
  if compare(a, b) is :loses(_) { b } else { a }
}
