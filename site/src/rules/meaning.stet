// What a selector means on a live page, where each part is true, false or refused by the browser.
// None of this runs. It's the yardstick that the matcher is proved against.
import ./document { Document }
import ./facts
import ./selector { Link, Selector, Step, Test }
import ./verdict { Verdict }

// One way in which all the undecided parts could turn out. A part is known by its offset. `truths`
// pairs it with each element that it's true of, and `refused` has those that the browser won't
// read.
pub data World { truths: Set<(Size, Size)>, refused: List<Size> }

// A refusal spreads outward through brackets, until :is() or :where() skips the choice that it's
// in.
pub spec fn is_refused(step: Step, world: World) -> Bool {
  is_invalid =
    step.test is :undecided(doubt) and not doubt.is_valid and world.refused.has(step.start)
  is_invalid or (step.test is not :any_of | :weightless and is_dropped(step.arguments, world))
}

// One refused part spoils a whole list.
pub spec fn is_dropped(selectors: [Selector], world: World) -> Bool {
  any selector in selectors {
    any step in selector.steps { is_refused(step, world) }
  }
}

// A verdict may leave a question open, but it may not contradict the truth.
pub spec fn agrees(verdict: Verdict, truth: Bool) -> Bool {
  verdict == :undecided or (verdict == :yes) == truth
}

pub spec fn reaches(
  document: Document,
  link: Link,
  is_relative: Bool,
  from: Size,
  to: Size,
) -> Bool {
  if is_relative { document.leads(link, to, from) } else { document.leads(link, from, to) }
}

// Whether the rule with these selectors styles an element, by way of the one at `index`.
pub spec fn applies(
  document: Document,
  selectors: [Selector],
  index: Size,
  world: World,
  at: Size,
) -> Bool {
  selector = selectors.get(index) else return false
  not is_dropped(selectors, world) and selects(document, selector.steps, false, world, at)
}

pub spec fn selects(
  document: Document,
  steps: [Step],
  is_relative: Bool,
  world: World,
  at: Size,
) -> Bool {
  if steps.is_empty() { return true }
  any other in 0..document.nodes.size {
    reaches(document, steps[0].link, is_relative, at, other)
      and passes(document, steps[0], world, other)
      and selects(document, steps[1..], is_relative, world, other)
  }
}

pub spec fn any_selects(
  document: Document,
  selectors: [Selector],
  is_relative: Bool,
  world: World,
  at: Size,
) -> Bool {
  any selector in selectors { selects(document, selector.steps, is_relative, world, at) }
}

pub spec fn passes(document: Document, step: Step, world: World, at: Size) -> Bool {
  if is_refused(step, world) { return false }
  is_listed = any_selects(document, step.arguments, step.test == :has, world, at)
  match step.test {
    _ if awaits_a_script(document, step.test, at) => world.truths.has((step.start, at))
    :fact(fact) => facts.holds(document, fact, at)
    :any_of | :weightless | :has => is_listed
    :none_of => not is_listed
    :undecided(_) => world.truths.has((step.start, at))
    :position_among(position) => {
      passed = facts.passed_over(document, at, position)
      is_listed
        and position.formula.picks(
          1 + passed.count(other => any_selects(document, step.arguments, false, world, other))
        )
    }
  }
}

// A script can make any custom element a form control.
pub spec fn awaits_a_script(document: Document, test: Test, at: Size) -> Bool {
  test is :fact(:disabled | :enabled)
    and document.nodes.get(at) is some(node)
    and node.element.is_custom()
}

// Whether a step has no part that's undecided on this element, nor, in its brackets, on any.
pub spec fn is_decidable_on(document: Document, step: Step, at: Size) -> Bool {
  is_decidable(step)
    and not awaits_a_script(document, step.test, at)
    and are_decidable_in(document, step.arguments)
}

pub spec fn is_decidable_in(document: Document, step: Step) -> Bool {
  every at: Size { is_decidable_on(document, step, at) }
}

pub spec fn are_decidable_in(document: Document, selectors: [Selector]) -> Bool {
  every selector in selectors {
    every step in selector.steps { is_decidable_in(document, step) }
  }
}

// Whether a step has no part that's undecided whatever the sample, even in its brackets.
pub spec fn is_decidable(step: Step) -> Bool {
  step.test is not :undecided(_) and are_decidable(step.arguments)
}

pub spec fn are_decidable(selectors: [Selector]) -> Bool {
  every selector in selectors {
    every step in selector.steps { is_decidable(step) }
  }
}
