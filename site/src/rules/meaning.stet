// What a selector means on a live page, where every part is either true or false. None of this
// runs. It's the yardstick that the matcher is proved against.
import ./document { Document }
import ./facts
import ./selector { Link, Selector, Step }
import ./verdict { Verdict }

// One way in which all the undecided parts could turn out. Each pair is the offset of such a part,
// and an element that it's true of.
pub type World = Set<(Size, Size)>

// A verdict may leave a question open, but it may not contradict the truth.
pub spec fn agrees(verdict: Verdict, truth: Bool) -> Bool {
  verdict == :undecided or (verdict == :yes) == truth
}

pub spec fn reaches(
  document: Document,
  link: Link,
  is_relative: Bool,
  from: Size,
  to: Size,
) -> Bool {
  if is_relative { document.leads(link, to, from) } else { document.leads(link, from, to) }
}

pub spec fn selects(
  document: Document,
  steps: [Step],
  is_relative: Bool,
  world: World,
  at: Size,
) -> Bool {
  if steps.is_empty() { return true }
  any other in 0..document.nodes.size {
    reaches(document, steps[0].link, is_relative, at, other)
      and passes(document, steps[0], world, other)
      and selects(document, steps[1..], is_relative, world, other)
  }
}

pub spec fn any_selects(
  document: Document,
  selectors: [Selector],
  is_relative: Bool,
  world: World,
  at: Size,
) -> Bool {
  any selector in selectors { selects(document, selector.steps, is_relative, world, at) }
}

pub spec fn passes(document: Document, step: Step, world: World, at: Size) -> Bool {
  is_listed = any_selects(document, step.arguments, step.test == :has, world, at)
  match step.test {
    :fact(fact) => facts.holds(document, fact, at)
    :any_of | :weightless | :has => is_listed
    :none_of => not is_listed
    :undecided(_) => world.has((step.start, at))
    :position_among(position) => {
      passed = facts.passed_over(document, at, position)
      is_listed
        and position.formula.picks(
          1 + passed.count(other => any_selects(document, step.arguments, false, world, other))
        )
    }
  }
}

// Whether a step has no undecided part, even in its brackets.
pub spec fn is_decidable(step: Step) -> Bool {
  step.test is not :undecided(_) and are_decidable(step.arguments)
}

pub spec fn are_decidable(selectors: [Selector]) -> Bool {
  every selector in selectors {
    every step in selector.steps { is_decidable(step) }
  }
}
