// Just when a verdict has to be yes, and when no. meaning.stet only rules out a wrong verdict, and
// so would let everything be left undecided. None of this runs.
import ./document { Document }
import ./facts
import ./meaning { World, awaits_a_script, is_refused, reaches }
import ./selector { Selector, Step }
import ./verdict { Verdict }

// A lenient reading settles every doubt in the element's favor, and a strict one against it.
pub type Slant = lenient | strict

// A yes is what passes even the strict reading, and a no is what fails even the lenient one.
pub spec fn clears(verdict: Verdict, slant: Slant) -> Bool {
  if slant == :lenient { verdict != :no } else { verdict == :yes }
}

pub spec fn selects(
  document: Document,
  steps: [Step],
  is_relative: Bool,
  slant: Slant,
  at: Size,
) -> Bool {
  if steps.is_empty() { return true }
  any other in 0..document.nodes.size {
    reaches(document, steps[0].link, is_relative, at, other)
      and passes(document, steps[0], slant, other)
      and selects(document, steps[1..], is_relative, slant, other)
  }
}

pub spec fn any_selects(
  document: Document,
  selectors: [Selector],
  is_relative: Bool,
  slant: Slant,
  at: Size,
) -> Bool {
  any selector in selectors { selects(document, selector.steps, is_relative, slant, at) }
}

pub spec fn passes(document: Document, step: Step, slant: Slant, at: Size) -> Bool {
  if slant == :strict and any world: World { is_refused(step, world) } { return false }
  is_listed = any_selects(document, step.arguments, step.test == :has, slant, at)
  match step.test {
    _ if awaits_a_script(document, step.test, at) => slant == :lenient
    :fact(fact) => facts.holds(document, fact, at)
    :any_of | :weightless | :has => is_listed
    :none_of => {
      reversed = if slant == :lenient { Slant.strict } else { Slant.lenient }
      not any_selects(document, step.arguments, false, reversed, at)
    }
    :undecided(_) => slant == :lenient
    :position_among(position) => {
      passed = facts.passed_over(document, at, position)
      is_in_doubt = any other in passed {
        any_selects(document, step.arguments, false, :lenient, other)
          != any_selects(document, step.arguments, false, :strict, other)
      }

      if is_in_doubt { return is_listed and slant == :lenient }
      is_listed
        and position.formula.picks(
          1 + passed.count(other => any_selects(document, step.arguments, false, :strict, other))
        )
    }
  }
}

pub proof fn fewer_steps_select_more(document: Document, steps: [Step], taken: Size, at: Size) {
  require taken <= steps.size
  claim if selects(document, steps, false, :lenient, at) {
    selects(document, steps[..taken], false, :lenient, at)
  }

  if taken > 0 {
    prove every other in 0..document.nodes.size {
      if selects(document, steps[1..], false, :lenient, other) {
        selects(document, steps[..taken][1..], false, :lenient, other)
      }
    } by {
      fewer_steps_select_more(document, steps[1..], taken - 1, other)
    }
  }
}

// What passes the strict reading passes in this world, and what passes here passes the lenient one.
pub spec fn brackets(
  document: Document,
  steps: [Step],
  is_relative: Bool,
  world: World,
  at: Size,
) -> Bool {
  if meaning.selects(document, steps, is_relative, world, at) {
    selects(document, steps, is_relative, :lenient, at)
  } else {
    not selects(document, steps, is_relative, :strict, at)
  }
}

pub proof fn readings_bracket_the_truth(
  document: Document,
  steps: [Step],
  is_relative: Bool,
  world: World,
  at: Size,
) {
  claim brackets(document, steps, is_relative, world, at)

  if steps.is_empty() { return }
  prove every other in 0..document.nodes.size {
    brackets(document, steps[1..], is_relative, world, other)
  } by {
    readings_bracket_the_truth(document, steps[1..], is_relative, world, other)
  }

  prove every other in 0..document.nodes.size {
    brackets_a_test(document, steps[0], world, other)
  } by {
    readings_bracket_a_test(document, steps[0], world, other)
  }
}

spec fn brackets_a_test(document: Document, step: Step, world: World, at: Size) -> Bool {
  if meaning.passes(document, step, world, at) {
    passes(document, step, :lenient, at)
  } else {
    not passes(document, step, :strict, at)
  }
}

proof fn readings_bracket_a_test(document: Document, step: Step, world: World, at: Size) {
  require at < document.nodes.size
  claim brackets_a_test(document, step, world, at)

  prove every choice in step.arguments {
    every other: Size {
      brackets(document, choice.steps, step.test == :has, world, other)
    }
  } by {
    readings_bracket_the_truth(document, choice.steps, step.test == :has, world, other)
  }
}
