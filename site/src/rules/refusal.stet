// Finds the selectors that a browser may throw away before it matches anything.
import ./meaning { World, are_decidable, is_decidable, is_dropped, is_refused }
import ./selector { Selector, Step }

pub fn may_be_refused(step: Step) -> Bool {
  claim result == any world: World { is_refused(step, world) }
  claim if is_decidable(step) { not result }

  match step.test {
    :undecided(doubt) if not doubt.is_valid => {
      prove is_refused(step, World { truths: Set(), refused: [step.start] })
      true
    }
    :any_of | :weightless => false
    else => may_be_dropped(step.arguments)
  }
}

pub fn may_be_dropped(selectors: [Selector]) -> Bool {
  claim result == any world: World { is_dropped(selectors, world) }
  claim if are_decidable(selectors) { not result }

  for selector in selectors {
    for step in selector.steps {
      if may_be_refused(step) { return true }
    }
  }

  false
}
