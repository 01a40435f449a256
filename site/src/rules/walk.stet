// Takes a selector's steps one at a time, to find where each element drops out.
import ./document { Document }
import ./matching { is_settled, take_steps, test_steps }
import ./meaning { World, agrees, applies, is_decidable, selects }
import ./refusal { may_be_dropped }
import ./selector { Selector, Step }
import ./verdict { Verdict, both, ceiling }

// `stages[n]` has every element's verdict once n steps have been taken, and `results[n]` has every
// element's answer to the test in `steps[n]`. `is_at_risk` says that a browser may drop the rule.
pub data Walk {
  steps: List<Step>,
  stages: List<List<Verdict>>,
  results: List<List<Verdict>>,
  is_at_risk: Bool,
}

// Walks through the selector at `index` in a rule's list.
pub fn Walk.new(document: Document, selectors: [Selector], index: Size = 0) -> Walk {
  require index < selectors.size
  claim result.steps == selectors[index].steps and result.stages.size == result.steps.size + 1
  claim every taken, stage in result.stages {
    if taken < result.steps.size { is_right(document, result.steps[..taken], stage) }
  }

  claim if not result.is_at_risk {
    is_right(document, result.steps, result.stages[result.steps.size])
  }

  claim every world: World {
    every at, verdict in result.stages[result.steps.size] {
      agrees(verdict, applies(document, selectors, index, world, at))
    }
  }

  steps = selectors[index].steps
  results = test_steps(document, steps)
  var stages = List<List<Verdict>>()
  for taken in 0..steps.size {
    stages.push(take_steps(document, steps[..taken], results[..taken]))
  }

  is_at_risk = may_be_dropped(selectors)
  stages.push(take_steps(document, steps, results).map(found => both(ceiling(is_at_risk), found)))
  Walk { steps, stages, results, is_at_risk }
}

spec fn is_right(document: Document, steps: [Step], stage: [Verdict]) -> Bool {
  never_lies = every world: World {
    every at, verdict in stage { agrees(verdict, selects(document, steps, false, world, at)) }
  }

  never_lies and (is_settled(stage) or any step in steps { not is_decidable(step) })
}

// An element that one step rejects can't be matched by taking the rest.
pub proof fn rejection_is_final(
  document: Document,
  steps: [Step],
  taken: Size,
  world: World,
  at: Size,
) {
  require taken <= steps.size
  claim if selects(document, steps, false, world, at) {
    selects(document, steps[..taken], false, world, at)
  }

  if taken > 0 {
    prove every other in 0..document.nodes.size {
      if selects(document, steps[1..], false, world, other) {
        selects(document, steps[..taken][1..], false, world, other)
      }
    } by {
      rejection_is_final(document, steps[1..], taken - 1, world, other)
    }
  }
}

// The index of the step that rejected the element, if it's among the first `taken`.
pub fn Walk.rejection(self, at: Size, taken: Size) -> Size? {
  require taken < @stages.size
  claim every count in 1..=(result else taken) { @stages[count][at] != :no }
  claim if result is some(index) { index < taken and @stages[index + 1][at] == :no }

  for index in 0..taken {
    if @stages[index + 1][at] == :no { return index }
  }

  none
}

pub fn Walk.count(self, taken: Size, verdict: Verdict) -> Size {
  @stages[taken].count(found => found == verdict)
}

// One element that a step's test was applied to.
pub data Attempt { key at: Size, verdict: Verdict }

// What one step did. It followed its link from each of `origins`, and tested all that it found.
pub data Leg { origins: List<Size>, attempts: List<Attempt> }

// Retraces the first `taken` steps for one element. It ends early at a step that rejects it.
pub fn Walk.trail(self, document: Document, start: Size, taken: Size) -> List<Leg> {
  var legs = List<Leg>(), origins: List<Size> = [start]
  for index, step in @steps[..taken] {
    if origins.is_empty() { break }
    var seen = Set<Size>(), attempts = List<Attempt>()
    for at in origins.flat_map(origin => document.follow(step.link, origin)) {
      if seen.has(at) { continue }
      seen.add(at)
      attempts.push(Attempt { at, verdict: @results[index][at] })
    }

    legs.push(Leg { origins, attempts })
    origins = attempts.filter(attempt => attempt.verdict != :no).map(attempt => attempt.at)
  }

  legs
}
