// Takes a selector's steps one at a time, to find where each element drops out.
import ./bounds
import ./document { Document }
import ./matching { has_no_undecided, is_sound, take_steps, test_steps }
import ./meaning { World, agrees, applies, are_decidable, is_decidable_in, is_dropped, selects }
import ./refusal { may_be_dropped }
import ./selector { Selector, Step }
import ./verdict { Verdict, both, ceiling }

part walk_trail

// A walk through the selector at `index` in a rule's list. `stages[n]` has every element's verdict
// once n steps have been taken, and `results[n]` has every element's answer to the test in
// `steps[n]`. `is_at_risk` says that a browser may drop the rule.
pub type Walk {
  pub readonly document: Document,
  pub readonly selectors: List<Selector>,
  pub readonly index: Size,
  pub readonly steps: List<Step>,
  pub readonly stages: List<List<Verdict>>,
  pub readonly results: List<List<Verdict>>,
  pub readonly is_at_risk: Bool,
}
  claim @index < @selectors.size and @steps == @selectors[@index].steps
  claim @is_at_risk == any world: World { is_dropped(@selectors, world) }
  claim @results.size == @steps.size and @stages.size == @steps.size + 1
  claim every index, step in @steps { is_sound(@document, step, @results[index]) }
  claim every taken, stage in @stages { is_right(@document, @steps[..taken], stage) }
  claim every taken, stage in @stages {
    is_exact(@document, @steps[..taken], @is_at_risk and taken == @steps.size, stage)
  }
  claim every world: World {
    every at, verdict in @stages[@steps.size] {
      agrees(verdict, applies(@document, @selectors, @index, world, at))
    }
  }

pub fn Walk.new(document: Document, selectors: [Selector], index: Size = 0) -> Walk {
  claim identical(result.document, document)
    and result.selectors == selectors
    and result.index == index

  // Nothing is undecided before an undecided part is reached, unless the whole rule is in doubt.
  claim every taken, stage in result.stages {
    has_no_undecided(stage)
      or (taken == result.steps.size and result.is_at_risk)
      or any step in result.steps[..taken] { not is_decidable_in(document, step) }
  }

  claim if are_decidable(selectors) { not result.is_at_risk }

  steps = selectors[index].steps
  results = test_steps(document, steps)
  var stages = List<List<Verdict>>()
  for taken in 0..steps.size {
    stages.push(take_steps(document, steps[..taken], results[..taken]))
  }

  is_at_risk = may_be_dropped(selectors)
  stages.push(take_steps(document, steps, results).map(found => both(ceiling(is_at_risk), found)))
  Walk { document, selectors, index, steps, stages, results, is_at_risk }
}

spec fn is_right(document: Document, steps: [Step], stage: [Verdict]) -> Bool {
  never_lies = every world: World {
    every at, verdict in stage { agrees(verdict, selects(document, steps, false, world, at)) }
  }

  stage.size == document.nodes.size and never_lies
}

spec fn is_exact(document: Document, steps: [Step], is_at_risk: Bool, stage: [Verdict]) -> Bool {
  every at, verdict in stage {
    (verdict != :no) == bounds.selects(document, steps, false, :lenient, at)
      and (verdict == :yes)
        == (bounds.selects(document, steps, false, :strict, at) and not is_at_risk)
  }
}

// An element that one step rejects can't be matched by taking the rest.
pub proof fn rejection_is_final(
  document: Document,
  steps: [Step],
  taken: Size,
  world: World,
  at: Size,
) {
  require taken <= steps.size
  claim if selects(document, steps, false, world, at) {
    selects(document, steps[..taken], false, world, at)
  }

  if taken > 0 {
    prove every other in 0..document.nodes.size {
      if selects(document, steps[1..], false, world, other) {
        selects(document, steps[..taken][1..], false, world, other)
      }
    } by {
      rejection_is_final(document, steps[1..], taken - 1, world, other)
    }
  }
}

// The index of the step that rejected the element, if it's among the first `taken`.
pub fn Walk.rejection(self, at: Size, taken: Size) -> Size? {
  require taken < @stages.size and at < @document.nodes.size
  claim never panics
  claim every count in 1..=(result else taken) { @stages[count][at] != :no }
  claim if result is some(index) { index < taken and @stages[index + 1][at] == :no }

  // An element that's out never comes back.
  claim (result is not none) == (@stages[taken][at] == :no)

  for index in 0..taken {
    if @stages[index + 1][at] == :no {
      proof bounds.fewer_steps_select_more(@document, @steps[..taken], index + 1, at)
      return index
    }
  }

  none
}

pub fn Walk.count(self, taken: Size, verdict: Verdict) -> Size {
  claim result == @stages[taken].count_of(verdict)

  @stages[taken].count(found => found == verdict)
}
