// Matches a selector against one element. A sheet has too many selectors to try each on the whole
// sample, so this only visits the elements that a route from that one can reach.
import ./bounds { Slant }
import ./document { Document }
import ./facts
import ./matching { match_in_rule }
import ./meaning { World, agrees, applies, reaches }
import ./position { Position }
import ./refusal { may_be_dropped, may_be_refused }
import ./selector { Link, Selector, Step }
import ./verdict { Verdict }

pub fn verdict_on(document: Document, selectors: [Selector], index: Size, at: Size) -> Verdict {
  require at < document.nodes.size
  claim if match_in_rule(document, selectors, index) returns verdicts { result == verdicts[at] }
  claim every world: World {
    agrees(result, applies(document, selectors, index, world, at))
  }

  steps = selectors[index].steps
  prove every world: World { bounds.brackets(document, steps, false, world, at) } by {
    bounds.readings_bracket_the_truth(document, steps, false, world, at)
  }

  if not selected(document, steps, false, :lenient, [at]).has(at) { return :no }
  is_sure =
    not may_be_dropped(selectors) and selected(document, steps, false, :strict, [at]).has(at)
  if is_sure { :yes } else { :undecided }
}

pub spec fn are_elements(document: Document, places: [Size]) -> Bool {
  every at in places { at < document.nodes.size }
}

// Those of `starts` from which a route passes all the steps.
pub fn selected(
  document: Document,
  steps: [Step],
  is_relative: Bool,
  slant: Slant,
  starts: [Size],
) -> List<Size> {
  proved require are_elements(document, starts)
  claim every at: Size {
    result.has(at) == (starts.has(at) and bounds.selects(document, steps, is_relative, slant, at))
  }

  if steps.is_empty() or starts.is_empty() { return starts }
  step = steps[0]
  reached = relatives(document, step.link, is_relative, starts)

  // Brackets can take a long search, so they're only tried on what passes the other steps.
  ends = if step.arguments.is_empty() {
    selected(document, steps[1..], is_relative, slant, passing(document, step, slant, reached))
  } else {
    passing(document, step, slant, selected(document, steps[1..], is_relative, slant, reached))
  }

  prove every at in starts {
    bounds.selects(document, steps, is_relative, slant, at)
      == any end in ends { reaches(document, step.link, is_relative, at, end) }
  }

  if ends.is_empty() or step.link == :same { return ends }
  if starts is [only] {
    prove reaches(document, step.link, is_relative, only, ends[0])
    return starts
  }

  origins = Set.of(relatives(document, step.link, not is_relative, ends))
  starts.filter(at => origins.has(at))
}

// Those of `candidates` that pass a step's own test.
pub fn passing(document: Document, step: Step, slant: Slant, candidates: [Size]) -> List<Size> {
  proved require are_elements(document, candidates)
  claim every at: Size {
    result.has(at) == (candidates.has(at) and bounds.passes(document, step, slant, at))
  }

  if candidates.is_empty() or (slant == :strict and may_be_refused(step)) { return [] }
  match step.test {
    :fact(fact) => candidates.filter(at => if facts.needs_a_script(document, fact, at) {
      slant == :lenient
    } else {
      facts.holds(document, fact, at)
    })
    :any_of | :weightless | :has =>
      chosen(document, step.arguments, step.test == :has, slant, candidates).keys()
    :none_of => {
      reversed = if slant == :lenient { Slant.strict } else { Slant.lenient }
      ruled_out = chosen(document, step.arguments, false, reversed, candidates)
      candidates.filter(at => not ruled_out.has(at))
    }
    :undecided(_) => if slant == :lenient { candidates } else { [] }
    :position_among(position) => {
      listed = chosen(document, step.arguments, false, slant, candidates)
      candidates.filter(
        at => listed.has(at) and has_place(document, step.arguments, position, slant, at)
      )
    }
  }
}

// A place is in doubt if a sibling on the way to it may or may not count.
fn has_place(
  document: Document,
  choices: [Selector],
  position: Position,
  slant: Slant,
  at: Size,
) -> Bool {
  spec siblings = facts.passed_over(document, at, position)
  spec is_in_doubt = any other in siblings {
    bounds.any_selects(document, choices, false, :lenient, other)
      != bounds.any_selects(document, choices, false, :strict, other)
  }

  claim if is_in_doubt {
    result == (slant == :lenient)
  } else {
    result == position.formula.picks(
      1 + siblings.count(other => bounds.any_selects(document, choices, false, :strict, other))
    )
  }

  passed = facts.passed_over(document, at, position)
  sure = chosen(document, choices, false, :strict, passed)
  possible = chosen(document, choices, false, :lenient, passed)
  if passed.any(other => possible.has(other) != sure.has(other)) { return slant == :lenient }
  position.formula.picks(1 + passed.count(other => sure.has(other)))
}

// Those of `candidates` that match one of the choices in a pair of brackets.
fn chosen(
  document: Document,
  choices: [Selector],
  is_relative: Bool,
  slant: Slant,
  candidates: [Size],
) -> Set<Size> {
  proved require are_elements(document, candidates)
  claim every at: Size {
    result.has(at)
      == (candidates.has(at) and bounds.any_selects(document, choices, is_relative, slant, at))
  }

  var found = Set<Size>()
  for choice in choices {
    for at in selected(document, choice.steps, is_relative, slant, candidates) { found.add(at) }
  }

  found
}

// All that the link leads to from any of `origins`. In :has() it's followed the other way.
pub fn relatives(document: Document, link: Link, is_relative: Bool, origins: [Size]) -> List<Size> {
  proved require are_elements(document, origins)
  claim are_elements(document, result)
  claim every to: Size {
    result.has(to) == any from in origins { reaches(document, link, is_relative, from, to) }
  }

  if link == :same { return origins }
  if is_relative { return document.followers(link, origins) }
  if origins is [only] { document.follow(link, only) } else { document.follow_all(link, origins) }
}
