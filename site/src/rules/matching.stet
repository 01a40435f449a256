// Matches a selector against every element at once. Each list of verdicts here has one for each
// element, so nothing is ever tried twice, however many routes lead to it.
import ./bounds { Slant, clears }
import ./document { Document }
import ./facts
import ./meaning {
  World, agrees, any_selects, applies, are_decidable_in, is_decidable_in, is_decidable_on, passes,
  reaches, selects,
}
import ./position { Position }
import ./refusal { may_be_dropped, may_be_refused }
import ./selector { Link, Selector, Step, Test }
import ./verdict { Verdict, both, ceiling, decided, either, opposite }

// However the undecided parts turn out, each yes and each no among these results is right. And a
// result is only left open if the step has such a part, and its two readings differ.
pub spec fn is_sound(document: Document, step: Step, results: [Verdict]) -> Bool {
  are_right = every world: World {
    every at, verdict in results { agrees(verdict, passes(document, step, world, at)) }
  }

  are_exact = every slant: Slant {
    every at, verdict in results {
      clears(verdict, slant) == bounds.passes(document, step, slant, at)
    }
  }

  are_decided = every at, verdict in results {
    verdict != :undecided or not is_decidable_on(document, step, at)
  }

  results.size == document.nodes.size and are_right and are_exact and are_decided
}

pub spec fn has_no_undecided(verdicts: [Verdict]) -> Bool {
  every verdict in verdicts { verdict != :undecided }
}

// Says whether each element passes a step's own test, wherever its link leads.
pub fn test_each(document: Document, step: Step) -> List<Verdict> {
  claim is_sound(document, step, result)
  claim if step.test is :undecided(_) {
    every verdict in result { verdict == :undecided }
  }

  inner = match_any(document, step.arguments, is_relative: step.test == :has)
  best = ceiling(may_be_refused(step))
  List.filled_by(document.nodes.size, at => both(best, test_one(document, step.test, inner, at)))
}

// `inner` says which elements match a selector in the test's brackets.
fn test_one(document: Document, test: Test, inner: [Verdict], at: Size) -> Verdict {
  match test {
    :fact(fact) if facts.needs_a_script(document, fact, at) => :undecided
    :fact(fact) => decided(facts.holds(document, fact, at))
    :any_of | :weightless | :has => inner[at]
    :none_of => opposite(inner[at])
    :position_among(position) => both(inner[at], has_place(document, position, inner, at))
    :undecided(_) => :undecided
  }
}

// An element's place is only known if each sibling on the way to it is known to count or not.
fn has_place(document: Document, position: Position, counts: [Verdict], at: Size) -> Verdict {
  passed = facts.passed_over(document, at, position)
  if passed.any(other => counts[other] == :undecided) { return :undecided }
  decided(position.formula.picks(1 + passed.count(other => counts[other] == :yes)))
}

// The verdicts for one of a rule's selectors, which stands or falls with the rest of its list.
pub fn match_in_rule(document: Document, selectors: [Selector], index: Size) -> List<Verdict> {
  claim result.size == document.nodes.size
  claim every world: World {
    every at, verdict in result {
      agrees(verdict, applies(document, selectors, index, world, at))
    }
  }

  claim every slant: Slant {
    every at, verdict in result {
      clears(verdict, slant)
        == (bounds.selects(document, selectors[index].steps, false, slant, at)
          and (slant == :lenient or not may_be_dropped(selectors)))
    }
  }

  claim if are_decidable_in(document, selectors) { has_no_undecided(result) }

  steps = selectors[index].steps
  best = ceiling(may_be_dropped(selectors))
  take_steps(document, steps, test_steps(document, steps)).map(verdict => both(best, verdict))
}

// The verdicts for the choices in a pair of brackets.
pub fn match_any(
  document: Document,
  selectors: [Selector],
  is_relative: Bool = false,
) -> List<Verdict> {
  claim result.size == document.nodes.size
  claim every world: World {
    every at, verdict in result {
      agrees(verdict, any_selects(document, selectors, is_relative, world, at))
    }
  }

  claim every slant: Slant {
    every at, verdict in result {
      clears(verdict, slant) == bounds.any_selects(document, selectors, is_relative, slant, at)
    }
  }

  claim if are_decidable_in(document, selectors) { has_no_undecided(result) }

  var best = List.filled(document.nodes.size, Verdict.no)
  for selector in selectors {
    found = take_steps(document, selector.steps, test_steps(document, selector.steps), is_relative)
    best = List.filled_by(best.size, at => either(best[at], found[at]))
  }

  best
}

pub fn test_steps(document: Document, steps: [Step]) -> List<List<Verdict>> {
  claim result.size == steps.size
  claim every index, step in steps { is_sound(document, step, result[index]) }

  var results = List<List<Verdict>>()
  for step in steps { results.push(test_each(document, step)) }
  results
}

// Says whether each element can be the start of a route that passes all the steps. `results` is
// what `test_steps` gave for them.
pub fn take_steps(
  document: Document,
  steps: [Step],
  results: [List<Verdict>],
  is_relative: Bool = false,
) -> List<Verdict> {
  proved require results.size == steps.size
  proved require every index, step in steps { is_sound(document, step, results[index]) }
  claim result.size == document.nodes.size
  claim every world: World {
    every at, verdict in result {
      agrees(verdict, selects(document, steps, is_relative, world, at))
    }
  }

  // The verdict is exact, so an undecided part never shelters an element that fails another step.
  claim every slant: Slant {
    every at, verdict in result {
      clears(verdict, slant) == bounds.selects(document, steps, is_relative, slant, at)
    }
  }

  claim if every step in steps { is_decidable_in(document, step) } { has_no_undecided(result) }

  var onward = List.filled(document.nodes.size, Verdict.yes)
  for index, step in reverse steps {
    // Working back from the last step, `onward` says where the rest of a route can start.
    invariant every world: World {
      every at, verdict in onward {
        agrees(verdict, selects(document, steps[index..], is_relative, world, at))
      }
    }

    invariant every slant: Slant {
      every at, verdict in onward {
        clears(verdict, slant) == bounds.selects(document, steps[index..], is_relative, slant, at)
      }
    }

    accepted = List.filled_by(onward.size, at => both(results[index][at], onward[at]))
    onward = if is_relative {
      look_ahead(document, step.link, accepted)
    } else {
      look_back(document, step.link, accepted)
    }
  }

  onward
}

// One relative that says yes is enough, and a rejection takes a no from every one of them.
spec fn is_best(
  document: Document,
  link: Link,
  is_relative: Bool,
  verdicts: [Verdict],
  at: Size,
  best: Verdict,
) -> Bool {
  one_accepts = any other, verdict in verdicts {
    reaches(document, link, is_relative, at, other) and verdict == :yes
  }

  one_may_accept = any other, verdict in verdicts {
    reaches(document, link, is_relative, at, other) and verdict != :no
  }

  (best == :yes) == one_accepts and (best != :no) == one_may_accept
}

// Gives each element the best verdict among those that the link leads to from it.
fn look_back(document: Document, link: Link, verdicts: [Verdict]) -> List<Verdict> {
  require verdicts.size == document.nodes.size
  claim result.size == verdicts.size
  claim every at, verdict in result { is_best(document, link, false, verdicts, at, verdict) }

  List.filled_by(verdicts.size, at => best_relative(document, link, verdicts, at))
}

fn best_relative(document: Document, link: Link, verdicts: [Verdict], at: Size) -> Verdict {
  require at < verdicts.size and verdicts.size == document.nodes.size
  claim is_best(document, link, false, verdicts, at, result)

  relatives = document.follow(link, at)
  if relatives.any(other => verdicts[other] == :yes) { return :yes }
  if relatives.all(other => verdicts[other] == :no) { :no } else { :undecided }
}

// The same for :has(), whose links point the other way: to children, descendants and later
// siblings.
fn look_ahead(document: Document, link: Link, verdicts: [Verdict]) -> List<Verdict> {
  require verdicts.size == document.nodes.size
  claim result.size == verdicts.size
  claim every at, verdict in result { is_best(document, link, true, verdicts, at, verdict) }

  var best = List.filled(verdicts.size, Verdict.no)
  for other, verdict in verdicts {
    invariant every at, found in best {
      is_best(document, link, true, verdicts[..other], at, found)
    }

    raise(edit best, document.follow(link, other), verdict)
  }

  best
}

fn raise(edit best: List<Verdict>, places: [Size], verdict: Verdict) {
  claim best.size == (old best).size
  claim every at, was in old best {
    best[at] == if places.has(at) { either(was, verdict) } else { was }
  }

  for at in places { best[at] = either(best[at], verdict) }
}
