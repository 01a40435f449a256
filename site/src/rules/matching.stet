// Matches a selector against every element at once. Each list of verdicts here has one for each
// element, so nothing is ever tried twice, however many routes lead to it.
import ./document { Document }
import ./facts
import ./position { Position }
import ./selector { Link, Selector, Step, Test }
import ./verdict { Verdict, both, decided, either, opposite }

// Says whether each element passes a step's own test, wherever its link leads.
pub fn test_each(document: Document, step: Step) -> List<Verdict> {
  inner = match_any(document, step.arguments, is_relative: step.test == :has)
  List.filled_by(document.nodes.size, at => test_one(document, step.test, inner, at))
}

// `inner` says which elements match a selector in the test's brackets.
fn test_one(document: Document, test: Test, inner: [Verdict], at: Size) -> Verdict {
  match test {
    :fact(fact) => decided(facts.holds(document, fact, at))
    :any_of | :weightless | :has => inner[at]
    :none_of => opposite(inner[at])
    :position_among(position) => both(inner[at], has_place(document, position, inner, at))
    :undecided(_) => :undecided
  }
}

// An element's place is only known if each sibling on the way to it is known to count or not.
fn has_place(document: Document, position: Position, counts: [Verdict], at: Size) -> Verdict {
  passed = facts.passed_over(document, at, position)
  if passed.any(other => counts[other] == :undecided) { return :undecided }
  decided(position.formula.picks(1 + passed.count(other => counts[other] == :yes)))
}

pub fn match_any(
  document: Document,
  selectors: [Selector],
  is_relative: Bool = false,
) -> List<Verdict> {
  var best = List.filled(document.nodes.size, Verdict.no)
  for selector in selectors {
    found = take_steps(document, selector.steps, test_steps(document, selector.steps), is_relative)
    best = List.filled_by(best.size, at => either(best[at], found[at]))
  }

  best
}

pub fn test_steps(document: Document, steps: [Step]) -> List<List<Verdict>> {
  var results = List<List<Verdict>>()
  for step in steps { results.push(test_each(document, step)) }
  results
}

// Says whether each element can be the start of a route that passes all the steps. `results` is
// what `test_steps` gave for them.
pub fn take_steps(
  document: Document,
  steps: [Step],
  results: [List<Verdict>],
  is_relative: Bool = false,
) -> List<Verdict> {
  var onward = List.filled(document.nodes.size, Verdict.yes)
  for index, step in reverse steps {
    accepted = List.filled_by(onward.size, at => both(results[index][at], onward[at]))
    onward = if is_relative {
      look_ahead(document, step.link, accepted)
    } else {
      look_back(document, step.link, accepted)
    }
  }

  onward
}

// Gives each element the best verdict among those that the link leads to from it.
fn look_back(document: Document, link: Link, verdicts: [Verdict]) -> List<Verdict> {
  List.filled_by(verdicts.size, at => best_relative(document, link, verdicts, at))
}

fn best_relative(document: Document, link: Link, verdicts: [Verdict], at: Size) -> Verdict {
  relatives = document.follow(link, at)
  if relatives.any(other => verdicts[other] == :yes) { return :yes }
  if relatives.all(other => verdicts[other] == :no) { :no } else { :undecided }
}

// The same for :has(), whose links point the other way: to children, descendants and later
// siblings.
fn look_ahead(document: Document, link: Link, verdicts: [Verdict]) -> List<Verdict> {
  var best = List.filled(verdicts.size, Verdict.no)
  for other, verdict in verdicts {
    for at in document.follow(link, other) { best[at] = either(best[at], verdict) }
  }

  best
}
