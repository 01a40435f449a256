// Traces a doubt to the parts that cause it, by following routes through a selector's steps and
// into their brackets.
import ./document { Document }
import ./facts
import ./matching { match_any, test_each }
import ./one_element { are_elements, passing, relatives, selected }
import ./selector { Selector, Step }
import ./verdict { both }

// Which routes to follow. The two also ask different matchers, for the sake of speed.
pub type Routes =
  // All that might get to the end. A rule's doubts need these, since a part that can't change the
  // match can still change the score. A sheet has thousands of rules and one picked element, so
  // one_element.stet judges them.
  | possible
  // Only those that aren't sure to, since the inspector explains a verdict and nothing else. It has
  // one step and maybe thousands of elements, so matching.stet judges them all at once.
  | undecided

// An undecided part, with its `source` and `start` as in its Step. If it's only undecided for want
// of a script, `tried_on` has its suspects. On undecided routes, those are all custom elements.
pub data Cause { source: Text, start: Size, tried_on: List<Size> = [] }

// The causes on the routes from `starts`, in the order that they're met.
pub fn causes_along(
  document: Document,
  selector: Selector,
  is_relative: Bool,
  routes: Routes,
  starts: [Size],
) -> List<Cause> {
  proved require are_elements(document, starts)

  var causes = List<Cause>(), reached: List<Size> = starts
  for index, step in selector.steps {
    if reached.is_empty() { break }
    tried = relatives(document, step.link, is_relative, reached)
    rest = selector.steps[index + 1..]
    found = match routes {
      :possible => {
        onward = selected(document, rest, is_relative, :lenient, tried)
        reached = passing(document, step, :lenient, onward)
        causes_in(document, step, routes, reached)
      }
      :undecided => {
        own = test_each(document, step)
        onward = match_any(document, [Selector { ..selector, steps: copy rest }], is_relative)
        reached = tried.filter(at => both(own[at], onward[at]) == :undecided)
        causes_in(document, step, routes, reached.filter(at => own[at] == :undecided))
      }
    }

    causes.append(found)
  }

  causes
}

// The causes in one step's own test, as it's tried on `suspects`.
pub fn causes_in(document: Document, step: Step, routes: Routes, suspects: [Size]) -> List<Cause> {
  proved require are_elements(document, suspects)

  if suspects.is_empty() { return [] }
  if step.test is :undecided(_) { return [Cause { source: step.source, start: step.start }] }
  if step.test is :fact(fact) {
    if not suspects.any(at => facts.needs_a_script(document, fact, at)) { return [] }
    return [Cause { source: step.source, start: step.start, tried_on: suspects }]
  }

  var asked = asked_about(document, step, suspects)
  is_relative = step.test == :has
  if routes == :undecided {
    inner = match_any(document, step.arguments, is_relative)
    asked.retain(at => inner[at] == :undecided)
  }

  step.arguments.flat_map(choice => causes_along(document, choice, is_relative, routes, asked))
}

// The elements that a step's brackets are tried on. Counting a place tries them on siblings too.
fn asked_about(document: Document, step: Step, suspects: [Size]) -> List<Size> {
  claim if are_elements(document, suspects) { are_elements(document, result) }

  var asked = Set.of(suspects)
  if step.test is :position_among(position) {
    for at in suspects {
      for sibling in facts.passed_over(document, at, position) { asked.add(sibling) }
    }
  }

  asked.keys()
}
