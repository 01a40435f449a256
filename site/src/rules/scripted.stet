// Traces an undecided verdict to the custom elements that a script could make form controls.
import ./document { Document }
import ./english { listed }
import ./facts
import ./matching { match_any, test_each }
import ./selector { Link, Selector, Step }
import ./verdict { both }

// `open` has elements on which the step is undecided. Returns none if no script could change that.
pub fn reason(document: Document, step: Step, open: [Size]) -> Text? {
  if not document.nodes.any(node => node.element.is_custom()) { return none }
  tags = Set.of(causes(document, step, open).map(at => "<{document.element(at).tag}>")).keys()
  if tags.is_empty() { return none }
  "A script could make the custom element {listed(tags, last_word: "or")} a form control, so :disabled and :enabled are undecided on it."
}

fn causes(document: Document, step: Step, open: [Size]) -> List<Size> {
  if open.is_empty() or step.test is :undecided(_) { return [] }
  if step.test is :fact(fact) {
    return open.filter(at => facts.needs_a_script(document, fact, at))
  }

  var asked = Set.of(open)
  if step.test is :position_among(position) {
    for at in open {
      for sibling in facts.passed_over(document, at, position) { asked.add(sibling) }
    }
  }

  is_relative = step.test == :has
  inner = match_any(document, step.arguments, is_relative)
  starts = asked.keys().filter(at => inner[at] == :undecided)
  step.arguments.flat_map(choice => causes_along(document, choice, is_relative, starts))
}

// Follows only the routes that might get to the end of the choice, but aren't sure to.
fn causes_along(
  document: Document,
  choice: Selector,
  is_relative: Bool,
  starts: [Size],
) -> List<Size> {
  var found = List<Size>(), reached: List<Size> = starts
  for index, step in choice.steps {
    own = test_each(document, step)
    rest = Selector { ..choice, steps: choice.steps[index + 1..] }
    onward = match_any(document, [rest], is_relative)
    reached = relatives(document, step.link, is_relative, reached)
      .filter(at => both(own[at], onward[at]) == :undecided)
    found.append(causes(document, step, reached.filter(at => own[at] == :undecided)))
  }

  found
}

fn relatives(document: Document, link: Link, is_relative: Bool, origins: [Size]) -> List<Size> {
  if not is_relative { return document.follow_all(link, origins) }
  wanted = Set.of(origins)
  List
    .filled_by(document.nodes.size, at => Size(at))
    .filter(at => document.follow(link, at).any(other => wanted.has(other)))
}
