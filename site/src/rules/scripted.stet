// Names the custom elements that leave a step undecided, since a script could make them controls.
import ./document { Document }
import ./english { listed }
import ./selector { Step }
import ./tracing { causes_in }

// `open` has elements on which the step is undecided. Returns none if no script could change that.
pub fn reason(document: Document, step: Step, open: [Size]) -> Text? {
  if not document.nodes.any(node => node.element.is_custom()) { return none }
  tags = Set.of(culprits(document, step, open).map(at => "<{document.element(at).tag}>")).keys()
  if tags.is_empty() { return none }
  "A script could make the custom element {listed(tags, last_word: "or")} a form control, so :disabled and :enabled are undecided on it."
}

fn culprits(document: Document, step: Step, open: [Size]) -> List<Size> {
  require open.all(at => at < document.nodes.size)

  causes_in(document, step, :undecided, open).flat_map(cause => cause.tried_on)
}
