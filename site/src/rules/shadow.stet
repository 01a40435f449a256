// Which templates a real page turns into shadow roots. The parser that the browser lends keeps all.
import ./document { Element }
import ./frame { Branch, Piece }
import ./plain_text { words_of }
import ./stand_ins { Swap, lookalikes, mark_of }

const built_in_hosts = words_of(
  "article aside blockquote body div footer h1 h2 h3 h4 h5 h6 header main nav p section span"
)

const formatting_tags = words_of("a b big code em font i nobr s small strike strong tt u")

// Leaves out any that comes straight after a tag such as <a>, which would be slow to rule out
// later.
pub fn candidates(source: Str, pieces: [Piece]) -> List<Swap> {
  templates = lookalikes(source, ["template"])
  if templates.is_empty() or not source.lower_ascii().contains("shadowrootmode") { return [] }

  formatting = pieces.filter(piece => piece.token is :start(tag) and formatting_tags.has(tag.name))
  ends = Set.of(formatting.map(piece => piece.end))
  templates.filter(swap => not ends.has(source[..swap.at].trim_end().size))
}

pub fn can_host(element: Element) -> Bool {
  element.is_custom() or (element.is_html() and built_in_hosts.has(element.tag))
}

// The marks of the children that ask to be a shadow root.
pub fn offers(parent: Branch) -> List<Int> {
  parent.children.filter_map(child => {
    if not child.element.is_named("template") { return none }
    mode = (try child.element.attribute("shadowrootmode")).lower_ascii()
    if mode is "open" | "closed" { mark_of(child.element) } else { none }
  })
}

// To mend `<b><p>…</b>`, the parser wraps the children of the <p> in a new <b>. So these may have
// been children too, when they were read.
pub fn wrapped_offers(parent: Branch) -> List<Int> {
  first = parent.children.first() else return []
  if formatting_tags.has(first.element.tag) { wrapped_offers(first) + offers(first) } else { [] }
}

pub fn has_root(branch: Branch) -> Bool {
  (can_host(branch.element) and not offers(branch).is_empty()) or branch.children.any(has_root)
}

pub fn remove_roots(edit branch: Branch, marks: Set<Int>) {
  branch.children.retain(child => not (mark_of(child.element) is some(at) and marks.has(at)))
  for edit child in branch.children { remove_roots(edit child, marks) }
}
