// Reads a scrap of HTML with the browser's own parser, so that it's repaired just as it would be on
// a real page. The result is plain data: nothing in it is drawn, loaded or run.
import browser
import html
import ./rules/document { Document, Element }

// Returns none if the scrap has no tags.
pub fn read(scrap: Str) -> Document? {
  tags = html.tokens(scrap).filter_map(token => if token is :start(tag) { tag } else { none })
  source = surroundings((try tags.first()).name) + scrap
  body = parse_html("<!doctype html>{source}")
  page = frame("html", tags, [
    :element(frame("head", tags, head_of(source, body))),
    :element(frame("body", tags, body)),
  ])

  var tree = Document()
  add(edit tree, page, none, Set.of(tags.map(tag => tag.name)))
  tree
}

// Outside a table, the parser would throw these tags away.
table surroundings(first_tag: Str) -> Text {
  "tr" or "td" or "th" or "thead" or "tbody" or "tfoot" or "caption" or "colgroup" => "<table>"
  else => ""
}

// The parser only gives what's in the body, so the elements around that are rebuilt here.
fn frame(name: Str, tags: [html.Tag], children: [ParsedNode]) -> ParsedElement {
  attributes = tags.first_where(tag => tag.name == name)?.attributes else []
  ParsedElement { tag: name, attributes: Map.of(attributes, pair => pair), children }
}

// If the body is opened first, what belongs in the head turns up at the start of it.
fn head_of(source: Str, body: [ParsedNode]) -> List<ParsedNode> {
  everything = parse_html("<!doctype html><body>{source}").filter(node => node is :element(_))
  everything[..max(0, everything.size - body.count(node => node is :element(_)))]
}

fn add(edit tree: Document, parsed: ParsedElement, parent: Size?, written: Set<Text>) {
  is_in_html = if parent is some(index) { holds_html(tree.element(index)) } else { true }
  element = Element {
    tag: parsed.tag,
    attributes: parsed.attributes,
    text: parsed.children
      .filter_map(node => if node is :text(text) { text } else { none })
      .join(""),
    is_html: is_in_html and parsed.tag is not "svg" | "math",
    is_implied: not written.has(parsed.tag.lower_ascii()),
  }

  at = tree.add(element, parent)
  for child in parsed.children {
    if child is :element(inner) { add(edit tree, inner, at, written) }
  }
}

fn holds_html(element: Element) -> Bool {
  element.is_html or html.is_integration_tag(element.tag.lower_ascii())
}
