// Answers the tests that markup alone can decide.
import ./document { Document, Element, is_ascending }
import ./plain_text { words_of }
import ./position { Position }
import ./selector { Attribute, Fact }

// HTML has selectors ignore the case of these attributes' values.
const caseless_attributes = words_of("""
  accept accept-charset align alink axis bgcolor charset checked clear codetype color compact
  declare defer dir direction disabled enctype face frame hreflang http-equiv lang language link
  media method multiple nohref noresize noshade nowrap readonly rel rev rules scope scrolling
  selected shape target text type valign valuetype vlink
  """)

const controls = words_of("button fieldset input optgroup option select textarea")

pub fn holds(document: Document, fact: Fact, at: Size) -> Bool {
  node = document.nodes[at]
  element = node.element
  match fact {
    :anything => true
    :tag(name) => if element.is_html() {
      element.tag == name.lower_ascii()
    } else {
      element.tag == name
    }
    :id(name) => element.attribute("id") == name
    :class(name) => element.has_class(name)
    :attribute(wanted) => has_attribute(element, wanted)
    :position(wanted) => wanted.formula.picks(1 + passed_over(document, at, wanted).size)
    :only_child => peers(document, at, of_type: false).size == 1
    :only_of_type => peers(document, at, of_type: true).size == 1
    :root => node.parent is none
    :empty => node.children.is_empty() and element.text.is_empty()
    :any_link => is_link(element)
    :disabled => is_control(element) and is_disabled(document, at)
    :enabled => is_control(element) and not is_disabled(document, at)
  }
}

// Where this is true, markup alone can't decide the test after all.
pub fn needs_a_script(document: Document, fact: Fact, at: Size) -> Bool {
  fact is :disabled | :enabled and document.element(at).is_custom()
}

pub fn has_attribute(element: Element, wanted: Attribute) -> Bool {
  found = element.attribute(wanted.name) else return false
  ignores_case = wanted.ignores_case
    or (element.is_html() and caseless_attributes.has(wanted.name.lower_ascii()))
  value = if ignores_case { found.lower_ascii() } else { found }
  part = if ignores_case { wanted.value.lower_ascii() } else { wanted.value }
  match wanted.operator {
    :present => true
    :equals => value == part
    :word => words_of(value).has(part)
    :language => value == part or value.starts_with("{part}-")
    :prefix => not part.is_empty() and value.starts_with(part)
    :suffix => not part.is_empty() and value.ends_with(part)
    :substring => not part.is_empty() and value.contains(part)
  }
}

// The siblings that an element is counted among, including itself.
pub fn peers(document: Document, at: Size, of_type: Bool) -> List<Size> {
  claim every other: Size { result.has(other) == is_peer(document, at, other, of_type) }
  claim is_ascending(result)

  if not of_type { return document.family(at) }
  tag = document.element(at).tag
  document.family(at).filter(other => document.element(other).tag == tag)
}

pub spec fn is_peer(document: Document, at: Size, other: Size, of_type: Bool) -> Bool {
  document.share_a_parent(at, other)
    and (not of_type or document.nodes[other].element.tag == document.nodes[at].element.tag)
}

// The siblings that are counted before an element is, from whichever end the counting starts.
pub fn passed_over(document: Document, at: Size, position: Position) -> List<Size> {
  claim every other: Size {
    is_on_the_way = if position.from_end { other > at } else { other < at }
    result.has(other) == (is_on_the_way and is_peer(document, at, other, position.of_type))
  }

  // So none is counted twice.
  claim is_ascending(result)

  peers(document, at, position.of_type)
    .filter(other => if position.from_end { other > at } else { other < at })
}

fn is_link(element: Element) -> Bool {
  match element.namespace {
    :html => element.tag is "a" | "area" and element.attributes.has("href")
    :svg => element.tag == "a"
      and (element.attributes.has("href") or element.has_in_namespace("xlink:href"))
    :math => false
  }
}

pub fn is_control(element: Element) -> Bool { element.is_html() and controls.has(element.tag) }

// A control is disabled by its own attribute, or by a group that it's in.
fn is_disabled(document: Document, at: Size) -> Bool {
  element = document.element(at)
  if element.attributes.has("disabled") { return true }

  ancestors = document.follow(:ancestor, at)
  if element.tag is "option" | "optgroup" {
    nearest =
      ancestors.first_where(other => holds_options(document.element(other))) else return false
    return (element.tag, document.element(nearest).tag) is ("option", "optgroup") | (_, "select")
      and is_disabled(document, nearest)
  }

  ancestors.any(ancestor => {
    group = document.element(ancestor)
    group.is_named("fieldset")
      and group.attributes.has("disabled")
      and not is_in_legend(document, ancestor, ancestors)
  })
}

// An option or a group belongs only to the nearest of these around it.
fn holds_options(element: Element) -> Bool {
  element.is_html() and element.tag is "datalist" | "optgroup" | "option" | "select"
}

// What's in a fieldset's first legend stays enabled.
fn is_in_legend(document: Document, fieldset: Size, ancestors: [Size]) -> Bool {
  children = document.nodes[fieldset].children
  legend = children.first_where(child => document.element(child).is_named("legend"))
  legend is some(found) and ancestors.has(found)
}
