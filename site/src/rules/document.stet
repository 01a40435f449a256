// The sample's elements, in the order that they're written. Each is known by its index.
import ./plain_text { words_of }
import ./selector { Link }

// In SVG and MathML, HTML's parser puts these attributes in a namespace.
const namespaced_attributes = words_of("""
  xlink:actuate xlink:arcrole xlink:href xlink:role xlink:show xlink:title xlink:type xml:lang
  xml:space xmlns xmlns:xlink
  """)

// SVG and MathML had these names first, so no custom element can.
const reserved_names = words_of("""
  annotation-xml color-profile font-face font-face-format font-face-name font-face-src font-face-uri
  missing-glyph
  """)

pub type Namespace = html | svg | math

pub data Element {
  tag: Text,
  namespace: Namespace = :html,
  attributes: Map<Text, Text> = Map(),
  text: Text = "",           // the text that's directly inside it
  is_implied: Bool = false,  // true if the browser added it to what was written
}

// Elsewhere, the case of a name matters.
pub fn Element.is_html(self) -> Bool { @namespace == :html }

pub fn Element.is_named(self, name: Str) -> Bool { @is_html() and @tag == name }

// Whether a script could define an element of this name.
pub fn Element.is_custom(self) -> Bool {
  @is_html() and @tag.has('-') and not reserved_names.has(@tag)
}

// The attribute that a selector with no namespace finds by this name.
pub fn Element.attribute(self, name: Str) -> Text? {
  if @has_in_namespace(name) { return none }
  if @is_html() { @attributes.get(name.lower_ascii()) } else { @attributes.get(name) }
}

pub fn Element.has_in_namespace(self, name: Str) -> Bool {
  not @is_html() and namespaced_attributes.has(name) and @attributes.has(name)
}

pub fn Element.classes(self) -> List<Text> { words_of(@attribute("class") else "") }

// A sheet asks this of each rule, so the classes are only split if the name is somewhere among
// them.
pub fn Element.has_class(self, name: Str) -> Bool {
  @attributes.get("class") is some(classes)
    and classes.contains(name)
    and words_of(classes).has(name)
}

// An element, with its place in the tree. `previous` is the sibling just before it.
pub data Node { element: Element, parent: Size?, previous: Size?, children: List<Size> = [] }

pub type Document { pub readonly nodes: List<Node> }
  // Links only point backward, so every walk along them comes to an end.
  claim every at, node in @nodes { is_before(node.parent, at) and is_before(node.previous, at) }
  // There's one root, which comes first.
  claim every at, node in @nodes { (node.parent is none) == (at == 0) }
  // The parents alone settle the other links, so the three can't disagree.
  claim every at, node in @nodes { are_children(@nodes, at, node.children) }
  claim every at, node in @nodes { is_last_child(@nodes, node.parent, at, node.previous) }

// Whether these are just the nodes that have that parent, each once and in order.
spec fn are_children(nodes: [Node], parent: Size, children: [Size]) -> Bool {
  are_its_own = every child in children { child < nodes.size and nodes[child].parent == parent }
  are_all = every at, node in nodes {
    if node.parent == parent { children.has(at) }
  }

  are_its_own and are_all and is_ascending(children)
}

// Whether `last` is the last child of that parent among the nodes before `end`.
spec fn is_last_child(nodes: [Node], parent: Size?, end: Size, last: Size?) -> Bool {
  is_child = if last is some(at) { at < nodes.size and nodes[at].parent == parent } else { true }
  is_child and every at, node in nodes {
    if at < end and node.parent == parent { last is some(latest) and at <= latest }
  }
}

pub spec fn is_ascending(places: [Size]) -> Bool {
  every later in 0..places.size {
    every earlier in 0..later { places[earlier] < places[later] }
  }
}

spec fn is_before(other: Size?, at: Int) -> Bool {
  if other is some(index) { index < at } else { true }
}

pub fn Document.new() -> Document { Document { nodes: [] } }

pub fn Document.element(self, at: Size) -> read Element { @nodes[at].element }

// Adds an element as the last child of `parent`, and returns its index. Only the first has none.
pub fn Document.add(edit self, take element: Element, parent: Size?) -> Size {
  require (parent is none) == @nodes.is_empty()
  claim result == (old @nodes).size and @nodes.size == result + 1
  claim @nodes[result].parent == parent and identical(@nodes[result].element, old element)
  claim every at, was in old @nodes {
    @nodes[at].parent == was.parent and identical(@nodes[at].element, was.element)
  }

  at = @nodes.size
  previous = @nodes.find_last_where(node => node.parent == parent)
  if parent is some(index) { @nodes[index].children.push(at) }
  @nodes.push(Node { element, parent, previous })
  at
}

// The children of an element's parent, which include the element itself.
pub fn Document.family(self, at: Size) -> List<Size> {
  claim every other: Size { result.has(other) == @share_a_parent(at, other) }
  claim is_ascending(result)

  parent = @nodes[at].parent else return [at]
  @nodes[parent].children
}

pub spec fn Document.share_a_parent(self, a: Size, b: Size) -> Bool {
  a < @nodes.size and b < @nodes.size and @nodes[a].parent == @nodes[b].parent
}

// What each combinator means.
pub spec fn Document.leads(self, link: Link, from: Size, to: Size) -> Bool {
  match link {
    :same => to == from
    :parent => @nodes.get(from) is some(node) and node.parent == to
    :previous => @nodes.get(from) is some(node) and node.previous == to
    :ancestor => @is_inside(from, to)
    :earlier => @comes_after(from, to)
  }
}

pub spec fn Document.is_inside(self, inner: Size, outer: Size) -> Bool {
  decreases inner

  node = @nodes.get(inner) else return false
  node.parent is some(parent) and (parent == outer or @is_inside(parent, outer))
}

pub spec fn Document.comes_after(self, later: Size, earlier: Size) -> Bool {
  decreases later

  node = @nodes.get(later) else return false
  node.previous is some(previous) and (previous == earlier or @comes_after(previous, earlier))
}

// `~` follows the `previous` links, and so reaches just the earlier children of the same parent.
pub proof fn siblings_share_a_parent(document: Document, later: Size, earlier: Size) {
  decreases later
  claim document.comes_after(later, earlier)
    == (earlier < later and document.share_a_parent(later, earlier))

  if document.nodes.get(later)?.previous is some(previous) {
    siblings_share_a_parent(document, previous, earlier)
  }
}

// Returns every element that the link leads to, with the nearest first.
pub fn Document.follow(self, link: Link, from: Size) -> List<Size> {
  require from < @nodes.size
  claim every to: Size { result.has(to) == @leads(link, from, to) }
  claim every to in result { to <= from }

  if link == :same { return [from] }

  var found = List<Size>(), at = from
  while @nodes[at].neighbor(link) is some(next) {
    invariant every to: Size {
      @leads(link, from, to) == (found.has(to) or @leads(link, at, to))
    }

    found.push(next)
    if link is :parent | :previous { break }
    at = next
  }

  found
}

// The same from several elements. A relative that they share is only listed once.
pub fn Document.follow_all(self, link: Link, origins: [Size]) -> List<Size> {
  claim every to: Size {
    result.has(to) == any from in origins { @leads(link, from, to) }
  }

  claim every later, to in result {
    every earlier in 0..later { result[earlier] != to }
  }

  if link == :same { return Set.of(origins).keys() }

  var seen = Set<Size>(), found = List<Size>()
  spec goes_on = link is :ancestor | :earlier
  for number, origin in origins {
    invariant every to: Size { seen.has(to) == found.has(to) }
    invariant every to: Size {
      found.has(to) == any from in origins[..number] { @leads(link, from, to) }
    }

    // All that lies beyond a relative that's been seen has been seen too.
    invariant every near: Size {
      every far: Size {
        if goes_on and found.has(near) and @leads(link, near, far) { found.has(far) }
      }
    }

    spec before = found
    var at = origin
    while @nodes[at].neighbor(link) is some(next) and not seen.has(next) {
      invariant every to: Size { seen.has(to) == found.has(to) }
      invariant every to: Size {
        (found.has(to) or @leads(link, at, to)) == (before.has(to) or @leads(link, origin, to))
      }

      invariant every to: Size {
        if to < at { found.has(to) == before.has(to) }
      }

      invariant every near: Size {
        every far: Size {
          if goes_on and found.has(near) and @leads(link, near, far) {
            found.has(far) or @leads(link, at, far)
          }
        }
      }

      seen.add(next)
      found.push(next)
      if link is :parent | :previous { break }
      at = next
    }
  }

  found
}

// The other way round: every element from which the link leads to one of `targets`, in order.
pub fn Document.followers(self, link: Link, targets: [Size]) -> List<Size> {
  require link != :same
  claim every from: Size {
    result.has(from) == any to in targets { @leads(link, from, to) }
  }

  // An element is marked if whatever has it as a neighbor is a follower.
  var is_marked = List.filled(@nodes.size, false), found = List<Size>()
  for target in targets { is_marked[target] = true }
  for at, node in @nodes {
    invariant every other, mark in is_marked {
      mark == (targets.has(other) or (link is :ancestor | :earlier and found.has(other)))
    }

    invariant every from: Size {
      found.has(from) == (from < at and any to in targets { @leads(link, from, to) })
    }

    if node.neighbor(link) is some(next) and is_marked[next] {
      found.push(at)
      if link is :ancestor | :earlier { is_marked[at] = true }
    }
  }

  found
}

fn Node.neighbor(self, link: Link) -> Size? {
  if link is :parent | :ancestor { @parent } else { @previous }
}
