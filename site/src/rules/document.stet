// The sample's elements, in the order that they're written. Each is known by its index.
import ./selector { Link }
import ./tokens { spaces }

pub data Element {
  tag: Text,
  attributes: Map<Text, Text> = Map(),
  text: Text = "",           // the text that's directly inside it
  is_html: Bool = true,      // false in SVG and MathML, where the case of a name matters
  is_implied: Bool = false,  // true if the browser added it to what was written
}

pub fn Element.is_named(self, name: Str) -> Bool { @is_html and @tag == name }

pub fn Element.attribute(self, name: Str) -> Text? {
  if @is_html { @attributes.get(name.lower_ascii()) } else { @attributes.get(name) }
}

pub fn Element.classes(self) -> List<Text> { words_of(@attribute("class") else "") }

// Splits text at the five characters that HTML counts as spaces.
pub fn words_of(text: Str) -> List<Text> {
  var words = List<Text>()
  var start = text.bytes.skip(0, spaces)
  while start < text.size {
    end = start + (text.bytes[start..].find_in(spaces) else text.size - start)
    words.push(text[start..end])
    start = text.bytes.skip(end, spaces)
  }

  words
}

// An element, with its place in the tree. `previous` is the sibling just before it.
pub data Node { element: Element, parent: Size?, previous: Size?, children: List<Size> = [] }

pub type Document { pub readonly nodes: List<Node> }
  // Links only point backward, so every walk along them comes to an end.
  claim every at, node in @nodes { is_before(node.parent, at) and is_before(node.previous, at) }

spec fn is_before(other: Size?, at: Int) -> Bool {
  if other is some(index) { index < at } else { true }
}

pub fn Document.new() -> Document { Document { nodes: [] } }

pub fn Document.element(self, at: Size) -> read Element { @nodes[at].element }

// Adds an element as the last child of `parent`, and returns its index.
pub fn Document.add(edit self, take element: Element, parent: Size?) -> Size {
  at = @nodes.size
  previous = @nodes.find_last_where(node => node.parent == parent)
  if parent is some(index) { @nodes[index].children.push(at) }
  @nodes.push(Node { element, parent, previous })
  at
}

// The children of an element's parent, which include the element itself.
pub fn Document.family(self, at: Size) -> List<Size> {
  parent = @nodes[at].parent else return [at]
  @nodes[parent].children
}

// What each combinator means.
pub spec fn Document.leads(self, link: Link, from: Size, to: Size) -> Bool {
  match link {
    :same => to == from
    :parent => @nodes.get(from) is some(node) and node.parent == to
    :previous => @nodes.get(from) is some(node) and node.previous == to
    :ancestor => @is_inside(from, to)
    :earlier => @comes_after(from, to)
  }
}

pub spec fn Document.is_inside(self, inner: Size, outer: Size) -> Bool {
  decreases inner

  node = @nodes.get(inner) else return false
  node.parent is some(parent) and (parent == outer or @is_inside(parent, outer))
}

pub spec fn Document.comes_after(self, later: Size, earlier: Size) -> Bool {
  decreases later

  node = @nodes.get(later) else return false
  node.previous is some(previous) and (previous == earlier or @comes_after(previous, earlier))
}

// Returns every element that the link leads to, with the nearest first.
pub fn Document.follow(self, link: Link, from: Size) -> List<Size> {
  require from < @nodes.size
  claim every to: Size { result.has(to) == @leads(link, from, to) }
  claim every to in result { to <= from }

  if link == :same { return [from] }

  var found = List<Size>(), at = from
  while @nodes[at].neighbor(link) is some(next) {
    invariant every to: Size {
      @leads(link, from, to) == (found.has(to) or @leads(link, at, to))
    }

    found.push(next)
    if link is :parent | :previous { break }
    at = next
  }

  found
}

fn Node.neighbor(self, link: Link) -> Size? {
  if link is :parent | :ancestor { @parent } else { @previous }
}
