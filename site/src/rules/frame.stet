// Rebuilds <html>, <head> and <body> by the rules of HTML's parser, with scripting off. The browser
// only hands over what's in the body.
import html { Tag, Token }
import ./document { Element }
import ./tokens { spaces }

// A token, and the offset at which it ends.
pub data Piece { token: Token, end: Int }

// Leaves out what's inside a <template>, which isn't part of the page.
pub fn pieces_of(source: Str) -> List<Piece> {
  var input = html.tokenizer(source), kept = List<Piece>(), start = 0, depth = 0
  while input.next() is some(token) {
    if depth == 0 { kept.push(Piece { token, end: start + input.position }) }
    match token {
      :start(tag) if tag.name == "template" and not tag.foreign => depth += 1
      :end("template") if depth > 0 => {
        depth -= 1

        // The tokenizer doesn't know that this also ends an <svg> that was left open.
        start += input.position
        input = html.tokenizer(source[start..])
      }
      else => {}
    }
  }

  kept
}

pub fn start_tags(pieces: [Piece]) -> List<Tag> {
  pieces.filter_map(piece => if piece.token is :start(tag) { tag } else { none })
}

// Which <html> and <body> tags count depends on all that's open around them, so the browser is
// asked. Each is swapped for a tag that it reads in the same way but leaves in the tree, and
// numbered.
pub table Outer | stand_in: Str {
  html          | "link"
  body          | "meta"
}

const mark = "stands-in-at"

pub fn with_stand_ins(source: Str) -> Text {
  var text = ""
  for index, part in source.split('<').list() {
    if index > 0 { text.push('<') }
    if index > 0 and Outer.all.first_where(outer => has_name(part, outer.name)) is some(outer) {
      text.add("{outer.stand_in} {mark}={index} {part[outer.name.size..]}")
    } else {
      text.add(part)
    }
  }

  text
}

// A tag that ends with its name has no attributes, and so doesn't matter.
fn has_name(tag: [u8], name: Str) -> Bool {
  next = tag.get(name.size) else return false
  tag[..name.size].equals_no_case_ascii(name) and (next == '/' or spaces.has(next))
}

// A repeated <html> or <body> adds the attributes that the element doesn't have yet. `probe` is
// what the browser made of `with_stand_ins`. It only says which tags count, since the swap also
// changes any value that quotes one.
pub fn outer_element(outer: Outer, source: Str, probe: Branch) -> Element {
  counted = Set.of(stand_ins(outer, probe))
  var attributes = Map<Text, Text>(), number = 0
  for offset, byte in source.bytes {
    if byte != '<' { continue }
    number += 1
    if counted.has("{number}") and html.tokenizer(source[offset..]).first() is some(:start(tag)) {
      for (name, value) in tag.attributes { _ = attributes.get_or_insert(name, value) }
    }
  }

  Element { tag: outer.name, attributes }
}

// Returns their numbers. A mark that doesn't come first was swapped in inside some other tag.
fn stand_ins(outer: Outer, branch: Branch) -> List<Text> {
  element = branch.element
  if element.is_named(outer.stand_in) and element.attributes.keys().first() == mark {
    return element.attributes.values()[..1]
  }

  branch.children.flat_map(child => stand_ins(outer, child))
}

// `rest` follows the start tag of the page's <frameset>. From there on, most tags are ignored.
pub fn finish_frameset(edit root: Branch, rest: Str) {
  var depth = 1, is_in_noframes = false
  for token in html.tokens(rest) {
    if token is :text(text) {
      if is_in_noframes { root.children[root.children.size - 1].element.text.add(text) }
      continue
    }

    is_in_noframes = false
    if token is :end("frameset") and depth > 0 { depth -= 1 }
    :start(tag) = token else continue
    match tag.name {
      "frameset" if depth > 0 => depth += 1
      "noframes" if depth == 0 => {
        root.children.push(Branch(tag))
        is_in_noframes = true
      }
      "html" => for (name, value) in tag.attributes {
        _ = root.element.attributes.get_or_insert(name, value)
      }
      else => {}
    }
  }
}

pub data Branch { element: Element, children: List<Branch> = [] }

pub fn Branch.new(tag: Tag) -> Branch {
  Branch { element: Element { tag: tag.name, attributes: Map.of(tag.attributes, pair => pair) } }
}

// Where the parser has got to. The standard calls these insertion modes.
type Place = before_head | in_head | in_noscript | after_head | in_body

// `is_in_raw_text` is true between the tags of an element such as <title>.
type Reader { head: Branch, place: Place = :before_head, is_in_raw_text: Bool = false }

pub fn head_of(pieces: [Piece]) -> Branch {
  var reader = Reader { head: Branch(Tag { name: "head" }) }
  for piece in pieces {
    if reader.place == :in_body { break }
    match piece.token {
      :start(tag) => reader.start(tag)
      :end(name) => reader.end(name)
      :text(text) => reader.add_text(text)
      :comment(_) => {}
    }
  }

  reader.head
}

fn Reader.parent(self) -> edit Branch {
  if @place == :in_noscript { @head.children[@head.children.size - 1] } else { @head }
}

fn Reader.start(edit self, tag: Tag) {
  if tag.name == "html" { return }
  if @place == :before_head {
    @place = :in_head
    if tag.name == "head" { @head = Branch(tag) }
  }

  match tag.name {
    // The standard ignores a second <head>, but in Chromium it closes a <noscript>.
    "head" => if @place == :in_noscript { @place = :in_head }
    "noscript" if @place == :in_noscript => {}
    "noscript" if @place == :in_head => {
      @head.children.push(Branch(tag))
      @place = :in_noscript
    }
    "basefont" | "bgsound" | "link" | "meta" | "noframes" | "style" =>
      @parent().children.push(Branch(tag))
    "base" | "script" | "template" | "title" => {
      if @place == :in_noscript { @place = :in_head }
      @head.children.push(Branch(tag))
    }
    else => @place = :in_body
  }

  @is_in_raw_text = tag.name is "noframes" | "script" | "style" | "title"
}

fn Reader.end(edit self, name: Str) {
  @is_in_raw_text = false
  @place = place_after_end(@place, name)
}

table place_after_end(place: Place, name: Str) -> Place {
  _            | "br"             => :in_body
  :in_noscript | "noscript"       => :in_head
  :in_noscript | _                => :in_noscript
  _            | "head"           => :after_head
  _            | "body" or "html" => :in_body
  _            | _                => place
}

fn Reader.add_text(edit self, text: Str) {
  if @is_in_raw_text {
    edit siblings = @parent().children
    siblings[siblings.size - 1].element.text.add(text)
    return
  }

  blank = text.bytes.skip(0, spaces)
  if @place is :in_head | :in_noscript { @parent().element.text.add(text[..blank]) }
  if blank < text.size { @place = :in_body }
}
