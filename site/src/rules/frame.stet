// Rebuilds <html>, <head> and <body> by the rules of HTML's parser, with scripting on. The browser
// only hands over what's in the body.
import html { Tag, Token }
import html/scan
import ./document { Element }
import ./plain_text { byte_order_mark }
import ./stand_ins { Swap, lookalikes }
import ./tokens { spaces }

// A token, and the offset at which it ends.
pub data Piece { token: Token, end: Int, is_in_template: Bool }

// Leaves out what's inside a <template>, which isn't part of the page.
pub fn pieces_of(source: Str) -> List<Piece> {
  var pieces = all_pieces(source)
  pieces.retain(piece => not piece.is_in_template)
  pieces
}

pub fn all_pieces(source: Str) -> List<Piece> {
  var input = html.tokenizer(source), kept = List<Piece>(), start = 0, depth = 0
  while input.next() is some(token) {
    is_in_template = depth > 0

    // The tokenizer skips a byte order mark where it starts, but inside a page that's text.
    if (kept.last()?.end else 0) == start and source[start..].starts_with(byte_order_mark) {
      kept.push(Piece {
        token: :text(byte_order_mark),
        end: start + byte_order_mark.size,
        is_in_template,
      })
    }

    kept.push(Piece { token, end: start + input.position, is_in_template })
    match token {
      :start(tag) if tag.name == "template" and not tag.foreign => depth += 1
      :start(tag) if tag.name == "noscript" and not tag.foreign => {
        // The tokenizer has scripting off, and would read on as markup.
        from = start + input.position
        start = scan.raw_text_end(source, from, "noscript")
        kept.push(Piece { token: :text(source[from..start]), end: start, is_in_template })
        input = html.tokenizer(source[start..])
      }
      :end("template") if depth > 0 => {
        depth -= 1

        // The tokenizer doesn't know that this also ends an <svg> that was left open.
        start += input.position
        input = html.tokenizer(source[start..])
      }
      else => {}
    }
  }

  kept
}

pub fn start_tags(pieces: [Piece]) -> List<Tag> {
  pieces.filter_map(piece => if piece.token is :start(tag) { tag } else { none })
}

// The browser reads each stand-in in the same way as its tag, but leaves it in the tree.
pub fn outer_swaps(source: Str) -> List<Swap> {
  lookalikes(source, ["html", "body"])
    .map(swap => Swap { ..swap, stand_in: if swap.name == "html" { "link" } else { "meta" } })
}

// A repeated <html> or <body> adds the attributes that the element doesn't have yet. They're read
// from `source`, since a swap also changes any value that quotes a tag.
pub fn outer_element(outer: Str, source: Str, counted: [Swap]) -> Element {
  var attributes = Map<Text, Text>()
  for swap in counted {
    if swap.name == outer and html.tokenizer(source[swap.at..]).first() is some(:start(tag)) {
      for (name, value) in tag.attributes { _ = attributes.get_or_insert(name, value) }
    }
  }

  Element { tag: outer, attributes }
}

// `rest` follows the start tag of the page's <frameset>. From there on, most tags are ignored.
pub fn finish_frameset(edit root: Branch, rest: Str) {
  var depth = 1, is_in_noframes = false
  for token in html.tokens(rest) {
    if token is :text(text) {
      if is_in_noframes { root.children[root.children.size - 1].element.text.add(text) }
      continue
    }

    is_in_noframes = false
    if token is :end("frameset") and depth > 0 { depth -= 1 }
    :start(tag) = token else continue
    match tag.name {
      "frameset" if depth > 0 => depth += 1
      "noframes" if depth == 0 => {
        root.children.push(Branch(tag))
        is_in_noframes = true
      }
      "html" => for (name, value) in tag.attributes {
        _ = root.element.attributes.get_or_insert(name, value)
      }
      else => {}
    }
  }
}

pub data Branch { element: Element, children: List<Branch> = [] }

pub fn Branch.new(tag: Tag) -> Branch {
  Branch { element: Element { tag: tag.name, attributes: Map.of(tag.attributes, pair => pair) } }
}

// Where the parser has got to. The standard calls these insertion modes.
type Mode = before_head | in_head | after_head | in_body

// `is_in_raw_text` is true between the tags of an element such as <title>.
type Reader { head: Branch, mode: Mode = :before_head, is_in_raw_text: Bool = false }

pub fn head_of(pieces: [Piece]) -> Branch {
  var reader = Reader { head: Branch(Tag { name: "head" }) }
  for piece in pieces {
    if reader.mode == :in_body { break }
    match piece.token {
      :start(tag) => reader.start(tag)
      :end(name) => reader.end(name)
      :text(text) => reader.add_text(text)
      :comment(_) => {}
    }
  }

  reader.head
}

fn Reader.start(edit self, tag: Tag) {
  if tag.name == "html" { return }
  if @mode == :before_head {
    @mode = :in_head
    if tag.name == "head" { @head = Branch(tag) }
  }

  match tag.name {
    "head" => {}
    "noscript" if @mode == :in_head => @head.children.push(Branch(tag))
    "base" | "basefont" | "bgsound" | "link" | "meta" | "noframes" | "script" | "style" | "template"
      | "title" => @head.children.push(Branch(tag))
    else => @mode = :in_body
  }

  @is_in_raw_text = tag.name is "noframes" | "noscript" | "script" | "style" | "title"
}

fn Reader.end(edit self, name: Str) {
  @is_in_raw_text = false
  match name {
    "head" => @mode = :after_head
    "body" | "br" | "html" => @mode = :in_body
    else => {}
  }
}

fn Reader.add_text(edit self, text: Str) {
  if @is_in_raw_text {
    @head.children[@head.children.size - 1].element.text.add(text)
    return
  }

  blank = text.bytes.skip(0, spaces)
  if @mode == :in_head { @head.element.text.add(text[..blank]) }
  if blank < text.size { @mode = :in_body }
}
