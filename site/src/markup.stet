// Reads a scrap of HTML with the browser's own parser, so that it's repaired just as it would be on
// a real page. The result is plain data: nothing in it is drawn, loaded or run.
import browser
import ./rules/document { Document, Element, Namespace }
import ./rules/frame { Branch, Piece, pieces_of, start_tags }
import ./rules/noscript
import ./rules/plain_text { byte_order_mark, words_of }
import ./rules/shadow
import ./rules/stand_ins { Swap, kept, lookalikes }

// Outside a table, the parser throws these tags away.
const table_parts = words_of("caption col colgroup tbody td tfoot th thead tr")

// `lost_parts` names the tags that were thrown away for want of a table, each once.
pub data Sample { tree: Document, lost_parts: List<Text> }

// Returns none if the scrap has no tags.
pub fn read(scrap: Str) -> Sample? {
  tags = start_tags(pieces_of(scrap))
  surroundings: Text = if table_parts.has((try tags.first()).name) { "<table>" } else { "" }

  // A real page loses its byte order mark before it's parsed.
  (page, lost_parts) = page_of(surroundings + (scrap.strip_prefix(byte_order_mark) else scrap))
  var tree = Document()
  add(edit tree, page, none, Set.of(tags.map(tag => tag.name)))
  Sample { tree, lost_parts }
}

// Returns the root, and the parts of tables that were lost.
fn page_of(source: Str) -> (Branch, List<Text>) {
  pieces = pieces_of(source)
  head = frame.head_of(pieces)
  noscripts = find_noscripts(source, head)
  scripting = noscripts.swaps(source)
  frameset = frameset_of(source, pieces, scripting)

  (outer, parts) = (frame.outer_swaps(source), lookalikes(source, table_parts))
  before_frames = source[..(frameset?.end else source.size)]
  probe = parse(before_frames, scripting + outer + parts, opening: "<body>")
  counted = kept(outer, probe)

  // Among frames, a <noscript> is ignored.
  in_force = scripting.filter(swap => swap.at < before_frames.size)
  var body = parse_without_shadow_roots(source, pieces, in_force)
  noscripts.restore(edit body, source)
  start = if frameset is some(piece) {
    Branch(start_tags([piece])[0]).element
  } else {
    frame.outer_element("body", source, counted)
  }

  body.element = Element { ..start, text: body.element.text }
  var root = Branch {
    element: frame.outer_element("html", source, counted),
    children: [head, body],
  }

  if frameset is some(piece) { frame.finish_frameset(edit root, source[piece.end..]) }
  (root, lost_among(parts, probe, before_frames, scripting))
}

// A part that's missing from the probe may never have been a tag of the page. If it was, a <link>
// in its place is kept.
fn lost_among(parts: [Swap], probe: Branch, source: Str, scripting: [Swap]) -> List<Text> {
  placed = Set.of(kept(parts, probe))
  links = parts.filter(part => not placed.has(part)).map(part => Swap { ..part, stand_in: "link" })
  if links.is_empty() { return [] }
  lost = kept(links, parse(source, scripting + links, opening: "<body>"))
  Set.of(lost.map(part => part.name)).keys()
}

// Returns the body. An `opening` of <body> makes it take in what would have gone in the head.
fn parse(source: Str, swaps: [Swap], opening: Str = "") -> Branch {
  contents = parse_html("<!doctype html>{opening}{stand_ins.apply(source, swaps)}")
  filled(Element { tag: "body" }, contents)
}

fn parse_without_shadow_roots(source: Str, pieces: [Piece], scripting: [Swap]) -> Branch {
  templates = shadow.candidates(source, pieces)
  if templates.is_empty() { return parse(source, scripting) }

  roots = Set.of(shadow_roots(parse(source, scripting + templates), source, scripting))
  var body = parse(source, scripting + templates.filter(swap => roots.has(swap.at)))
  shadow.remove_roots(edit body, roots)
  body
}

// Returns their marks. A host takes the first offer that was read as its own child.
fn shadow_roots(probe: Branch, source: Str, scripting: [Swap]) -> List<Int> {
  inner = probe.children.flat_map(child => shadow_roots(child, source, scripting))
  if not shadow.can_host(probe.element) { return inner }

  moved =
    shadow.wrapped_offers(probe).first_where(at => is_in_a_host(source.first_bytes(at), scripting))
  if (moved else shadow.offers(probe).first()) is some(at) { inner + [at] } else { inner }
}

// Whether a template that comes next would be read as a host's child.
fn is_in_a_host(before: Str, scripting: [Swap]) -> Bool {
  template = Swap { at: before.size, name: "template", stand_in: "template" }
  swaps = scripting.filter(swap => swap.at < before.size) + [template]
  shadow.has_root(parse("{before}<template shadowrootmode=open>", swaps))
}

// A probe is right up to the first wrong guess, so each round settles at least one more suspect.
fn find_noscripts(source: Str, head: Branch) -> noscript.Guess {
  var guess = noscript.first_guess(source, head)
  for _ in 0..guess.suspects.size {
    swaps = guess.trial_swaps(source)
    if guess.correct(kept(swaps, parse(source, swaps))) { break }
  }

  guess
}

// A <frameset> takes the body's place, unless too much has come before it. A <frame> is ignored
// anywhere else, so adding one gets the browser to say which happened.
fn frameset_of(source: Str, pieces: [Piece], scripting: [Swap]) -> Piece? {
  for piece in pieces {
    :start(tag) = piece.token else continue
    if tag.name != "frameset" { continue }
    probe = parse(stand_ins.apply(source[..piece.end], scripting) + "<frame>", [])
    if probe.children is [only] and only.element.tag == "frame" { return piece }

    // The tokenizer can be wrong that an <svg> is still open, which is why those were tried too.
    if not tag.foreign { break }
  }

  none
}

fn filled(element: Element, contents: [ParsedNode]) -> Branch {
  var branch = Branch { element }
  for node in contents {
    match node {
      :text(text) => branch.element.text.add(text)
      :element(parsed) => {
        namespace = namespace_in(element, parsed.tag)
        child = Element { tag: parsed.tag, attributes: parsed.attributes, namespace }
        branch.children.push(filled(child, parsed.children))
      }
    }
  }

  branch
}

fn add(edit tree: Document, branch: Branch, parent: Size?, written: Set<Text>) {
  is_implied = not written.has(branch.element.tag.lower_ascii())
  at = tree.add(Element { ..branch.element, is_implied }, parent)
  for child in branch.children { add(edit tree, child, at, written) }
}

// The browser doesn't say which namespace it gave an element, so this follows its rules.
fn namespace_in(parent: Element, tag: Str) -> Namespace {
  if is_read_as_html(parent, tag) { Namespace.from_name(tag) else :html } else { parent.namespace }
}

fn is_read_as_html(parent: Element, tag: Str) -> Bool {
  match parent.namespace {
    :html => true
    :svg => parent.tag is "desc" | "foreignObject" | "title"
    :math if parent.tag == "annotation-xml" => {
      encoding = (parent.attribute("encoding") else "").lower_ascii()
      tag == "svg" or encoding is "text/html" | "application/xhtml+xml"
    }
    :math =>
      parent.tag is "mi" | "mn" | "mo" | "ms" | "mtext" and tag is not "malignmark" | "mglyph"
  }
}
