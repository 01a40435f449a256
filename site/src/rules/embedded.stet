// Finds the style sheets that the sample holds or links to.
import html
import scan { LineIndex }
import ./document { Document, Element }
import ./frame { Branch }
import ./notices { Notice }
import ./place { Place }
import ./sheet { Input }
import ./plain_text { words_of }

pub data Embedded { inputs: List<Input> = [], notices: List<Notice> = [] }

// `markup` is the text that the document was made from.
pub fn find(document: Document, markup: Str) -> Embedded {
  var found = Embedded {}, number = 0, first_title: Text? = none
  for node in document.nodes {
    element = node.element
    if is_style(element) {
      number += 1
      if (element.attribute("type") else "").lower_ascii() is not "" | "text/css" {
        reason = "A browser doesn’t read that type as CSS."
        found.notices.push(left_out(element, Place { source: :style(number) }, reason))
        continue
      }
    } else if not is_linked_sheet(element) {
      continue
    }

    // Sheets with different titles are alternatives, of which the first is the default.
    var conditions = List<Text>()
    if element.attribute("title") is some(title) and not title.is_empty() {
      first_title = first_title else title
      if first_title != title and value_of(element, "title") is some(name) {
        conditions.push("<style title=\"{name}\">")
      }
    }

    if is_style(element) {
      media = value_of(element, "media")
      found.inputs.push(Input { source: :style(number), text: element.text, media, conditions })
    }
  }

  found.notices.append(unread_tags(markup))
  found
}

fn is_style(element: Element) -> Bool { element.tag == "style" and element.namespace != :math }

fn is_linked_sheet(element: Element) -> Bool {
  element.is_named("link")
    and words_of((element.attribute("rel") else "").lower_ascii()).has("stylesheet")
}

fn value_of(element: Element, name: Str) -> Text? {
  value = (element.attribute(name) else "").trim()
  if value.is_empty() { none } else { value }
}

fn left_out(element: Element, place: Place, reason: Str) -> Notice {
  attributes = element.attributes.map((name, value) => " {name}=\"{value}\"")
  notices.left_out(place, "<{element.tag}{attributes.join("")}>", reason)
}

// The linked sheets, and any <style> in a template, a shadow root or a <noscript>. The tree has no
// lines, and nothing from inside those.
fn unread_tags(markup: Str) -> List<Notice> {
  lower = markup.lower_ascii()
  if not ["<link", "<template", "<noscript"].any(tag => lower.contains(tag)) { return [] }

  lines = LineIndex(markup)
  var found = List<Notice>(), is_in_noscript = false, start: Int = 0
  for piece in frame.all_pieces(markup) {
    tokens: List<html.Token> = if is_in_noscript and piece.token is :text(text) {
      html.tokens(text)
    } else {
      [piece.token]
    }

    for token in tokens {
      :start(tag) = token else continue
      element = Branch(tag).element
      reason = match is_style(element) {
        _ if is_linked_sheet(element) => notices.not_loaded
        true if piece.is_in_template => "It’s inside a <template>."
        true if is_in_noscript => "It’s inside a <noscript>."
        else => continue
      }

      place = Place { source: :markup, line: lines.line_at(start) }
      found.push(left_out(element, place, reason))
    }

    is_in_noscript = piece.token is :start(tag) and tag.name == "noscript" and not tag.foreign
    start = piece.end
  }

  found
}
