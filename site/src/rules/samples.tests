// Builds documents for the tests of the rules, which run without a browser.
import html
import ./document { Document, Element }

// Every tag has to be closed, and nothing is added around the markup.
pub fn document_of(markup: Str) -> Document {
  var document = Document(), open = List<Size>()
  tokens = html.tokens(markup)
  for index, token in tokens {
    match token {
      :start(tag) => {
        text: Text = if tokens.get(index + 1) is some(:text(words)) { words } else { "" }
        attributes = Map.of(tag.attributes, pair => pair)
        open.push(document.add(Element { tag: tag.name, attributes, text }, open.last()))
      }
      :end(_) => _ = open.pop()
      else => {}
    }
  }

  document
}
