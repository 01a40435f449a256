// Builds documents and sheets for the tests of the rules, which run without a browser.
import html
import ./document { Document, Element }
import ./sheet { Input, Sheet }

// Every tag has to be closed, and nothing is added around the markup.
pub fn document_of(markup: Str) -> Document {
  var document = Document(), open = List<Size>()
  tokens = html.tokens(markup)
  for index, token in tokens {
    match token {
      :start(tag) => {
        text: Text = if tokens.get(index + 1) is some(:text(words)) { words } else { "" }
        attributes = Map.of(tag.attributes, pair => pair)
        open.push(document.add(Element { tag: tag.name, attributes, text }, open.last()))
      }
      :end(_) => _ = open.pop()
      else => {}
    }
  }

  document
}

// `text` is what's in Style sheet, and `style` is in the sample's first <style>.
pub fn sheet_of(text: Str, style: Text? = none) -> Sheet {
  var inputs: List<Input> = [Input { source: :field, text }]
  if style is some(inside) { inputs.push(Input { source: :style(1), text: inside }) }
  sheet.read(inputs)
}
