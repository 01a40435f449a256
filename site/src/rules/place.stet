// Says where something is written.

// `style` is one of the sample's <style> elements, counting from 1.
pub type Source = field | style(number: Int) | markup | attribute | selector

pub data Place { source: Source, line: Int? = none }

pub fn Place.label(self) -> Text {
  match (@source, @line) {
    (:field, some(line)) => "line {line}"
    (:style(number), some(line)) => "line {line} of <style> {number}"
    (:markup, some(line)) => "line {line} of the markup"
    (:field, none) => "Style sheet"
    (:style(number), none) => "<style> {number}"
    (:markup, none) => "the markup"
    (:attribute, _) => "the style attribute"
    (:selector, _) => "Selector"
  }
}

// Gives the places of the offsets in one text. `start` is that text's own offset, in all the sheets
// together. Only a sheet has `line_breaks`, which outlast its text as a scan.LineIndex can't.
pub data Locator { source: Source, start: Int = 0, line_breaks: List<Int>? = none }

pub fn Locator.place(self, at: Size) -> Place {
  line = @line_breaks.map(breaks => 1 + breaks.partition_point(offset => offset < at))
  Place { source: @source, line }
}
