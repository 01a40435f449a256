// Helpers for text of any kind, whether it's from the markup or from a sheet.
import ./tokens { spaces }

pub const byte_order_mark = "\u{feff}"

// Splits text at the five characters that HTML counts as spaces.
pub fn words_of(text: Str) -> List<Text> {
  var words = List<Text>()
  var start = text.bytes.skip(0, spaces)
  while start < text.size {
    end = start + (text.bytes[start..].find_in(spaces) else text.size - start)
    words.push(text[start..end])
    start = text.bytes.skip(end, spaces)
  }

  words
}

// An attribute can be as long as a whole picture.
pub fn shortened(text: Str) -> Text {
  // A test can fail on either end of a value, so neither may be lost.
  claim result.starts_with(text.first_bytes(120)) and result.ends_with(text.last_bytes(60))
  claim result.size <= 180 + "…".size

  if text.size <= 180 { text } else { "{text.first_bytes(120)}…{text.last_bytes(60)}" }
}
