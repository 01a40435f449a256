// Finds where a rule is written in a sheet, as its author would see it. A browser may see no rule
// there, so this goes by the letters and not by the sheet's structure.
import ./components { starts_comment, token_at }

// Two copies of a rule can differ in these.
const fillers = ascii_set(" \t\n\r\u{c};")

pub data Stretch { start: Size, end: Size }

// `uncommented` is the text with spaces over its closed comments. `bytes` is that with no fillers
// and in lower case, and `offsets` has the place of each. `open_comments` have what a comment took
// in for want of its own end.
pub data Letters {
  uncommented: List<u8>,
  bytes: List<u8> = [],
  offsets: List<Size> = [],
  open_comments: List<Stretch> = [],
}

pub fn Letters.new(text: Str) -> Letters {
  var letters = Letters { uncommented: text.bytes }, at = 0, spoiled_end = 0
  while at < text.size {
    if starts_comment(text, at) {
      at = letters.blank_comment(text, at)
    } else if at < spoiled_end {
      at += 1
    } else {
      // A string or an address that's left open can run over comments.
      token = token_at(text, at)
      if token.is_spoiled { spoiled_end = token.end } else { at = token.end }
    }
  }

  // The end of a sheet closes its last rule.
  letters.uncommented.push('}')
  for offset, byte in letters.uncommented {
    if fillers.has(byte) { continue }
    letters.bytes.push(byte)
    letters.offsets.push(offset)
  }

  letters.bytes = letters.bytes.lower_ascii()
  letters
}

// Returns where a browser ends the comment. If another starts inside it, that end is the other's.
fn Letters.blank_comment(edit self, text: Str, start: Size) -> Size {
  token = token_at(text, start)
  closed_from = if token.is_spoiled {
    token.end
  } else if text.bytes[start + 2..token.end - 2].find_last_bytes("/*") is some(inner) {
    start + 2 + inner
  } else {
    start
  }

  if start < closed_from { @open_comments.push(Stretch { start, end: closed_from }) }
  @uncommented[closed_from..token.end].fill(' ')
  token.end
}

// `unfinished` is a rule without its last brace.
pub fn Letters.find(self, unfinished: Str) -> List<Stretch> {
  wanted = Letters(unfinished).bytes
  @bytes.find_all_bytes(wanted)
    .map(at => Stretch { start: @offsets[at], end: @offsets[at + wanted.size - 1] })
}
