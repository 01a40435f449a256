// Finds where a rule is written in a sheet, as its author would see it. A browser may see no rule
// there, so this goes by the letters and not by the sheet's structure.
import ./components { starts_comment, token_at }

// Two copies of a rule can differ in these.
const fillers = ascii_set(" \t\n\r\u{c};")

pub data Stretch { start: Size, end: Size }

// `plain` is the text with spaces over its closed comments. `letters` is that with no fillers and
// in lower case, and `offsets` has the place of each. `open_comments` have what a comment took in
// for want of its own end.
pub data Index {
  plain: List<u8>,
  letters: List<u8> = [],
  offsets: List<Size> = [],
  open_comments: List<Stretch> = [],
}

pub fn Index.new(text: Str) -> Index {
  var index = Index { plain: text.bytes }, at = 0, spoiled_end = 0
  while at < text.size {
    if starts_comment(text, at) {
      at = index.blank_comment(text, at)
    } else if at < spoiled_end {
      at += 1
    } else {
      // A string or an address that's left open can run over comments.
      token = token_at(text, at)
      if token.is_spoiled { spoiled_end = token.end } else { at = token.end }
    }
  }

  // The end of a sheet closes its last rule.
  index.plain.push('}')
  for offset, byte in index.plain {
    if fillers.has(byte) { continue }
    index.letters.push(byte)
    index.offsets.push(offset)
  }

  index.letters = index.letters.lower_ascii()
  index
}

// Returns where a browser ends the comment. If another starts inside it, that end is the other's.
fn Index.blank_comment(edit self, text: Str, start: Size) -> Size {
  token = token_at(text, start)
  closed_from = if token.is_spoiled {
    token.end
  } else if text.bytes[start + 2..token.end - 2].find_last_bytes("/*") is some(inner) {
    start + 2 + inner
  } else {
    start
  }

  if start < closed_from { @open_comments.push(Stretch { start, end: closed_from }) }
  @plain[closed_from..token.end].fill(' ')
  token.end
}

// `unfinished` is a rule without its last brace.
pub fn Index.find(self, unfinished: Str) -> List<Stretch> {
  wanted = Index(unfinished).letters
  @letters.find_all_bytes(wanted)
    .map(at => Stretch { start: @offsets[at], end: @offsets[at + wanted.size - 1] })
}
