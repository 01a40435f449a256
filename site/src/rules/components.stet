// Finds the punctuation in a style sheet, passing over any that's in a string, a comment, an escape
// or brackets. It recovers from a mistake just where a browser does, since a sheet's winners depend
// on that. Two readers have reasons not to, which they give: unread.stet, and `skip_arguments` in
// parser_pseudo.stet. components.tests has the three side by side.
import ./tokens { spaces }

pub const block_start = ascii_set("\{")
pub const block_end = ascii_set("}")
pub const parenthesis_end = ascii_set(")")
pub const bracket_end = ascii_set("]")

const name_bytes = ascii_set_where(byte => byte is 'a'..='z' | 'A'..='Z' | '0'..='9' | '_' | '-')
const comma = ascii_set(",")
const piece_ends = ascii_set("\{};\n")
const nothing = ascii_set("")

// A stretch of text that ends at `end`. It's spoiled if a bracket, a string or an address in it
// isn't closed properly, and so may have swallowed what came next.
pub data Run { end: Size, is_spoiled: Bool = false }

// Runs up to the first of `stops` that's outside all brackets, or else to the end.
pub fn run_until(text: Str, start: Size, stops: AsciiSet) -> Run {
  var open = List<Size>()
  follow_brackets(text, start, stops, edit open)
}

// Whether any bracket, string, comment or address in the text isn't closed properly.
pub fn is_unmatched(text: Str) -> Bool { run_until(text, 0, nothing).is_spoiled }

// The offset of each { from `start` on that's still open where the text ends.
pub fn open_braces(text: Str, start: Size) -> List<Size> {
  var open = List<Size>()
  _ = follow_brackets(text, start, nothing, edit open)
  open.filter(at => text[at] == '{')
}

fn follow_brackets(text: Str, start: Size, stops: AsciiSet, edit open: List<Size>) -> Run {
  var at = start, is_spoiled = false
  while at < text.size and not (open.is_empty() and stops.has(text[at])) {
    byte = text[at]
    if byte is '(' | '[' | '{' { open.push(at) }
    if byte is ')' | ']' | '}' {
      is_pair =
        open.last() is some(last) and (text[last], byte) is ('(', ')') | ('[', ']') | ('{', '}')
      if is_pair { _ = open.pop() } else { is_spoiled = true }
    }

    token = token_at(text, at)
    is_spoiled = is_spoiled or token.is_spoiled
    at = token.end
  }

  Run { end: at, is_spoiled: is_spoiled or not open.is_empty() }
}

// A token is a comment, a string, a name, an address with no quotes, or else one character.
pub fn token_at(text: Str, at: Size) -> Run {
  if starts_comment(text, at) {
    inside = text[at + 2..].bytes.find_bytes("*/")
      else return Run { end: text.size, is_spoiled: true }
    return Run { end: at + inside + 4 }
  }

  if text[at] is '"' | '\'' { return string_at(text, at) }
  if address_start(text, at) is some(start) {
    return closed_address(text, start) else Run { end: text.size, is_spoiled: true }
  }

  Run { end: max(name_end(text, at), at + 1) }
}

pub fn starts_comment(text: Str, at: Size) -> Bool {
  text.bytes.get(at) == '/' and text.bytes.get(at + 1) == '*'
}

pub fn is_gap(text: Str, at: Size) -> Bool { spaces.has(text[at]) or starts_comment(text, at) }

fn name_end(text: Str, start: Size) -> Size {
  var at = start
  while text.bytes.get(at) is some(byte) and (name_bytes.has(byte) or byte == '\\' or byte >= 128) {
    at = min(at + if byte == '\\' { 2 } else { 1 }, text.size)
  }

  at
}

// A line break ends a string that was left open. This only finds the end, so it decodes no escape.
// That has it miss one thing that `read_string` and a browser do, which is to let an escape such as
// \41 take the line break after it.
fn string_at(text: Str, start: Size) -> Run {
  var at = start + 1
  while text.bytes.get(at) is some(byte) and byte is not '\n' | '\r' | '\u{c}' {
    if byte == text[start] { return Run { end: at + 1 } }
    at += if byte == '\\' { 2 } else { 1 }
  }

  Run { end: min(at, text.size), is_spoiled: true }
}

// Returns none unless `url(` is at `at`, with no quote after it.
pub fn address_start(text: Str, at: Size) -> Size? {
  if text.bytes.get(at + 3) != '(' or not text.bytes[at..at + 3].equals_no_case_ascii("url") {
    return none
  }

  start = text.bytes.skip(at + 4, spaces)
  if text.bytes.get(start) is some('"' | '\'') { none } else { start }
}

// An address runs to the next ), whatever is in it. Returns none if that never comes.
pub fn closed_address(text: Str, start: Size) -> Run? {
  var at = start, is_spoiled = false
  while text.bytes.get(at) is some(byte) {
    if byte == ')' { return Run { end: at + 1, is_spoiled } }
    if spaces.has(byte) {
      at = text.bytes.skip(at, spaces)
      is_spoiled = is_spoiled or text.bytes.get(at) != ')'
    } else {
      is_spoiled = is_spoiled or byte is '(' | '"' | '\''
      at += if byte == '\\' { 2 } else { 1 }
    }
  }

  none
}

pub fn split_at_commas(text: Str) -> List<Text> {
  var parts = List<Text>(), start = 0
  while start <= text.size {
    end = run_until(text, start, comma).end
    parts.push(text[start..end])
    start = end + 1
  }

  parts
}

// What follows any brace or semicolon on the last line that isn't blank, even one in a string.
pub fn last_piece(text: [u8]) -> Text {
  written = text.trim_end()
  start = written.find_last_where(byte => piece_ends.has(byte)).map(end => end + 1) else 0
  written[start..].utf8_lossy()
}

// Puts one space for each run of comments and white space, and none at either end.
pub fn tidied(text: Str) -> Text {
  var tidy = "", at = 0, is_after_gap = false
  while at < text.size {
    end = token_at(text, at).end
    if is_gap(text, at) {
      is_after_gap = not tidy.is_empty()
    } else {
      if is_after_gap { tidy.push(' ') }
      tidy.add(text[at..end])
      is_after_gap = false
    }

    at = end
  }

  tidy
}
