// Reads the smallest pieces of CSS: spaces, comments, names and strings.
import scan { Scanner }

pub const spaces = ascii_set(" \t\n\r\u{c}")
const hex_digits = ascii_set("0123456789abcdefABCDEF")
const replacement = '\u{fffd}'

// A comment isn't a space, so `a/**/.b` means `a.b`.
pub fn skip_comments(edit input: Scanner) {
  while input.eat("/*") {
    _ = input.eat_until_text("*/")
    _ = input.eat("*/")
  }
}

// Skips spaces and comments, and returns whether there was a space among them.
pub fn skip_gap(edit input: Scanner) -> Bool {
  var has_space = false
  loop {
    skip_comments(edit input)
    if input.eat_while(spaces).is_empty() { return has_space }
    has_space = true
  }
}

pub fn starts_name(text: Str) -> Bool {
  // CSS reads the end of an HTML comment as a token of its own.
  if text.starts_with("--") { return not text.starts_with("-->") }
  first = (text.strip_prefix("-") else text).bytes.first() else return false
  first is 'a'..='z' | 'A'..='Z' | '_' | '\\' or first >= 128
}

pub fn continues_name(char: Char) -> Bool {
  char is 'a'..='z' | 'A'..='Z' | '0'..='9' | '_' | '-' or Int(char) >= 128
}

// Reads a name and decodes its escapes. `wanted` says what it names, as in "a class name".
pub fn read_name(edit input: Scanner, wanted: Str) -> Text {
  if input.peek() is some(digit) and digit.is_digit() {
    fail input.error(
      "In CSS, {wanted} can’t start with a digit. Write \\3{digit} and a space in place of the {digit}."
    )
  }

  if not starts_name(input.rest) { fail input.error("Expected {wanted} here.") }

  var name = ""
  loop {
    name.add(input.eat_chars_while(continues_name))
    if not input.eat("\\") { return name }
    if input.peek() is none | some('\n' | '\r' | '\u{c}') {
      fail input.error("A backslash needs a character after it.")
    }

    name.push_char(read_escape(edit input))
  }
}

// Reads what follows a backslash, which is a character or its number in hexadecimal.
pub fn read_escape(edit input: Scanner) -> Char {
  digits = copy input.rest.first_bytes(min(6, input.rest.bytes.skip(0, hex_digits)))
  code = digits.parse_digits(16) else return input.next() else replacement
  _ = input.eat(digits)
  if input.peek_byte() is some(byte) and spaces.has(byte) { _ = input.next() }
  if code == 0 { replacement } else { Char.of(code) else replacement }
}

// Returns none if no string starts here.
pub fn read_string(edit input: Scanner) -> Text? {
  start = input.offset()
  quote = try input.peek()
  if quote is not '"' | '\'' { return none }
  _ = input.next()

  var text = ""
  while input.next() is some(char) and char is not '\n' | '\r' | '\u{c}' {
    if char == quote { return text }
    if char != '\\' {
      text.push_char(char)
    } else if not input.eat("\n") {
      text.push_char(read_escape(edit input))
    }
  }

  fail input.error_at(start, "This quote is never closed.")
}

// Passes over a string, an escape or else one character. It fails at a quote that's never closed.
pub fn skip_literal(edit input: Scanner) {
  if read_string(edit input) is none and input.next() == '\\' { _ = input.next() }
}

pub fn eat_bytes(edit input: Scanner, size: Size) -> Text {
  eaten = Text(input.rest[..size])
  _ = input.eat(eaten)
  eaten
}

// Writes a name as a selector has to spell it, so "md:flex" becomes `md\:flex`.
pub fn escape_name(name: Str) -> Text {
  var text = ""
  for char in name.chars {
    if Int(char) < 32 or (char.is_digit() and (text == "" or text == "-")) {
      text.add("\\{Int(char).hex(1)} ")
    } else {
      if not continues_name(char) or name == "-" { text.push('\\') }
      text.push_char(char)
    }
  }

  text
}
