// Looks through the rest of a paste, of which the parser only reads the first rule's selectors.
import scan { Scanner }
import ./selector { Selector }
import ./tokens { continues_name, read_string, skip_gap, spaces }

// Whether there's a later or a nested rule. `selectors` are what the parser made of `text`.
pub fn has_other_rule(text: Str, selectors: [Selector]) -> Bool {
  var input = scan.new(text[selectors[selectors.size - 1].steps[0].end()..])
  _ = skip_gap(edit input)
  var is_in_body = input.eat("\{")
  loop {
    _ = skip_gap(edit input)
    next = input.peek() else return false
    if next is ';' | '}' {
      if input.next() == '}' { is_in_body = false }
    } else if not is_in_body or next == '@' or not skip_declaration(edit input) {
      return true
    }
  }
}

// Returns false if it turns out to be a rule. A value only has braces inside other brackets, unless
// it's that of a custom property.
fn skip_declaration(edit input: Scanner) -> Bool {
  is_custom = input.rest.starts_with("--")
  var depth = 0
  while input.peek() is some(char) {
    match char {
      '{' if depth == 0 and not is_custom => return false
      ';' if depth == 0 or not is_custom => break
      '}' if depth == 0 => break
      '(' | '[' | '{' => depth += 1
      ')' | ']' | '}' if depth > 0 => depth -= 1
      else => {}
    }

    skip_token(edit input)
    _ = skip_gap(edit input)
  }

  true
}

// A field loses its line breaks, which would have ended an unclosed string. So such a quote is
// passed over by itself, and can't hide the rules after it.
fn skip_token(edit input: Scanner) {
  var ahead = input
  if (read_string(edit ahead) catch _ { none }) is not none {
    input = ahead
    return
  }

  word = input.eat_chars_while(continues_name).lower_ascii()
  if word.is_empty() and input.next() == '\\' { _ = input.next() }
  if word == "url" { skip_bare_address(edit input) }
}

// Without quotes, the address in `url(…)` is all one token.
fn skip_bare_address(edit input: Scanner) {
  var ahead = input
  if not ahead.eat("(") { return }
  ahead.skip_while(spaces)
  if ahead.peek() is some('"' | '\'') { return }
  while ahead.next() is some(char) {
    if char == '\\' { _ = ahead.next() }
    if char == ')' {
      input = ahead
      return
    }
  }
}
