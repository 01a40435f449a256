// Looks through the rest of a paste, of which the parser only reads the first rule's selectors.
//
// In a sheet, whatever is left open swallows the rules after it. But this is asked whether the
// author pasted another rule, so unlike components.stet it lets no such slip hide one.
import scan { Scanner }
import ./components { address_start, closed_address }
import ./selector { Selector }
import ./tokens { continues_name, eat_bytes, skip_gap, skip_literal }

// Whether there's a later or a nested rule. `selectors` are what the parser made of `text`.
pub fn has_other_rule(text: Str, selectors: [Selector]) -> Bool {
  var input = scan.new(text[selectors[selectors.size - 1].steps[0].end()..])
  _ = skip_gap(edit input)
  var is_in_body = input.eat("\{")
  loop {
    _ = skip_gap(edit input)
    next = input.peek() else return false
    if next is ';' | '}' {
      if input.next() == '}' { is_in_body = false }
    } else if not is_in_body or next == '@' or not skip_declaration(edit input) {
      return true
    }
  }
}

// Returns false if it turns out to be a rule. A value only has braces inside other brackets, unless
// it's that of a custom property. So that an open bracket hides nothing, any kind of bracket closes
// it, and a semicolon ends an ordinary value even inside it.
fn skip_declaration(edit input: Scanner) -> Bool {
  is_custom = input.rest.starts_with("--")
  var depth = 0
  while input.peek() is some(char) {
    match char {
      '{' if depth == 0 and not is_custom => return false
      ';' if depth == 0 or not is_custom => break
      '}' if depth == 0 => break
      '(' | '[' | '{' => depth += 1
      ')' | ']' | '}' if depth > 0 => depth -= 1
      else => {}
    }

    skip_token(edit input)
    _ = skip_gap(edit input)
  }

  true
}

// A string or an address is only a token if it's closed. A field loses the line breaks that would
// have ended an open string, so such a quote is passed over by itself.
fn skip_token(edit input: Scanner) {
  if address_start(input.rest, 0) is some(start)
      and closed_address(input.rest, start) is some(address) {
    _ = eat_bytes(edit input, address.end)
  } else if input.eat_chars_while(continues_name).is_empty() {
    var ahead = input
    skip_literal(edit ahead) catch _ {
      _ = input.next()
      return
    }

    input = ahead
  }
}
