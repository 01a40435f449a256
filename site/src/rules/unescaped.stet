// Traces a mistake to a class, such as "w-1.5", that was pasted into a selector just as it is.
import scan { ParseError }
import ./document { Document }
import ./parser { parse }
import ./tokens { continues_name, escape_name, read_escape }

// Returns the longest of the sample's classes that the mistake lies inside.
pub fn class_around(text: Str, error: ParseError, document: Document) -> Text? {
  classes = Set.of(document.nodes.flat_map(node => node.element.classes()))
  var found = List<Text>(), input = scan.new(text[..error.offset])
  while input.next() is some(char) {
    if char == '\\' { _ = input.next() }
    if char != '.' { continue }
    for name in classes {
      if is_at_fault(text, error, input.offset(), name) { found.push(name) }
    }
  }

  found.max_by(name => name.size)
}

// Whether the name is written at `start`, and escaping it clears up the mistake.
fn is_at_fault(text: Str, error: ParseError, start: Size, name: Str) -> Bool {
  end = start + (written_size(text[start..], name) else return false)
  if end < error.offset { return false }

  mended = text[..start] + escape_name(name)
  _ = parse(mended + text[end..]) catch next {
    is_the_same =
      end == error.offset and next.offset == mended.size and next.message == error.message
    return next.offset >= mended.size and not is_the_same
  }

  true
}

// Returns none unless `text` starts with the whole name. It may have some of its escapes already.
fn written_size(text: Str, name: Str) -> Size? {
  var input = scan.new(text)
  for char in name.chars {
    written = if char != '\\' and input.eat("\\") {
      read_escape(edit input)
    } else {
      try input.next()
    }

    if written != char { return none }
  }

  if input.peek() is some(next) and (continues_name(next) or next == '\\') { return none }
  input.offset()
}
