import scan { ParseError }
import ../rules/english { quoted }
import ../rules/tokens { escape_name }
import ../rules/unescaped
import ../state/sample

// Says why a selector can't be read, and marks the character where that became clear.
pub view Mistake(text: Str, error: ParseError) {
  rest = text[error.offset..]
  marked = rest.chars.first()?.utf8_size() else 0

  <div class="mistake" role="alert">
    <code>{text[..error.offset]}<mark>{rest[..marked]}</mark>{rest[marked..].first_bytes(60)}</code>
    if sample.tree is some(tree) and unescaped.class_around(text, error, tree) is some(name) {
      <p>"Write "<code>".{escape_name(name)}"</code>" for the markup’s class {quoted(name)}."</p>
    } else {
      <p>{error.message}</p>
    }
  </div>
}
