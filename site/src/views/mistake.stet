import scan { ParseError }

// Says why a selector can't be read, and marks the character where that became clear.
pub view Mistake(text: Str, error: ParseError) {
  rest = text[error.offset..]
  marked = rest.chars.first()?.utf8_size() else 0

  <div class="mistake" role="alert">
    <code>{text[..error.offset]}<mark>{rest[..marked]}</mark>{rest[marked..].first_bytes(60)}</code>
    <p>{error.message}</p>
  </div>
}
