test "words are split at any of HTML's spaces, and not at a no-break space" {
  expect words_of(" a\tb\n c\u{a0}d ") == ["a", "b", "c\u{a0}d"]
}
