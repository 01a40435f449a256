fn outline(items: [Item]) -> Text {
  items
    .map(item => match item.kind {
      :declaration(declaration) => declaration.text()
      :rule(selector, inner) => "{selector.trim()} [{outline(inner)}]"
      :at_rule(rule) => rule.heading()
        + if rule.items is some(inner) { " [{outline(inner)}]" } else { "" }
      :unreadable(_, flaw) => flaw.name
    })
    .join(" | ")
}

fn sheet(text: Str) -> Text { outline(read_sheet(text)) }

test sheet {
  `a{top:0;;left : 1px  2px}b{}`                => "a [top: 0 | left: 1px 2px] | b []"
  `a { content: "}"; COLOR: blue ! IMPORTANT }` => `a [content: "}" | color: blue !important]`
  `a { \74op: 0!/**/\69mportant/**/ }`          => "a [top: 0 !important]"
  `a { content: "!important" }`                 => `a [content: "!important"]`
  `a { --X: { b: c; } d; --y:; top: }`          => `a [--X: { b: c; } d | --y:  | malformed]`
  `a { b: URL(c;}/*); d: url( ")" ) }`          => `a [b: URL(c;}/*) | d: url( ")" )]`
  `a { b:hover { top: 0 } left: 0 }`            => "a [b:hover [top: 0] | left: 0]"
  `a { *zoom: 1; top 0; left: 0`                => "a [malformed | malformed | left: 0]"
  `@IMPORT "a;b"; @media print { a {} }`        => `@import "a;b" | @media print [a []]`
  `a { @media print { top: 0 } @x }`            => "a [@media print [top: 0] | @x]"
  `<!-- a {} /* b {} */ -->`                    => "a []"
  "\u{feff}é \{}"                               => "é []"
}

test "a stray semicolon or brace spoils the next selector, as in a browser" {
  expect sheet(`a {}; b {} } c {}`) == "a [] | ; b [] | } c []"
  expect sheet(`@media print { top: 0; a {} }`) == "@media print [top: 0; a []]"
}

test "whatever is left open is reported, since it may swallow rules" {
  expect sheet(each(`a { top: calc(1px } b { top: 0 }`, `a { b: url(c } d { e: url(f) }`))
    == "a [unclosed]"
  expect sheet("a \{ b: 'c\n; top: 0 }") == "a [unclosed | top: 0]"
  expect sheet(each(`a {} /* b {}`, `a {} @media (print { b {} }`)) == "a [] | unclosed"
}

test "a stray mark in a value is put down to its likeliest slip" {
  expect sheet(`a { top: 0 left: 0; top:: 0; top: 0 !important left: 0; top: é!improtant }`)
    == "a [stray_colon | doubled_colon | early_important | stray_bang]"
  expect sheet(`a { top: var(x) left: 0; top: ; top: !important; --a: !important }`)
    == "a [stray_colon | malformed | malformed | --a:  !important]"
}

test "a block that's too deep is passed over, and the rest is read" {
  found = sheet("a \{".repeat(5000) + "}".repeat(5000) + "b \{}")
  expect found.contains("[too_deep]") and found.ends_with("| b []")
}

test "an attribute has declarations and no braces" {
  expect outline(read_declarations("top: 0; }; left: 0 !important"))
    == "top: 0 | unclosed | left: 0 !important"
}

const scraps: List<Text> = [
  "\{",
  "}",
  "(",
  ")",
  ";",
  ":",
  "@",
  "a",
  "é",
  "--",
  "\\",
  "'",
  "/*",
  "*/",
  "url(",
  "!",
  "\n",
]

test "no text makes it panic or hang" (picks: List<u8>) {
  text = picks.map(pick => scraps[Int(pick) % scraps.size]).join("")
  _ = read_sheet(text)
  _ = read_declarations(text)
}
