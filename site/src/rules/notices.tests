import ./place { Source }
import ./samples { sheet_of }

fn excerpts_left_out(text: Str) -> Text {
  sheet_of(text).notices
    .filter(found => found.fate == :left_out)
    .map(found => found.excerpt)
    .join(" | ")
}

test excerpts_left_out {
  `a { --x: 1 b { top: 0 } } i { --y: { top: 0 }; --z: "{" }` => "1 b \{ top: 0 }"
  `@import "x.css"; a..b { i..j { } }`                => `@import "x.css" | a..b`
  `@scope (a) { b { top: 0 } } a { @starting-style { top: 0 } }` => "@scope (a) | @starting-style"
  `@media print { a { &-b { top: 0 } } }`             => "&-b"
  `@layer a, b { i { top: 0 } } @layer a b;`          => "@layer a, b | @layer a b"
  `@charset "x" a { top: 0 }`                         => `@charset "x" a`
  `a { top 0 } b`                                     => "top 0 | b"
  `@charset "x"; @font-face { src: url(a) } @page { @top-left { a: b } }` => ""
  `@font-face { a: b src: c } @keyframes k { to { filter: progid:a } }` => ""
  `@font-face { --a: ! b { top: 0 } }`                => "@font-face"
  `@-webkit-keyframes k { FROM, 5.5% { top: 0 } }`    => ""
  `@keyframes k { to { top: 0 } a { top: 0 }`         => "@keyframes k"
  `@font-face { src: url(a); a { top: 0 }`            => "@font-face"
  `@keyframes k { @x a { top: 0 }`                    => "@keyframes k"
  `@font-face { @x a { top: 0 }`                      => "@font-face"
  `@keyframes k a { top: 0 } @font-face b { top: 0 }` => "@keyframes k a | @font-face b"
}

const scraps: List<Text> = [
  "\{",
  "}",
  "(",
  ")",
  "[",
  ";",
  ":",
  "b",
  "'",
  "\"",
  "/*",
  "url(",
  "\\",
  "@x",
  "@import",
  "@layer ",
  "@media print \{",
  "@scope \{",
  "@keyframes k \{",
  "@font-face \{",
  "to \{",
  "a \{",
  "top: 0",
  "--x:",
  "!",
  "\n",
]

test "whatever comes before a rule, it's read or there's a notice" (picks: List<u8>) {
  before = picks.map(pick => scraps[Int(pick) % scraps.size]).join("")
  sheet = sheet_of("{before}\n.it \{ left: 0 }")
  is_read = sheet.rules.any(rule => rule.settings.any(it => it.declaration.property == "left"))
  expect is_read or sheet.notices.any(found => found.fate == :left_out)
}

// Each opens one block, with its brace on its last line.
const openers: List<Text> = [
  "a \{",
  "a,\nb\n\{ top: 0;",
  "a..b \{",
  "@media print \{",
  "@layer \{",
  "@scope (a) \{",
  "@font-face \{",
  "@keyframes k \{",
  "@import 'a' \{",
  "--a: \{",
]

const balanced: List<Text> = [
  `b { top: 0 }`,
  `/* { */`,
  `/* } */`,
  `[a="{"] { content: '}' }`,
  `.a\{ { b: url({) }`,
]

type Line = opener(u8) | closer | other(u8)

test "each brace that's open at the end of a sheet has a notice, and no other does" (
  first: List<Line>,
  second: List<Line>,
) {
  set_time_limit(240s)
  var texts = List<Text>(), wanted = List<Place>()
  for (source, drawn) in [(Source.field, first), (Source.style(1), second)] {
    var text = "", open = List<Place>()
    for line in drawn {
      match line {
        :opener(pick) => {
          text.add(openers[Int(pick) % openers.size])
          open.push(Place { source, line: text.count("\n") + 1 })
        }
        :closer => {
          text.add("}")
          _ = open.pop()
        }
        :other(pick) => text.add(balanced[Int(pick) % balanced.size])
      }

      text.add("\n")
    }

    texts.push(text)
    wanted.append(open)
  }

  found =
    sheet_of(texts[0], style: texts[1]).notices.filter(it => it.reason.contains("never closed"))
  expect found.map(it => it.place) == wanted
}
