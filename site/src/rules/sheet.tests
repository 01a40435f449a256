import ./layers
import ./samples { sheet_of }
import ./screen { Screen }

// A line for each declaration, in order.
fn listing(sheet: Sheet) -> List<Text> {
  var lines = List<(Int, Text)>()
  for rule in sheet.rules {
    tiers = Screen(sheet, none).layer(rule.layer)
    layer: List<Text> = if tiers.is_empty() { [] } else { [layers.label(tiers)] }
    around = [rule.selectors.map(selector => selector.source).join(", ")] + layer + rule.conditions
    for setting in rule.settings {
      words = "{setting.place.label()}: {around.join(" / ")} / {setting.declaration.text()}"
      lines.push((setting.order, words))
    }
  }

  lines.sorted().map(line => line.1)
}

fn left_out(text: Str) -> Text {
  sheet_of(text).notices
    .filter(found => found.fate == :left_out)
    .map(found => found.excerpt)
    .join(" | ")
}

test "each declaration knows its line, its layer and its conditions" {
  sheet = read([
    Input {
      source: :field,
      text: "@layer x \{ a, b \{\ntop: 0; i \{ top: 1 }\n@media  print \{ top: 2 }\ntop: 3 } }",
    },
    Input {
      source: :style(1),
      text: `@layer x.y { @container (a) { b { top: 4 } } }`,
      media: "m",
      conditions: ["t"],
    },
  ])

  expect listing(sheet) == [
    "line 2: a, b / x / top: 0",
    "line 2: :is(a, b) i / x / top: 1",
    "line 3: a, b / x / @media print / top: 2",
    "line 4: a, b / x / top: 3",
    `line 1 of <style> 1: b / x.y / <style media="m"> / t / @container (a) / top: 4`,
  ]
}

test "a nested rule is at risk with the rule around it" {
  expect listing(sheet_of(`a, :bogus { b { top: 0 } }`))
    == ["line 1: :is(a, :bogus) b / :bogus / top: 0"]
}

test "a default namespace leaves its sheet undecided, and a prefix doesn't" {
  expect sheet_of(`@namespace url(x); a { top: 0 }`).rules[0].conditions == ["@namespace url(x)"]
  expect sheet_of(`@namespace p url(x); a { top: 0 }`).rules[0].conditions.is_empty()
}

test left_out {
  `a { --x: 1 b { top: 0 } } i { --y: { top: 0 }; --z: "{" }` => "1 b \{ top: 0 }"
  `@import "x.css"; a..b { i..j { } }`                => `@import "x.css" | a..b`
  `@scope (a) { b { top: 0 } } a { @starting-style { top: 0 } }` => "@scope (a) | @starting-style"
  `@media print { a { &-b { top: 0 } } }`             => "&-b"
  `@layer a, b { i { top: 0 } } @layer a b;`          => "@layer a, b | @layer a b"
  `@charset "x" a { top: 0 }`                         => `@charset "x" a`
  `a { top 0 } b`                                     => "top 0 | b"
  `@charset "x"; @font-face { src: url(a) } @page { @top-left { a: b } }` => ""
  `@font-face { a: b src: c } @keyframes k { to { filter: progid:a } }` => ""
  `@font-face { --a: ! b { top: 0 } }`                => "@font-face"
  `@-webkit-keyframes k { FROM, 5.5% { top: 0 } }`    => ""
  `@keyframes k { to { top: 0 } a { top: 0 }`         => "@keyframes k"
  `@font-face { src: url(a); a { top: 0 }`            => "@font-face"
  `@keyframes k { @x a { top: 0 }`                    => "@keyframes k"
  `@font-face { @x a { top: 0 }`                      => "@font-face"
  `@keyframes k a { top: 0 } @font-face b { top: 0 }` => "@keyframes k a | @font-face b"
}

const scraps: List<Text> = [
  "\{",
  "}",
  "(",
  ")",
  "[",
  ";",
  ":",
  "b",
  "'",
  "\"",
  "/*",
  "url(",
  "\\",
  "@x",
  "@import",
  "@layer ",
  "@media print \{",
  "@scope \{",
  "@keyframes k \{",
  "@font-face \{",
  "to \{",
  "a \{",
  "top: 0",
  "--x:",
  "!",
  "\n",
]

test "whatever comes before a rule, it's read or there's a notice" (picks: List<u8>) {
  before = picks.map(pick => scraps[Int(pick) % scraps.size]).join("")
  sheet = sheet_of("{before}\n.it \{ left: 0 }")
  is_read = sheet.rules.any(rule => rule.settings.any(it => it.declaration.property == "left"))
  expect is_read or sheet.notices.any(found => found.fate == :left_out)
}

// Each opens one block, with its brace on its last line.
const openers: List<Text> = [
  "a \{",
  "a,\nb\n\{ top: 0;",
  "a..b \{",
  "@media print \{",
  "@layer \{",
  "@scope (a) \{",
  "@font-face \{",
  "@keyframes k \{",
  "@import 'a' \{",
  "--a: \{",
]

const balanced: List<Text> = [
  `b { top: 0 }`,
  `/* { */`,
  `/* } */`,
  `[a="{"] { content: '}' }`,
  `.a\{ { b: url({) }`,
]

type Line = opener(u8) | closer | other(u8)

test "each brace that's open at the end of a sheet has a notice, and no other does" (
  first: List<Line>,
  second: List<Line>,
) {
  set_time_limit(240s)
  var texts = List<Text>(), wanted = List<Place>()
  for (source, drawn) in [(Source.field, first), (Source.style(1), second)] {
    var text = "", open = List<Place>()
    for line in drawn {
      match line {
        :opener(pick) => {
          text.add(openers[Int(pick) % openers.size])
          open.push(Place { source, line: text.count("\n") + 1 })
        }
        :closer => {
          text.add("}")
          _ = open.pop()
        }
        :other(pick) => text.add(balanced[Int(pick) % balanced.size])
      }

      text.add("\n")
    }

    texts.push(text)
    wanted.append(open)
  }

  found =
    sheet_of(texts[0], style: texts[1]).notices.filter(it => it.reason.contains("never closed"))
  expect found.map(it => it.place) == wanted
}
