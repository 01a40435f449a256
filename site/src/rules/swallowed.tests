import ./outcomes { ruling }
import ./samples { sheet_of }
import ./yours

const red = `.col { color: red }`

// The lines of yours and of the slip. Each % in the sheet stands for yours.
fn swallowed_at(text: Str, style: Text? = none) -> Text {
  match yours.find(sheet_of(text.replace("%", red), style), red) {
    :swallowed(found) => "{found.rule.place.label()} by {found.slip.label()}"
    :copies(_) => "read"
    :added(_, _) => "missing"
    :no_rule(_) => "no rule"
  }
}

test swallowed_at {
  "a \{}\n;\n\n/* b */\n.COL, %\n.col\{COLOR:red;}" => "read"
  "a \{}\n;\n\n/* b */\n.col\n\{COLOR:red;" => "line 5 by line 2"
  "@media print \{\na \{};\n%\n}"           => "line 3 by line 2"
  "a \{};\n@media print \{\n%\n}"           => "line 3 by line 1"
  "@import 'a'\n@layer b \{\n%\n}"          => "line 3 by line 1"
  "a \{\ntop: 0;\nleft:auto\n%\n}"          => "line 4 by line 3"
  ":root \{\n--a: 0\nb \{}\n%"              => "line 4 by line 2"
  "a \{ background:\nurl(a),\nrgb(0,0,0;\n}\nb \{}\n%" => "line 6 by line 3"
  "a \{ content: 'a'\n'b }\n%"              => "line 3 by line 2"
  "a,\nb[c \{}\n%"                          => "line 3 by line 2"
  "a \{}\n/* note\nb \{}\n%\n/* other */"   => "line 4 by line 2"
  "/* note; see .a\n%"                      => "line 2 by line 1"
  "// %"                                    => "line 1 by line 1"
  "/* note %"                               => "line 1 by line 1"
  "@import'a'%"                             => "line 1 by line 1"
  "a\{content:'x}%b\{content:'y'}"          => "line 1 by line 1"
  "a..b \{ % }"                             => "read"
}

test "what isn't a copy of yours isn't one after a slip either" {
  slip =
    each("", ";", "}\n", "// note\n", "/* note\n", "@import 'a'\n", "\u{feff}", "a \{ top: f(}")
  other = each(
    ".nav %",
    "nav %",
    "nav%",
    ".nav,\n%",
    ".nav\n%",
    "nav >\n%",
    "a..b %",
    "/* % */",
    `.col { color: red; top: 0 }`,
    `.COL { color: red }`,
    `. col { color: red }`,
    `a { content: "%" }`,
  )
  expect swallowed_at(slip + other) == "missing"
}

test "nor is a keyframe, a custom property's block or the end of a selector after //" {
  expect yours.find(sheet_of(`@keyframes k { to { top: 0 } }`), `to { top: 0 }`) is :added(_, _)
  expect swallowed_at(each(`a { --b: { % } }`, "nav\n%", "// .nav %", "// nav%")) == "missing"
}

test "a slip in a <style> swallows nothing in another sheet" {
  expect swallowed_at("/* note", style: "a \{}\n}\n{red}")
    == "line 3 of <style> 1 by line 2 of <style> 1"
}

test "thousands of copies in one long rule are looked at in one pass" {
  expect swallowed_at("a \{ content: '{";%".repeat(5000)}' }") == "missing"
  expect swallowed_at("{"a,".repeat(10_000)}a..b \{ {"%".repeat(5000)} }") == "read"
}

// The slips, and the sound things that can come between one and a rule.
const interludes: List<Text> = [
  ";",
  "}",
  ",",
  ")",
  "<style>",
  "\u{feff}",
  "// note",
  "// it's .x; (or, a,",
  "/* note",
  "/* note; see .x",
  "/* a long\n * note about\n other things",
  `@import "a.css"`,
  "@import url(a.css) print",
  `@charset "x"`,
  "@layer p,\n q",
  "@media print",
  `.a { content: 'x }`,
  `.a { color: rgb(0,0,0 }`,
  `.a { background: url(a.png }`,
  `.a { top: 0`,
  `.a { top: 0;`,
  `:root { --gap: 4px`,
  `[title="x" { top: 0 }`,
  `@font-face { src: url(a);`,
  `@keyframes k { to { top: 0 }`,
  "/* closed */",
  "@layer p \{",
  "nav \{",
]

type Subject = child | class | list
type Layout = spread | minified | commented
type Stretch = interlude(u8) | rule(subject: Subject, layout: Layout)

fn laid_out(subject: Subject, layout: Layout, value: Int) -> Text {
  selector = ["nav > a", ".x", "b,\n.y"][Int(subject)]
  match layout {
    :spread => "{selector}\n\{\n  top: {value};\n  color: rgb(0, 0, {value});\n}"
    :minified => "{selector}\{top:{value};content:'}'}"
    :commented => "{selector} /* a */ \{ top: {value} /* b */ }"
  }
}

test "putting one of the sheet's own rules in Selector changes no contest" (
  stretches: List<Stretch>,
) {
  set_time_limit(240s)
  var lines = List<Text>(), rules = List<Text>()
  for value, stretch in stretches {
    match stretch {
      :interlude(pick) => lines.push(interludes[Int(pick) % interludes.size])
      :rule(subject, layout) => {
        rules.push(laid_out(subject, layout, value))
        lines.push(laid_out(subject, layout, value))
      }
    }
  }

  text = lines.join("\n")
  without = ruling(text).sorted()
  for rule in rules {
    expect ruling(text, selector: rule.replace("\n", " ")).sorted() == without
  }
}
