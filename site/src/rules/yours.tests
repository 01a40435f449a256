import ./sheet { Input }

fn find_in(text: Str, selector: Str) -> Yours {
  find(sheet.read([Input { source: :field, text }]), selector)
}

fn is_found(text: Str, selector: Str) -> Bool { not find_in(text, selector).copies.is_empty() }

test is_found {
  `.a>b,i{color:red}`, `/* x */ .a > b , i { COLOR : red; /* y */ }` => true
  `a/**/.b { top: 0!important }`, `a.b { top: 0 ! important }`       => true
  `[a=b]:nth-child(2n-1) { top: 0 }`, `[ a = b ]:nth-child( 2n - 1 ) { top: 0 }` => true
  `a { b: f(1,2)g(3) 1/2 }`, `a { b: f( 1 , 2 ) g(3)/**/1 / 2 }`     => true
  `a { top: 0; >b{top:1} }`, `a { top: 0; > b { top: 1 } }`          => true
  `@layer x { p { & > a { top: 0 } } }`, `&>a { top: 0 }`            => true
  `a .b { top: 0 }`, `a.b { top: 0 }`                                => false
  `a :not(b i) { top: 0 }`, `a :not(bi) { top: 0 }`                  => false
  `[a="b c"] { top: 0 }`, `[a="bc"] { top: 0 }`                      => false
  `a { b: 1 2 }`, `a { b: 12 }`                                      => false
  `a { b: "c , d" }`, `a { b: "c,d" }`                               => false
  `a { b: calc(1% - 2%) }`, `a { b: calc(1%-2%) }`                   => false
  `a { top: 0 }`, `a { top: 0 !important }`                          => false
  `a { top: 0; left: 0 }`, `a { left: 0; top: 0 }`                   => false
  `a { top: 0; b { top: 1 } }`, `a { top: 0 }`                       => false
}

test "a rule that's in no sheet comes after all of them, without the rules nested in it" {
  text = `a { top: 0 }`
  yours = find_in(text, `a { top: 1; b { top: 2 } left: 3 } i { top: 4 }`)
  settings = yours.added?.settings else []
  expect settings.map(setting => setting.declaration.text()) == ["top: 1", "left: 3"]
  expect settings[0].order > text.size and yours.omissions.map(found => found.excerpt) == ["b"]
}

test "only a whole rule takes part" {
  expect find_in(`a { }`, each("", "a", "a..b")) == Yours {}
  expect find_in("", `a..b { top: 0 }`).omissions.map(found => found.excerpt) == ["a..b"]
}

const red = `.col { color: red }`

// The lines of yours and of the slip. Each % in the sheet stands for yours.
fn swallowed_at(text: Str) -> Text {
  yours = find_in(text.replace("%", red), red)
  found = yours.swallowed else return if yours.added is none { "read" } else { "missing" }
  "{found.place.label()} by {found.slip.label()}"
}

test swallowed_at {
  "a \{}\n;\n\n/* b */\n.COL, %\n.col\{COLOR:red;}" => "read"
  "a \{}\n;\n\n/* b */\n.col\n\{COLOR:red;" => "line 5 by line 2"
  "@media print \{\na \{};\n%\n}"           => "line 3 by line 2"
  "a \{};\n@media print \{\n%\n}"           => "line 3 by line 1"
  "@import 'a'\n@layer b \{\n%\n}"          => "line 3 by line 1"
  "a \{\ntop: 0;\nleft:auto\n%\n}"          => "line 4 by line 3"
  ":root \{\n--a: 0\nb \{}\n%"              => "line 4 by line 2"
  "a \{ background:\nurl(a),\nrgb(0,0,0;\n}\nb \{}\n%" => "line 6 by line 3"
  "a \{ content: 'a'\n'b }\n%"              => "line 3 by line 2"
  "a,\nb[c \{}\n%"                          => "line 3 by line 2"
  "a \{}\n/* note\nb \{}\n%\n/* other */"   => "line 4 by line 2"
  "/* note; see .a\n%"                      => "line 2 by line 1"
  "// %"                                    => "line 1 by line 1"
  "/* note %"                               => "line 1 by line 1"
  "@import'a'%"                             => "line 1 by line 1"
  "a\{content:'x}%b\{content:'y'}"          => "line 1 by line 1"
  "a..b \{ % }"                             => "read"
}

test "what isn't a copy of yours isn't one after a slip either" {
  slip =
    each("", ";", "}\n", "// note\n", "/* note\n", "@import 'a'\n", "\u{feff}", "a \{ top: f(}")
  other = each(
    ".nav %",
    "nav %",
    "nav%",
    ".nav,\n%",
    ".nav\n%",
    "nav >\n%",
    "a..b %",
    "/* % */",
    `.col { color: red; top: 0 }`,
    `.COL { color: red }`,
    `. col { color: red }`,
    `a { content: "%" }`,
  )
  expect swallowed_at(slip + other) == "missing"
}

test "nor is a keyframe, a custom property's block or the end of a selector after //" {
  expect find_in(`@keyframes k { to { top: 0 } }`, `to { top: 0 }`).added is not none
  expect swallowed_at(each(`a { --b: { % } }`, "nav\n%", "// .nav %", "// nav%")) == "missing"
}

test "a slip in a <style> swallows nothing in another sheet" {
  inputs: List<Input> = [
    Input { source: :field, text: "/* note" },
    Input { source: :style(1), text: "a \{}\n}\n{red}" },
  ]

  found = find(sheet.read(inputs), red).swallowed
  expect found?.place.label() == "line 3 of <style> 1"
  expect found?.slip.label() == "line 2 of <style> 1"
}

test "a brace that's open in one sheet encloses nothing in the next" {
  inputs: List<Input> = [
    Input { source: :field, text: "a \{" },
    Input { source: :style(1), text: red },
  ]

  yours = find(sheet.read(inputs), red)
  expect yours.copies.size == 1 and yours.enclosed is none
}

test "thousands of copies in one long rule are looked at in one pass" {
  expect swallowed_at("a \{ content: '{";%".repeat(5000)}' }") == "missing"
  expect swallowed_at("{"a,".repeat(10_000)}a..b \{ {"%".repeat(5000)} }") == "read"
}
