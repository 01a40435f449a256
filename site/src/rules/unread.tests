import ./parser { parse }

fn is_noticed(text: Str) -> Bool { has_other_rule(text, parse(text)) }

test is_noticed {
  `a, [b="{}c"] /* {} d */`       => false
  `a { } b`                       => true
  `a { @media print { top: 0 } }` => true
  `a { top: 0 b { } }`            => true
  `a { // don't b { } }`          => true
  `a { top: calc(1px; b { } }`    => true
  `a { top: url(x } b { }`        => true
}

test "no body makes it panic or hang" (body: Text) { _ = is_noticed("a \{{body}") }

// None of these is a rule, however much it looks like one.
const declarations: List<Text> = [
  "", "color: red;", `content: "} a {";`, `content: '\'{' "\\";`, `/* " } a { */`, `content: "/*";`,
  `font-family: a\{b\};`, `--theme: { a: b; c: { d } };`, `top: --pick({ 1px, 2px });`,
  `background: URL(data:a;b{c}/*@);`, `background: url( "a)}{" );`,
]

test "every kind of other rule is noticed, and no declaration is" {
  for body in declarations.flat_map(first => declarations.map(second => first + second)) {
    for alone in ["a \{{body}", "a \{{body}};", "a \{{body}} /* b \{} */"] {
      expect not is_noticed(alone)
    }

    for other in [`b:hover { top: 0 }`, `@import "b";`] {
      expect is_noticed("a \{{body} {other}}") and is_noticed("a \{{body}} {other}")
    }
  }
}
