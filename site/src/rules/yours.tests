import ./outcomes { cascade_of }
import ./rulings
import ./samples { sheet_of }

fn find_in(text: Str, selector: Str) -> Yours { find(sheet_of(text), selector) }

fn is_found(text: Str, selector: Str) -> Bool { not find_in(text, selector).copies.is_empty() }

test is_found {
  `.a>b,i{color:red}`, `/* x */ .a > b , i { COLOR : red; /* y */ }` => true
  `a/**/.b { top: 0!important }`, `a.b { top: 0 ! important }`       => true
  `[a=b]:nth-child(2n-1) { top: 0 }`, `[ a = b ]:nth-child( 2n - 1 ) { top: 0 }` => true
  `a { b: f(1,2)g(3) 1/2 }`, `a { b: f( 1 , 2 ) g(3)/**/1 / 2 }`     => true
  `a { top: 0; >b{top:1} }`, `a { top: 0; > b { top: 1 } }`          => true
  `@layer x { p { & > a { top: 0 } } }`, `&>a { top: 0 }`            => true
  `a .b { top: 0 }`, `a.b { top: 0 }`                                => false
  `a :not(b i) { top: 0 }`, `a :not(bi) { top: 0 }`                  => false
  `[a="b c"] { top: 0 }`, `[a="bc"] { top: 0 }`                      => false
  `a { b: 1 2 }`, `a { b: 12 }`                                      => false
  `a { b: "c , d" }`, `a { b: "c,d" }`                               => false
  `a { b: calc(1% - 2%) }`, `a { b: calc(1%-2%) }`                   => false
  `a { top: 0 }`, `a { top: 0 !important }`                          => false
  `a { top: 0; left: 0 }`, `a { left: 0; top: 0 }`                   => false
  `a { top: 0; b { top: 1 } }`, `a { top: 0 }`                       => false
}

test "a rule that's in no sheet comes after all of them, without the rules nested in it" {
  text = `a { top: 0 }`
  yours = find_in(text, `a { top: 1; b { top: 2 } left: 3 } i { top: 4 }`)
  settings = yours.added?.settings else []
  expect settings.map(setting => setting.declaration.text()) == ["top: 1", "left: 3"]
  expect settings[0].order > text.size and yours.notices.map(found => found.excerpt) == ["b"]
}

test "only a whole rule takes part" {
  expect find_in(`a { }`, each("", "a", "a..b")) == Yours {}
  expect find_in("", `a..b { top: 0 }`).notices.map(found => found.excerpt) == ["a..b"]
}

fn about(text: Str) -> Text {
  rule = `a { top: 0 }`
  whole = text.replace("%", rule)
  rulings.about_yours(cascade_of(whole, selector: rule), find_in(whole, rule)) else ""
}

test "yours is placed in the innermost brace that's never closed, whatever else is said of it" {
  inside = "inside the block whose \{ on line 2 is never closed."
  expect about("@layer p \{\nnav \{\n@layer q \{\n% }") == "Yours is at line 4. It’s {inside}"
  expect about("%\nb \{\n%") == "Yours is at line 1 and line 3. The one at line 3 is {inside}"
  expect about("\n@font-face \{\n%")
    == "Yours is at line 3. That part of the sheet was left out. It’s {inside}"
  expect about("\nb \{ top: 0\n%")
    == "Yours is at line 3, but a slip on line 2 has swallowed it. It’s {inside}"
  expect about(each("%\nb \{", "nav \{ % }\nb \{")) == "Yours is at line 1."
}

test "a brace that's open in one sheet encloses nothing in the next" {
  rule = `.col { color: red }`
  yours = find(sheet_of("a \{", style: rule), rule)
  expect yours.copies.size == 1 and yours.enclosed is none
}
