import ./outcomes { cascade_of }
import ./rulings
import ./samples { sheet_of }

fn find_in(text: Str, selector: Str) -> Yours { find(sheet_of(text), selector) }

test "a rule that's in no sheet comes after all of them, without the rules nested in it" {
  text = `a { top: 0 }`
  yours = find_in(text, `a { top: 1; b { top: 2 } left: 3 } i { top: 4 }`)
  settings = if yours is :added(rule, _) { rule.settings } else { [] }
  expect settings.map(setting => setting.declaration.text()) == ["top: 1", "left: 3"]
  expect settings[0].order > text.size and yours.notices().map(found => found.excerpt) == ["b"]
}

test "only a whole rule takes part" {
  expect find_in(`a { }`, each("", "a", "a..b")) == :no_rule(none)
  expect find_in("", `a..b { top: 0 }`).notices().map(found => found.excerpt) == ["a..b"]
}

fn about(text: Str) -> Text {
  rule = `a { top: 0 }`
  whole = text.replace("%", rule)
  rulings.about_yours(cascade_of(whole, selector: rule), find_in(whole, rule)) else ""
}

test "yours is placed in the innermost brace that's never closed, whatever else is said of it" {
  inside = "inside the block whose \{ on line 2 is never closed."
  expect about("@layer p \{\nnav \{\n@layer q \{\n% }") == "Yours is at line 4. It’s {inside}"
  expect about("%\nb \{\n%") == "Yours is at line 1 and line 3. The one at line 3 is {inside}"
  expect about("\n@font-face \{\n%")
    == "Yours is at line 3. That part of the sheet was left out. It’s {inside}"
  expect about("\nb \{ top: 0\n%")
    == "Yours is at line 3, but a slip on line 2 has swallowed it. It’s {inside}"
  expect about(each("%\nb \{", "nav \{ % }\nb \{")) == "Yours is at line 1."
}

test "a brace that's open in one sheet encloses nothing in the next" {
  rule = `.col { color: red }`
  expect find(sheet_of("a \{", style: rule), rule) is :copies([only])
    and only.spot.open_brace is none
}
