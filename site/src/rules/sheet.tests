import ./layers
import ./samples { sheet_of }
import ./screen { Screen }

// A line for each declaration, in order.
fn listing(sheet: Sheet) -> List<Text> {
  var lines = List<(Int, Text)>()
  for rule in sheet.rules {
    tiers = Screen(sheet, none).layer(rule.layer)
    layer: List<Text> = if tiers.is_empty() { [] } else { [layers.label(tiers)] }
    around = [rule.selectors.map(selector => selector.source).join(", ")] + layer + rule.conditions
    for setting in rule.settings {
      words = "{setting.place.label()}: {around.join(" / ")} / {setting.declaration.text()}"
      lines.push((setting.order, words))
    }
  }

  lines.sorted().map(line => line.1)
}

test "each declaration knows its line, its layer and its conditions" {
  sheet = read([
    Input {
      source: :field,
      text: "@layer x \{ a, b \{\ntop: 0; i \{ top: 1 }\n@media  print \{ top: 2 }\ntop: 3 } }",
    },
    Input {
      source: :style(1),
      text: `@layer x.y { @container (a) { b { top: 4 } } }`,
      media: "m",
      conditions: ["t"],
    },
  ])

  expect listing(sheet) == [
    "line 2: a, b / x / top: 0",
    "line 2: :is(a, b) i / x / top: 1",
    "line 3: a, b / x / @media print / top: 2",
    "line 4: a, b / x / top: 3",
    `line 1 of <style> 1: b / x.y / <style media="m"> / t / @container (a) / top: 4`,
  ]
}

test "a nested rule is at risk with the rule around it" {
  expect listing(sheet_of(`a, :bogus { b { top: 0 } }`))
    == ["line 1: :is(a, :bogus) b / :bogus / top: 0"]
}

test "a default namespace leaves its sheet undecided, and a prefix doesn't" {
  expect sheet_of(`@namespace url(x); a { top: 0 }`).rules[0].conditions == ["@namespace url(x)"]
  expect sheet_of(`@namespace p url(x); a { top: 0 }`).rules[0].conditions.is_empty()
}
