import ./holds { holds_on }
import ./rulings { entry_at }
import ./samples { document_of }
import ./sheet { Input }

// Each row's title, and then its best, its threats and its losers.
fn ruling(text: Str, selector: Str = "", style: Str = "") -> List<Text> {
  document = document_of(`<nav id="site"><a class="x y" style="` + style + `"></a></nav>`)
  rules = sheet.read([Input { source: :field, text }])
  mine = yours.find(rules, selector)
  added = if mine.added is some(rule) { holds_on(document, [rule], 1) } else { [] }
  attribute = read_attribute(document.element(1)).0
  found = settle(1, holds_on(document, rules.rules, 1) + added + [attribute], mine, Screen(rules))
  found.rows.flat_map(row => lines_of(found, row))
}

fn lines_of(found: Cascade, row: Row) -> List<Text> {
  var lines: List<Text> = ["# {rulings.title(row).0}"]
  if row.contest.best is some(best) { lines.push(value_at(found, row, best)) }
  for threat in row.contest.threats {
    lines.push("{value_at(found, row, threat)}? {rulings.dependence(found, row, threat)}")
  }

  for loss in row.contest.losses {
    lines.push("{value_at(found, row, loss.index)}: {rulings.reason(found, row, loss)}")
  }

  lines
}

fn value_at(found: Cascade, row: Row, index: Size) -> Text {
  entry_at(found, row, index).setting.declaration.value
}

test "your properties come first, and a custom one keeps its case" {
  expect ruling(`a { --b: 1; --B: 2; z-index: 3; color: 4 }`, selector: `a { top: 5; left: 6 }`)
      .filter(line => line.starts_with("#"))
    == ["# top", "# left", "# color", "# z-index", "# --B", "# --b"]
}

test "all competes for everything but direction and custom properties" {
  expect ruling(`a { top: 1; direction: 2; --x: 3; all: 4; left: 5 }`) == [
    "# all",
    "4",
    "# direction",
    "2",
    "# left",
    "5",
    "4: Loses to the later declaration. It loses only left.",
    "# top",
    "4",
    "1: Loses to the later declaration.",
    "# --x",
    "3",
  ]
}

test "a shorthand that loses to two others is told all that it lost" {
  expect ruling(`a { gap: 1 } .x { grid-row-gap: 2; column-gap: 3 }`)[2]
    == "1: Loses on classes, 1 to 0: 0-1-0 against 0-0-1."
  expect ruling(`a { inset: 1; top: 2; left: 3 }`)[2]
    == "1: Loses to the later declaration. It loses only top and left."
}

test "a logical property and a physical one are undecided against each other" {
  expect ruling(`a { width: 1; inline-size: 2 }`) == [
    "# inline-size",
    "2",
    "1: Loses to the later declaration. That’s if it stands for the same property at all.",
    "# width",
    "1",
    "2? Depends on the text’s direction and writing mode.",
  ]
  expect ruling(`a { bottom: 1; inset-block-start: 2 }`)
    == ["# bottom", "1", "# inset-block-start", "2"]
}

test "a list's undecided selector may lift it over a rival, but not over itself" {
  expect ruling(`a, #site a:hover { top: 1 } .x { top: 2 }`)
    == ["# top", "2", "1? Depends on :hover."]
  expect ruling(`a, a:hover { top: 1; top: 2 }`)
    == ["# top", "2", "1: Loses to the later declaration."]
  expect ruling(`.x, #site a:hover { top: 1 } a { top: 2 }`)[2]
    == "2: Loses on IDs or classes, depending on what’s undecided: from 0-1-0 to 1-1-1 against 0-0-1."
}

test "no winner is named if a condition could reorder the layers" {
  expect ruling(`@media print { @layer b; } @layer a { a { top: 1 } } @layer b { a { top: 2 } }`)
    == ["# top", "2", "1? Depends on the order of the layers, which @media print can change."]
}

test "a declaration after a nested rule comes after it" {
  expect ruling(`a { & { top: 1 } top: 2 }`)[1] == "2"
}

test "& is only undecided in a rule that's not in the sheet" {
  expect ruling(`#site a { top: 1 }`, selector: `& a { top: 2 }`)
    == ["# top", "1", "2? Depends on &."]
  expect ruling(`#site { & a { top: 2 } }`, selector: `& a { top: 2 }`) == ["# top", "2"]
}

test "the later of two in the attribute wins" {
  expect ruling(`#site a { top: 1 }`, style: "top: 2; top: 3")
    == ["# top", "3", "1: Loses to the style attribute.", "2: Loses to the later declaration."]
}
