// Holds the contests on one link, for the tests of the rules.
import ./cascade { Cascade, Row, read_attribute, settle }
import ./holds { holds_on }
import ./media { Width }
import ./rulings { entry_at }
import ./samples { document_of, sheet_of }
import ./screen { Screen }
import ./yours

pub fn cascade_of(text: Str, selector: Str = "", style: Str = "", width: Width? = none) -> Cascade {
  document = document_of(`<nav id="site"><a class="x y" style="` + style + `"></a></nav>`)
  rules = sheet_of(text)
  mine = yours.find(rules, selector)
  added = if mine is :added(rule, _) { holds_on(document, [rule], 1) } else { [] }
  attribute = read_attribute(document.element(1)).0
  settle(1, holds_on(document, rules.rules, 1) + added + [attribute], mine, Screen(rules, width))
}

// Each row's title, and then its best, its threats, its losers and what's ruled out.
pub fn ruling(text: Str, selector: Str = "", style: Str = "", width: Width? = none) -> List<Text> {
  found = cascade_of(text, selector, style, width)
  found.rows.flat_map(row => lines_of(found, row))
}

pub fn lines_of(found: Cascade, row: Row) -> List<Text> {
  var lines: List<Text> = ["# {rulings.title(row).0}"]
  if row.contest.best is some(best) { lines.push(value_at(found, row, best)) }
  for threat in row.contest.threats {
    lines.push("{value_at(found, row, threat)}? {rulings.dependence(found, row, threat)}")
  }

  for loss in row.contest.losses {
    lines.push("{value_at(found, row, loss.index)}: {rulings.reason(found, row, loss)}")
  }

  for index in row.ruled_out {
    entry = found.entries[index]
    lines.push("({entry.setting.declaration.value}) {rulings.failure(found, entry)}")
  }

  lines
}

pub fn value_at(found: Cascade, row: Row, index: Size) -> Text {
  entry_at(found, row, index).setting.declaration.value
}
