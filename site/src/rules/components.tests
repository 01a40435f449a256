import ./parser { parse }
import ./unread { has_other_rule }
import ./syntax

// What each reader makes of a scrap in brackets: whether a sheet's next rule is read, whether that
// rule is noticed in Selector, and whether the scrap passes in an unknown part of a selector.
fn recovery(scrap: Str) -> Text {
  rules = "a \{ top: f({scrap}); } b \{}"
  in_a_sheet = if syntax.read_sheet(rules).size == 2 { "read" } else { "swallowed" }
  in_a_field = if has_other_rule(rules, parse(rules)) { "noticed" } else { "hidden" }
  "{in_a_sheet}, {in_a_field}, {if is_selector("a:f({scrap})") { "passes" } else { "mistake" }}"
}

fn is_selector(text: Str) -> Bool {
  _ = parse(text) catch _ { return false }
  true
}

test recovery {
  `"(" '}' \( (a)` => "read, noticed, passes"
  `"`              => "swallowed, noticed, mistake"
  `(`              => "swallowed, noticed, mistake"
  `[`              => "swallowed, noticed, passes"
  `/* ( */`        => "read, noticed, mistake"
  `url(')`         => "swallowed, noticed, mistake"
  `url(a'b)`       => "read, noticed, mistake"
  `url({)`         => "read, noticed, passes"
}
