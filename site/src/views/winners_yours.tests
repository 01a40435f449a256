// What the panel says of the rule in Selector, and where that rule competes.
import test_tabs { css }
import ../visits { set_markup }
import ./winners_steps {
  about_yours, blue, column, navbar, only_blue, open_sheet, pick_last, reasons, red, set_sheet,
  shown, winners,
}

with test_tabs

test "yours keeps its place in the sheet, or else comes last" {
  tab = open_sheet(
    [`.active { color: red }`, `.nav-link { color: blue }`],
    selector: `.active{color:red}`,
    markup: navbar,
  )
  expect shown(tab)
    == [
      "color",
      "Wins | color: blue | .nav-link line 2",
      "Loses | color: red yours | .active line 1 | Loses to the later declaration.",
    ].join(" | ")
  expect tab.texts(css(".about-yours")) == ["Yours is at line 1."]

  set_sheet(tab, [`.nav-link { color: blue }`])
  expect winners(tab) == ["color: red"]
  expect tab.texts(css(".about-yours"))
    == ["Yours isn’t in the style sheets, so it’s taken to come last."]

  tab.type("Selector", "")
  set_markup(tab, `<style>.active { color: green }</style>` + navbar)
  pick_last(tab)
  expect shown(tab).starts_with("color | Wins | color: green | .active line 1 of <style> 1 | Loses")
  expect reasons(tab) == ["Loses to the later declaration."] and tab.count(css(".about-yours")) == 0
}

test "the places of four copies of yours are named, and any others are marked all the same" {
  tab = open_sheet(List.filled(4, Text(red)), selector: red)
  expect about_yours(tab) == "Yours is at line 1, line 2, line 3 and line 4."
  set_sheet(tab, List.filled(5, Text(red)))
  expect about_yours(tab) == "Yours is at line 1, line 2, line 3, line 4 and elsewhere."
  expect tab.texts(css("[data-role=winner] .origin")) == ["line 5"]
  expect tab.texts(css(".contender .badge")) == List.filled(5, Text("yours"))
}

test "the page says when yours plays no part" {
  tab = open_sheet([`@scope (nav) { a { top: 0 } }`], selector: `a { top: 0 }`, markup: navbar)
  expect tab.texts(css(".about-yours"))
    == ["Yours is at line 1. That part of the sheet was left out."]
  expect tab.is_visible("Nothing that was read sets a property on it.")
  tab.type("Selector", `b { top: 0 }`)
  expect tab.has_text(css(".about-yours"), "It sets nothing on this element.")
}

test "yours is in no contest if a slip has swallowed it" {
  tab = open_sheet(["{blue};", red], selector: red)
  expect shown(tab) == only_blue
  expect about_yours(tab) == "Yours is at line 2, but a slip on line 1 has swallowed it."
  set_sheet(tab, [blue, "\u{feff}{red}"])
  expect shown(tab) == only_blue
  expect about_yours(tab) == "Yours is at line 2, but a slip on line 2 has swallowed it."
}

test "each common slip is named when it has swallowed yours" {
  tab = open_sheet([], selector: red)
  for slip in [
    `// note`,
    `}`,
    `/* note`,
    `@import "a.css"`,
    `.a { content: 'x }`,
    `.a { color: rgb(0,0,0 }`,
  ] {
    set_sheet(tab, [blue, slip, red])
    expect shown(tab) == only_blue
    expect about_yours(tab)
      .starts_with("Yours is at line 3, but a slip on line 2 has swallowed it.")
  }
}

test "a slip in a <style> can swallow yours too" {
  tab = open_sheet([blue], selector: red, markup: "<style>\n// note\n{red}\n</style>" + column)
  expect shown(tab) == only_blue
  expect about_yours(tab)
    == "Yours is at line 3 of <style> 1, but a slip on line 2 of <style> 1 has swallowed it."
}

test "a comment or a longer selector isn't a swallowed copy, and a sound copy still competes" {
  comes_last = "Yours isn’t in the style sheets, so it’s taken to come last."
  tab = open_sheet([blue, "/* {red} */"], selector: red)
  expect about_yours(tab) == comes_last and winners(tab) == ["color: red"]
  set_sheet(tab, [blue, "// note", ".nav {red}"])
  expect about_yours(tab) == comes_last and winners(tab) == ["color: red"]

  set_sheet(tab, ["{blue};", red, red])
  expect shown(tab).starts_with("color | Wins | color: red yours | .col line 3 | Loses")
  expect about_yours(tab) == "Yours is at line 3."
  set_sheet(tab, ["\u{feff}{red}", blue])
  expect winners(tab) == ["color: blue"] and reasons(tab) == ["Loses to the later declaration."]
  expect about_yours(tab) == "Yours is at line 1."
}
