// Who wins each property, and why the others lose. The winners_*.tests have the rest of the panel.
import test_tabs { css, open_tab }
import ../visits { set_markup }
import ./winners_steps { blue, navbar, open_sheet, reasons, red, set_sheet, shown, winners }

with test_tabs

test "yours loses one property to !important, and wins another on IDs" {
  tab = open_sheet(
    [`.nav-link { color: white !important; padding: 8px }`, `#site a.active { margin: 0 }`],
    selector: `#site .nav-link { color: red; padding: 0 }`,
    markup: navbar,
  )

  expect shown(tab)
    == [
      "color",
      "Wins | color: white !important | .nav-link line 1",
      "Loses | color: red yours | #site .nav-link Selector | Loses to !important.",
      "padding",
      "Wins | padding: 0 yours | #site .nav-link Selector",
      "Loses | padding: 8px | .nav-link line 1 | Loses on IDs, 1 to 0: 1-1-0 against 0-1-0.",
      "margin",
      "Wins | margin: 0 | #site a.active line 2",
    ].join(" | ")
  expect tab.is_visible(
    "Values aren’t checked. Inherited styles and the browser’s own aren’t counted."
  )
}

test "the style attribute beats any rule that's no more important" {
  tab = open_sheet([`#site a { color: red }`], markup: navbar)
  set_markup(tab, navbar.replace("href", `style="color: gray" href`))
  expect shown(tab).starts_with("color | Wins | color: gray | the style attribute | Loses")
  expect reasons(tab) == ["Loses to the style attribute."]
  set_sheet(tab, [`#site a { color: red !important }`])
  expect winners(tab) == ["color: red !important"] and reasons(tab) == ["Loses to !important."]
  set_markup(tab, navbar.replace("href", `style="color: gray !important" href`))
  expect winners(tab) == ["color: gray !important"]
  expect reasons(tab) == ["Loses to the style attribute."]
}

test "layers come before specificity, and are reversed by !important" {
  lines: List<Text> = [
    `@layer base, theme;`,
    `@layer theme { a { color: blue } }`,
    `@layer base { #site a { color: red } }`,
  ]

  tab = open_sheet(lines, markup: navbar)
  expect shown(tab).starts_with("color | Wins | color: blue | a line 2, @layer theme | Loses")
  expect reasons(tab) == ["Loses on its layer: a later layer beats an earlier one."]
  more = lines + [`* { color: green }`]
  set_sheet(tab, more)
  expect winners(tab) == ["color: green"]
  expect reasons(tab)[0] == "Loses on its layer: rules outside a layer beat those inside it."
  var important = more.join("\n")
  for name in ["blue", "red", "green"] { important = important.replace(name, "{name} !important") }
  set_sheet(tab, [important])
  expect winners(tab) == ["color: red !important"]
  expect reasons(tab) == [
    "Loses on its layer: among important declarations, an earlier layer beats a later one.",
    "Loses on its layer: among important declarations, rules inside a layer beat those outside it.",
  ]
}

test "a shorthand competes for each longhand" {
  lines: List<Text> = [
    `.nav-link { background-color: red; margin-top: 4px }`,
    `#site a { background: none }`,
    `a { margin: 0 }`,
  ]

  tab = open_sheet(lines, markup: navbar)
  expect tab.texts(css(".property h3")) == [
    "background-color",
    "part of background",
    "margin-right, margin-bottom, margin-left",
    "margin-top",
  ]
  expect winners(tab) == ["background: none", "background: none", "margin: 0", "margin-top: 4px"]
  expect reasons(tab) == [
    "Loses on IDs, 1 to 0: 1-0-1 against 0-1-0.",
    "Loses on classes, 1 to 0: 0-1-0 against 0-0-1. It loses only margin-top.",
  ]

  set_sheet(tab, lines + [`#site a { margin-inline-start: 1px }`])
  expect shown(tab).contains(
    [
      "margin-right, margin-bottom, margin-left undecided",
      "Applies | margin: 0 | a line 3 | unless",
      "May win | margin-inline-start: 1px | #site a line 4",
      "Depends on the text’s direction and writing mode.",
    ].join(" | ")
  )
}

test "a nested rule has the score of its heaviest parent" {
  rival = `.navbar a.nav-link.active { color: blue }`
  tab = open_sheet([`.navbar, #other { .active { color: red } }`, rival], markup: navbar)
  expect shown(tab)
    .starts_with("color | Wins | color: red | .active nested in .navbar, #other line 1")
  expect reasons(tab) == ["Loses on IDs, 1 to 0: 1-1-0 against 0-3-1."]
  set_sheet(tab, [`.navbar { .active { color: red } }`, rival])
  expect winners(tab) == ["color: blue"]
  expect reasons(tab) == ["Loses on classes, 3 to 2: 0-3-1 against 0-2-0."]
}

test "the best certain declaration applies unless an undecided one beats it" {
  lines: List<Text> = [
    `.nav-link { color: blue }`,
    `a:focus { color: black }`,
    `.nav-link:hover { color: red }`,
    `@media print { .active { color: gray } a { color: tan } }`,
  ]

  tab = open_sheet(lines, markup: navbar)
  expect shown(tab)
    == [
      "color undecided",
      "Applies | color: blue | .nav-link line 1 | unless",
      "May win | color: black | a:focus line 2 | Depends on :focus.",
      "May win | color: red | .nav-link:hover line 3 | Depends on :hover.",
      "May win | color: gray | .active line 4 | Depends on @media print.",
      "Loses | color: tan | a line 4 | Loses on classes, 1 to 0: 0-1-0 against 0-0-1.",
    ].join(" | ")

  set_sheet(tab, lines + [`#site a { color: green }`])
  outright = shown(tab)
  expect winners(tab) == ["color: green"] and reasons(tab).size == 5
  set_sheet(tab, lines + [`#site a { color: green }`, `#site a::before { color: pink }`])
  expect shown(tab) == outright

  set_sheet(tab, lines[1..2])
  expect shown(tab)
    .starts_with("color undecided | Nothing is sure to set it, but these may: | May win")
}

test "a long list of losers is cut short, but never of yours" {
  lines = List.filled_by(20, number => "a \{ top: {number} }") + [`#site a { top: auto }`]
  tab = open_sheet(lines, selector: `a { top: 15 }`, markup: navbar)
  expect tab.texts(css("[data-role=loser] .declaration"))[5..] == ["top: 5", "top: 15"]
  tab.click("Show more of the 20 that lose")
  expect reasons(tab).size == 20
}

test "long lists of what could win and of properties are cut short, but never of yours" {
  lines = List.filled_by(8, number => ".col:hover \{ top: {number + 1}px }")
  tab = open_sheet(lines, selector: lines[7])
  threats = css("[data-role=threat] .declaration")
  expect tab.texts(threats) == [1, 2, 3, 4, 5, 6, 8].map(pixels => "top: {pixels}px")
  tab.click("Show more of the 8 that could win")
  expect tab.texts(threats) == [1, 2, 3, 4, 5, 6, 7, 8].map(pixels => "top: {pixels}px")

  tab.type("Selector", "")
  set_sheet(tab, [".col \{ {List.filled_by(31, number => "--p{number}: 0;").join(" ")} }"])
  expect tab.count(css(".property")) == 30
  tab.click("Show more of the 31 properties")
  expect tab.count(css(".property")) == 31
}

test "the example shows several ways to lose, and fits a phone" {
  tab = open_tab("/")
  tab.resize(360, 740)
  tab.click("Examples")
  tab.click("It matches, and still loses")
  expect reasons(tab) == [
    "Loses to !important.",
    "Loses to the style attribute. It loses only padding-top.",
    "Loses on its layer: rules outside a layer beat those inside it.",
    "Loses to the later declaration.",
  ]
  expect tab.count(css("[data-role=threat]")) == 2 and tab.count(css(".left-out li")) == 1

  long = "x".repeat(90)
  set_sheet(tab, ["@import '{long}'; @layer {long} \{ a, .{long} \{ --{long}: {long} } }"])
  expect not tab.overflows_horizontally(css("html"))
    and not tab.overflows_horizontally(css("#winners"))
}
