// The Screen width field, and what it settles.
import test_tabs { BrowserTab, css }
import ../visits { open_copied_link }
import ./winners_steps { blue, column, open_sheet, pick_last, reasons, red, shown, winners }

with test_tabs

const grid: List<Text> = [
  `.col { width: 100% }`,
  `@media (min-width: 768px) { .md { width: 50% } }`,
  `@media (min-width: 992px) { .lg { width: 25% } }`,
]

fn winners_at(tab: BrowserTab, width: Int) -> List<Text> {
  tab.type("Screen width", "{width}")
  winners(tab)
}

fn failures(tab: BrowserTab) -> List<Text> { tab.texts(css("[data-role=ruled_out] .why")) }

fn about_width(tab: BrowserTab) -> Text { tab.texts(css("#about-width")).join("") }

test "a width settles the breakpoints" {
  tab = open_sheet(grid)
  undecided = shown(tab)
  expect tab.value("Screen width") == "" and undecided.starts_with("width undecided | Applies")
  expect about_width(tab) == "Give one in CSS pixels to settle @media."

  expect winners_at(tab, 767) == ["width: 100%"] and reasons(tab).is_empty()
  expect tab.texts(css("[data-role=ruled_out] .origin")) == ["line 2", "line 3"]
  expect about_width(tab) == "The sample is taken to be on a screen 767 pixels wide."

  tab.type("Screen width", "768")
  expect shown(tab)
    == [
      "width",
      "Wins | width: 50% | .md line 2",
      "Loses | width: 100% | .col line 1 | Loses to the later declaration.",
      "Doesn’t apply | width: 25% | .lg line 3 | At this width, @media (min-width: 992px) fails.",
    ].join(" | ")

  expect winners_at(tab, 992) == ["width: 25%"] and failures(tab).is_empty()
  expect reasons(tab) == ["Loses to the later declaration.", "Loses to the later declaration."]
  tab.type("Screen width", "")
  expect shown(tab) == undecided
}

test "anything but a whole number from 1 to 100,000 counts as empty, and the page says so" {
  tab = open_sheet(grid)
  undecided = shown(tab)
  for typed in ["0", "768.5", "100001", "wide"] {
    expect winners_at(tab, 100_000) == ["width: 25%"]
    tab.type("Screen width", typed)
    expect shown(tab) == undecided and tab.value("Screen width") == typed
    expect about_width(tab).starts_with("The screen’s width isn’t being used.")
  }
}

test "a width settles an @media that's nested in a rule, in rems" {
  tab = open_sheet([`.col { display: none; @media (width >= 48rem) { display: flex } }`])
  expect winners_at(tab, 767) == ["display: none"]
  expect winners_at(tab, 768) == ["display: flex"]
}

test "print never applies, however important, and a range has two ends" {
  tab = open_sheet([
    `.col { color: black }`,
    `@media print { .col { color: gray !important } }`,
    `@media only screen and (400px <= width < 800px) { .col { color: blue } }`,
  ])

  for (width, color) in [(399, "black"), (400, "blue"), (799, "blue"), (800, "black")] {
    expect winners_at(tab, width) == ["color: {color}"]
    expect shown(tab).contains(
      "Doesn’t apply | color: gray !important | .col line 2 | At this width, @media print fails."
    )
  }
}

test "not, or and commas are read as in a browser" {
  tab = open_sheet([
    `.col { color: black }`,
    `@media not all and (min-width: 640px) { .col { color: red } }`,
    `@media print, (min-width: 1200px) { .col { color: green } }`,
    `@media (width: 700px) or (width: 50em) { .col { color: tan } }`,
  ])

  for (width, color) in [
    (639, "red"), (640, "black"), (700, "tan"), (800, "tan"), (1200, "green"),
  ] {
    expect winners_at(tab, width) == ["color: {color}"]
  }
}

test "a <style>'s media counts too, and the condition that fails is the one that's named" {
  tab = open_sheet(
    [`.col { color: black }`],
    markup: `<style media="(min-width: 600px)">@media (max-width: 900px) { .col { color: red } }</style>`
      + column,
  )

  expect winners_at(tab, 600) == ["color: red"] and winners_at(tab, 900) == ["color: red"]
  expect winners_at(tab, 599) == ["color: black"]
  expect failures(tab) == [`At this width, <style media="(min-width: 600px)"> fails.`]
  expect winners_at(tab, 901) == ["color: black"]
  expect failures(tab) == ["At this width, @media (max-width: 900px) fails."]
}

test "yours is listed where it doesn't apply, though nothing else sets its property" {
  tab = open_sheet(
    [`@media (max-width: 767.98px) { .col { color: red } }`],
    selector: `.col { color: red }`,
  )

  tab.type("Screen width", "767")
  expect shown(tab) == "color | Wins | color: red yours | .col line 1"
  tab.type("Screen width", "768")
  expect shown(tab)
    == [
      "color | No declaration of it applies at this width.",
      "Doesn’t apply | color: red yours | .col line 1",
      "At this width, @media (max-width: 767.98px) fails.",
    ].join(" | ")
}

test "a long list of what doesn't apply is cut short, but never of yours, and fits a phone" {
  lines = List.filled_by(20, n => "@media {"x".repeat(90)} \{ @layer l \{ div \{ top: {n} } } }")
  tab = open_sheet(lines, selector: `div { top: 15 }`)
  tab.resize(360, 740)
  tab.type("Screen width", "375")
  expect tab.texts(css("[data-role=ruled_out] .origin"))[5..]
    == ["line 6, @layer l", "line 16, @layer l"]
  tab.click("Show more of the 20 that don’t apply")
  expect failures(tab).size == 20 and not tab.overflows_horizontally(css("#winners"))
}

test "the width outlasts a reload, and goes with a link and with Undo" {
  tab = open_sheet(grid)
  tab.type("Screen width", "768")
  friend = open_copied_link(tab)
  tab.reload()
  for other in [tab, friend] {
    pick_last(other)
    expect other.value("Screen width") == "768" and winners(other) == ["width: 50%"]
  }

  tab.click("Examples")
  tab.click("It matches, and still loses")
  expect tab.value("Screen width") == "" and tab.count(css("[data-role=threat]")) == 2
  tab.click("Undo")
  pick_last(tab)
  expect tab.value("Screen width") == "768" and winners(tab) == ["width: 50%"]
}
