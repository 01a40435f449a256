// The notices of what is left out, and of what is still read but likely a slip.
import test_tabs { BrowserTab, css }
import ../visits { open_copied_link, pick, set_markup }
import ./winners_steps {
  about_yours, blue, navbar, only_blue, open_sheet, pick_last, red, set_sheet, shown, winners,
}

with test_tabs

fn left_out(tab: BrowserTab) -> List<Text> { tab.texts(css(".left-out li")) }

fn still_read(tab: BrowserTab) -> List<Text> { tab.texts(css(".still-read li")) }

test "what's left out is listed and the rest is read, also after a reload and from a link" {
  tab = open_sheet(
    [
      `@import "x.css";`,
      `a..b { color: red !important }`,
      `@keyframes k { to { color: pink } }`,
      `a { content: "}"; COLOR: blue ! IMPORTANT }`,
      `#site a { color: green }`,
    ],
    markup: navbar,
  )

  friend = open_copied_link(tab)
  before = shown(tab)
  expect before
    == [
      "color",
      "Wins | color: blue !important | a line 4",
      "Loses | color: green | #site a line 5 | Loses to !important.",
      "content",
      `Wins | content: "}" | a line 4`,
    ].join(" | ")
  expect tab.texts(css(".left-out .origin")) == ["line 1", "line 2"]

  tab.reload()
  for other in [tab, friend] {
    pick_last(other)
    expect shown(other) == before and other.texts(css(".left-out .origin")) == ["line 1", "line 2"]
  }
}

test "the notice says where each thing is, in the markup too" {
  tab = open_sheet([`a { top: 0 }`], selector: `a..b { top: 1 }`, markup: navbar)
  set_markup(tab, "<style>\n\n@import 'a';</style>\n<link rel=stylesheet href=b><a style='top 2'>")
  pick(tab, `<a style="top 2">`)
  expect tab.texts(css(".left-out .origin"))
    == ["Selector", "line 3 of <style> 1", "line 4 of the markup", "the style attribute"]
  expect winners(tab) == ["top: 0"]
}

test "each thing that's left out has its own reason" {
  tab = open_sheet([
    blue,
    `.col { color:: red }`,
    `.col { color: red !important top: 0 }`,
    `.col { --a: 1 .b { top: 0 } }`,
    `@layer a b { .col { color: red } }`,
  ])

  expect shown(tab) == only_blue + ` | --a | Wins | --a: 1 .b { top: 0 } | .col line 4`
  expect tab.texts(css(".left-out .origin")) == ["line 2", "line 3", "line 4", "line 5"]
  expect tab.texts(css(".left-out small")) == [
    "Its value starts with a colon, which is probably one too many.",
    "Something follows !important, so a semicolon is probably missing.",
    "It’s read as the value of --a.",
    "It doesn’t name its layer as a browser requires.",
  ]
}

test "what's nested in yours is left out if yours is in no sheet" {
  tab = open_sheet(
    [],
    selector: `.col { color: red; b { top: 0 } @media print { top: 1px } left: 0 }`,
  )
  expect winners(tab) == ["color: red", "left: 0"]
  expect tab.texts(css(".property h3")) == ["color", "left"]
  expect tab.texts(css(".left-out li > *")) == [
    "b",
    "Selector",
    "A nested rule is only read in a style sheet.",
    "@media print",
    "Selector",
    "An at-rule is only read in a style sheet.",
  ]
}

test "a quote that's never closed in Selector gets a notice there, and another among the winners" {
  unclosed = `.col { content: "x } p { top: 0 }`
  tab = open_sheet([], selector: unclosed)
  expect tab.texts(css(".blueprint .notice"))
    == ["Only .col was read. This field also holds a later or a nested rule, which was left out."]
  expect tab.count(css(".property")) == 0
  expect tab.texts(css(".left-out li > *")) == [
    `content: "x } p { top: 0 }`,
    "Selector",
    "A bracket, a quote or a comment in it is unmatched, and may swallow what follows.",
  ]

  tab.type("Selector", unclosed + `" }`)
  expect tab.count(css(".blueprint .notice")) == 0 and left_out(tab).is_empty()
  expect winners(tab) == [`content: "x } p { top: 0 }"`]
}

test "a declaration with a stray colon or ! is dropped, with a notice" {
  tab = open_sheet([blue, ".col \{ color: red", "background: tan; top: 0 }"])
  expect shown(tab) == "{only_blue} | top | Wins | top: 0 | .col line 3"
  expect tab.texts(css(".left-out .origin")) == ["line 2"]
  expect tab.has_text(css(".left-out"), "a semicolon is probably missing")

  set_sheet(tab, [blue])
  tab.type("Selector", `.col { color: red !importnat }`)
  expect shown(tab) == only_blue and tab.texts(css(".left-out .origin")) == ["Selector"]
  expect tab.has_text(css(".left-out"), "misspelled")

  tab.type("Selector", "")
  set_markup(tab, `<div class="col" style="color: red background: tan">Tea</div>`)
  expect shown(tab) == only_blue and tab.texts(css(".left-out .origin")) == ["the style attribute"]
}

test "a stray colon or ! gets a notice even where a browser keeps the declaration" {
  tab = open_sheet([`.col { --gap: 4px color: red; top: var(--x) left: 0 }`])
  expect tab.texts(css(".property h3")) == ["top", "--gap"]
  expect winners(tab) == ["top: var(--x) left: 0", "--gap: 4px color: red"]
  expect tab.texts(css(".still-read code")) == ["--gap: 4px color: red", "top: var(--x) left: 0"]
  expect left_out(tab).is_empty()

  set_sheet(tab, [`.col { --a: 1 !importnat; top: var(--x) !importnat; left: 0 }`])
  expect tab.texts(css(".property h3")) == ["left"] and still_read(tab).is_empty()
  expect tab.texts(css(".left-out code")) == ["--a: 1 !importnat", "top: var(--x) !importnat"]

  set_sheet(tab, [`.col { content: "a: b!"; background: url(data:x); color: red ! IMPORTANT }`])
  expect winners(tab) == ["background: url(data:x)", "color: red !important", `content: "a: b!"`]
  expect left_out(tab).is_empty() and still_read(tab).is_empty()
}

test "a brace that's never closed gets a notice, and yours is said to be inside it" {
  tab = open_sheet([blue, ".nav \{ margin: 0;", red])
  expect shown(tab) == only_blue and tab.texts(css(".still-read .origin")) == ["line 2"]
  expect tab.texts(css(".still-read code")) == [".nav \{"]

  tab.type("Selector", red)
  expect shown(tab) == only_blue
  expect about_yours(tab)
    == "Yours is at line 3. It sets nothing on this element. It’s inside the block whose \{ on line 2 is never closed."

  set_sheet(tab, [blue, ".col \{ color: red"])
  expect winners(tab) == ["color: red"] and about_yours(tab) == "Yours is at line 2."
  tab.type("Selector", "")
  expect winners(tab) == ["color: red"] and tab.texts(css(".still-read .origin")) == ["line 2"]
}

test "each long list of notices is cut short by itself" {
  imports = List.filled_by(7, number => "@import \"{number + 1}.css\";")
  tab = open_sheet(imports + List.filled(7, Text("@layer \{")) + [blue])
  expect winners(tab) == ["color: blue"]
  expect tab.texts(css(".contender .origin"))[0].starts_with("line 15, @layer")
  expect tab.texts(css(".left-out :is(b, .origin, button)"))
    == ["Left out of the contest"]
      + [1, 2, 3, 4, 5, 6].map(line => "line {line}")
      + ["Show more of the 7 left out"]
  expect tab.texts(css(".still-read :is(b, .origin, button)"))
    == ["Still read, but likely a slip"]
      + [8, 9, 10, 11, 12, 13].map(line => "line {line}")
      + ["Show more of the 7 likely slips"]

  tab.click("Show more of the 7 left out")
  expect left_out(tab).size == 7 and still_read(tab).size == 6
}
