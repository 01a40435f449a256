import test_tabs { css, open_tab, role }
import ./views/winners_steps { about_yours, open_sheet, reasons, winners }
import ./visits

with test_tabs

test "a selector's parts are drawn as they're written, each with its reading" {
  tab = open_tab("/")
  tab.type("Selector", `#main > p.note + a { color: red }`)
  expect tab.texts(css(".diagram code")) == ["#main", ">", "p", ".note", "+", "a"]
  expect tab.texts(css(".diagram .caption")) == [
    "has the ID “main”",
    "directly inside",
    "is a <p>",
    "has the class “note”",
    "right after",
    "is an <a>",
  ]
  expect tab.texts(css(".role")).map(words => words.lower_ascii())
    == ["its parent", "previous sibling", "gets the style"]
  expect tab.texts(css(".part[data-column=types] code")) == ["p", "a"]
}

test "a mistake replaces the drawing until it's mended" {
  tab = open_tab("/")
  tab.type("Selector", "é .2col")
  expect tab.texts(css(".mistake mark")) == ["2"] and tab.count(css(".part")) == 0
  tab.type("Selector", " ")
  expect tab.is_visible("Type a selector, and its parts will be laid out here.")
  tab.type("Selector", "p")
  expect tab.texts(css(".sentence")) == ["Selects a <p>."] and tab.count(css(".mistake")) == 0
}

test "a list is shown one selector at a time, even if the chosen one is deleted" {
  tab = open_tab("/")
  tab.type("Selector", "h1, ul li")
  tab.click(role(:tab, "ul li"))
  expect tab.texts(css(".part code")) == ["ul", "li"]
  tab.type("Selector", "h1")
  expect tab.texts(css(".part code")) == ["h1"]
}

test "each undecided part is named once, even inside brackets" {
  tab = open_tab("/")
  tab.type("Selector", "a:hover :not(:lang(en), :hover)::after, b, i:hovr")
  expect tab.texts(css(".doubt code")) == [":hover", ":lang(en)", "::after", "i:hovr"]
  tab.click(role(:tab, "b"))
  expect tab.texts(css(".doubt b")) == ["i:hovr may be invalid."]
}

test "a long selector fits a phone" {
  tab = open_tab("/")
  tab.resize(360, 740)
  tab.type("Selector", "{".a-rather-long-class-name".repeat(4)} > [data-{"x".repeat(60)}], b")
  expect not tab.overflows_horizontally(css("html"))
  expect not tab.overflows_horizontally(css(".diagram"))
}

test "clicking and typing at random breaks nothing" {
  set_time_limit(120s)
  open_tab("/").run_random_steps(60)
}

test "either field says which selectors were read, if it holds another rule too" {
  tab = visits.open_with(
    `.card { .title { color: red } }`,
    `<div class="card"><h2 class="titel"></h2></div>`,
  )
  expect tab.texts(css(".tally")) == ["1 of 5 matches"]

  notice =
    "Only .card was read. This field also holds a later or a nested rule, which was left out."
  expect tab.texts(css(".blueprint .notice")) == [notice]
  for (field, beside) in [("Selector", ".blueprint .notice"), ("Rival", ".rival .notice")] {
    tab.type(field, `.card { padding: 0 } .card > h2 { color: red }`)
    expect tab.texts(css(beside)) == [notice]
    tab.type(field, `a, b > i { } p { }`)
    expect tab.has_text(css(beside), "Only a, b > i was read.")
    tab.type(field, `.card { content: "{"; } /* } x { */`)
    expect tab.count(css(".notice")) == 0
  }
}

test "a mistake inside one of the sample's classes is answered with that class, escaped" {
  tab = visits.open_with("*", `<div class="w-1.5 w-1/2 w-[10px] 2xl:p-4"></div>`)
  for (name, escaped) in [
    ("w-1.5", `.w-1\.5`),
    ("w-1/2", `.w-1\/2`),
    ("w-[10px]", `.w-\[10px\]`),
    ("2xl:p-4", `.\32 xl\:p-4`),
  ] {
    advice = "Write {escaped} for the markup’s class “{name}”."
    tab.type("Selector", ".{name}")
    expect tab.texts(css(".blueprint .mistake p")) == [advice] and tab.count(css(".standing")) == 0
    tab.type("Selector", escaped)
    expect tab.texts(css(".tally")) == ["1 of 4 matches"]
    tab.type("Rival", ".{name}")
    expect tab.texts(css(".rival .mistake p")) == [advice]
  }
}

test "the README's example runs as it's shown" {
  tab = open_sheet(
    [`.menu > a { color: red }`, `#site a { color: blue }`],
    selector: `.menu > a { color: red }`,
    markup: `<nav id="site" class="menu"><p><a href="/">Home</a></p></nav>`,
  )

  expect tab.texts(css("#inspector :is(h2, .summary)")) == [
    "<a> out at step 2",
    "That step needs a parent that has the class “menu”.",
    "But <p> has no classes.",
  ]
  expect winners(tab) == ["color: blue"]
  expect about_yours(tab) == "Yours is at line 1. It sets nothing on this element."

  tab.click("Use .menu a")
  expect tab.value("Selector") == `.menu a { color: red }`
  expect tab.texts(css("#inspector h2")) == ["<a> matches"] and winners(tab) == ["color: blue"]
  expect reasons(tab) == ["Loses on IDs, 1 to 0: 1-0-1 against 0-1-1."]
}
