import test_tabs { css, role }
import ../visits { open_with, pick, set_markup }
import ./winners_steps { open_sheet, shown }

with test_tabs

test "a rejected element shows the test that it failed, and every ancestor that was tried" {
  tab = open_with("main .menu a", `<main><nav class="menus"><div><div><div><div><div><div><a>`)
  pick(tab, "<a>")
  expect tab.texts(css("#inspector h2")) == ["<a> out at step 2"]
  expect tab.texts(css(".summary")) == ["That step needs an ancestor that has the class “menu”."]
  expect tab.texts(css(".fatal .search")) == ["Tried all 10 ancestors of <a>:"]
  tab.click("Show 2 more that failed")
  expect tab.texts(css(".fatal .attempt > span"))[6..] == [
    "nav.menus has only the class “menus”",
    "<main> has no classes",
    "<body> has no classes",
    "<html> has no classes",
  ]

  tab.click(css(".part code", text: "a"))
  expect tab.texts(css("#inspector h2")) == ["<a> still in"] and tab.count(css(".fatal")) == 0
}

test "an element that depends on state is never said to match" {
  tab = open_with("li:hover > a", "<ul><li><a>")
  pick(tab, "<a>")
  expect tab.texts(css("#inspector h2")) == ["<a> undecided"]
  expect tab.count(role(:img, "Undecided")) == 1 and tab.count(role(:img, "Passed")) == 2
  expect tab.count(css("[data-standing=match]")) == 0

  tab.type("Selector", "b + a")
  expect tab.texts(css(".fatal .search")) == ["There’s no previous sibling of <a> to try."]
}

test "the pick outlasts an edit to its attributes, but not its removal" {
  tab = open_with(".on", "<p></p><a>")
  pick(tab, "<a>")
  set_markup(tab, `<p></p><a class="on">`)
  expect tab.texts(css("#inspector h2")) == ["a.on matches"]
  set_markup(tab, "<p>")
  expect tab.count(css("#inspector h2")) == 0
}

test "a repair does what it promises" {
  tab = open_with("nav > a:hover", "<nav><p><a>")
  pick(tab, "<a>")
  expect tab.has_text(css(".advice"), "nav a:hover would leave it undecided.")
  tab.type("Selector", "nav > a")
  expect tab.has_text(css(".advice"), "nav a would match it.")
  tab.click("Use nav a")
  expect tab.value("Selector") == "nav a" and tab.texts(css("#inspector h2")) == ["<a> matches"]
}

test "a rival only competes for an element that it matches" {
  tab = open_with("a", `<nav id="top"><a>`)
  pick(tab, "<a>")
  tab.type("Rival", "#top a")
  expect tab.has_text(css(".advice"), "The rival wins on IDs, 1 to 0.")
  expect tab.has_text(css(".advice"), "This contest is only about specificity.")
  tab.type("Rival", "#top a:hover")
  expect tab.has_text(css(".advice"), "is undecided here.")
  tab.type("Rival", "#top a::after")
  expect tab.has_text(css(".advice"), "doesn’t compete") and tab.count(css(".advice small")) == 0
  tab.type("Rival", "#top")
  expect tab.texts(css(".advice"))
    == ["The rival #top doesn’t match it, so it can’t override yours here."]

  tab.type("Selector", "b, i, nav a")
  expect tab.texts(css(".advice")) == ["nav a, in the same list, does match it."]
}

test "nothing is said to match by a rule that a browser may drop" {
  tab = open_with("a, [href=x s]", `<nav><p><a href="/a">A</a></nav>`)
  pick(tab, `<a href="/a">`)
  expect tab.texts(css("#inspector h2")) == ["<a> undecided"]
  expect tab.texts(css(".tally")) == ["0 of 6 match, 1 undecided"]
  expect tab.texts(css(".summary"))
    == ["No step has rejected it, but a browser may drop the whole rule."]
  expect tab.texts(css(".doubt b")) == ["[href=x s] may be invalid."]

  tab.type("Selector", "nav > a, p a, b:bogus")
  expect tab.has_text(css("#inspector"), "nav a would leave it undecided.")
  expect tab.has_text(css("#inspector"), "p a, in the same list, is undecided.")

  tab.type("Selector", "a, :is(:bogus), b:hover")
  expect tab.texts(css("#inspector h2")) == ["<a> matches"] and tab.count(css(".doubt")) == 0
  tab.type("Rival", "nav a, b:bogus")
  expect tab.has_text(css("#inspector"), "The rival nav a is undecided here.")
}

test "a list competes with the heaviest of its selectors that match" {
  tab = open_with("a, #top a", `<nav id="top"><a class="x">`)
  pick(tab, `<a class="x">`)
  tab.type("Rival", ".x")
  expect tab.has_text(css(".advice"), "Yours wins on IDs, 1 to 0.")
  tab.type("Selector", "a, #top, #top a::after")
  expect tab.has_text(css(".advice"), "The rival wins on classes, 1 to 0.")
  tab.type("Selector", "a, a:hover")
  expect tab.has_text(css(".advice"), "The winner is undecided.")
}

test "only a script could say whether a custom element is disabled" {
  tab = open_with(":not(:disabled)", "<x-input disabled></x-input><input disabled><input>")
  expect tab.texts(css(".standing"))[3..] == ["undecided", "out at step 1", "matches"]
  expect tab.count(css(".doubt")) == 0
  pick(tab, "<x-input disabled>")
  expect tab.texts(css("#inspector .reason")) == [
    "A script could make the custom element <x-input> a form control, so :disabled and :enabled are undecided on it.",
  ]

  tab.type("Selector", "input:disabled")
  expect tab.texts(css(".standing"))[3..] == ["out at step 2", "matches", "out at step 1"]
}

test "a doubt about a custom element is traced both in the inspector and among the winners" {
  tab = open_sheet(
    [`p { color: blue }`, `:disabled ~ p { color: red }`],
    selector: "p:is(:disabled ~ *)",
    markup: "<x-a></x-a><x-b></x-b><p>Tea</p>",
  )

  expect tab.texts(css("#inspector h2")) == ["<p> undecided"]
  expect tab.texts(css("#inspector .reason")) == [
    "A script could make the custom element <x-b> or <x-a> a form control, so :disabled and :enabled are undecided on it.",
  ]
  expect shown(tab)
    == [
      "color undecided",
      "Applies | color: blue | p line 1 | unless",
      "May win | color: red | :disabled ~ p line 2 | Depends on :disabled.",
    ].join(" | ")
}

test "a long address shows how it ends" {
  tab = open_with(`a[href$=".pdf"]`, "<a href='/{"a".repeat(200)}.pdf?download=1'>")
  tab.click(css(".element[aria-level='3']"))
  expect tab.texts(css("#inspector h2")) == ["<a> out at step 1"]
  for place in [".instead", ".attempt"] {
    expect tab.has_text(css(place), "has href set to “/aaa")
    expect tab.has_text(css(place), "aaa.pdf?download=1”")
  }
}

test "the white space that made a test fail is plain to see" {
  set_time_limit(120s)
  tab = open_with(`[class="btn primary"]`, "<a>")
  pick(tab, "<a>")
  for (gap, seen) in [
    ("  ", "‹2 spaces›"),
    ("\t", "‹tab›"),
    ("\n", "‹line break›"),
    ("\u{a0}", "‹no-break space›"),
  ] {
    set_markup(tab, "<a class=\"btn{gap}primary\">Go</a>")
    expect tab.texts(css("#inspector h2 span")) == ["out at step 1"]
    expect tab.has_text(css(".summary:not(.instead)"), "class set to “btn primary”.")
    for place in [".instead", ".attempt"] {
      expect tab.has_text(css(place), "has class set to “btn{seen}primary”")
    }
  }

  tab.type("Selector", `[class="btn  primary"]`)
  set_markup(tab, `<a class="btn primary">Go</a>`)
  expect tab.texts(css(".summary")) == [
    "That step needs an element that has the attribute class set to “btn‹2 spaces›primary”.",
    "But a.btn.primary has class set to “btn primary”.",
  ]
  expect tab.texts(css("#inspector .test")) == [`[class="btn‹2 spaces›primary"]`]
}
