import test_tabs { css, open_tab }
import ../visits

with test_tabs

test "each column lists the parts that it counts" {
  tab = open_tab("/")
  tab.type("Selector", "#a ul:where(.x) li[b] a:not(i, .c)")
  expect tab.texts(css(".yours .count")) == ["1", "2", "3"]
  expect tab.texts(css(".score-link b")) == ["1", "2", "3"]
  expect tab.texts(css(".yours [data-column=classes] code")) == ["[b]", ".c"]
  expect tab.texts(css(".yours .remark code")) == [":where(.x)", ":not(i, .c)"]
}

test "each selector in a rival list is compared, and the deciding column is marked" {
  tab = open_tab("/")
  tab.type("Selector", ".a".repeat(11))
  tab.type("Rival", "#a, p p.a, {"[a]".repeat(11)}")
  expect tab.texts(css(".outcome")) == [
    "The rival wins on IDs, 1 to 0. No number of classes outweighs an ID.",
    "Yours wins on classes, 11 to 1. The IDs are level, and no number of types outweighs a class.",
    "It’s a tie, so the rule that comes later in the style sheets wins.",
  ]
  expect tab.texts(css(".deciding code")) == ["#a", ".a"]

  tab.type("Rival", "#a >")
  expect tab.count(css(".outcome")) == 0 and tab.count(css(".rival .mistake")) == 1
}

test "no winner is named if an undecided part could change it" {
  tab = open_tab("/")
  tab.type("Rival", ".x")
  for selector in ["& a", ":is(a, #b:hovr)"] {
    tab.type("Selector", selector)
    expect tab.has_text(css(".outcome"), "The winner is undecided.")
    expect tab.count(css(".deciding")) == 0
  }
}

test "with a list, the panel says that it only compares the two selectors shown" {
  tab = visits.open_with(
    "a, #site .nav-link",
    `<header id="site"><nav class="navbar"><a class="nav-link">x</a></nav></header>`,
  )
  tab.type("Rival", ".navbar .nav-link")
  visits.pick(tab, `<a class="nav-link">`)
  expect tab.has_text(css(".advice"), "Yours wins on IDs")
  expect tab.texts(css(".scope")) == [
    "This compares only a with the rival .navbar .nav-link, the two selectors shown. Another in the list may change the outcome.",
  ]

  tab.type("Selector", "a")
  expect tab.has_text(css(".outcome"), "The rival wins on classes")
    and tab.count(css(".scope")) == 0
}
