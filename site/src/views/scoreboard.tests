import test_tabs { css, open_tab }

with test_tabs

test "each column lists the parts that it counts" {
  tab = open_tab("/")
  tab.type("Selector", "#a ul:where(.x) li[b] a:not(i, .c)")
  expect tab.texts(css(".yours .count")) == ["1", "2", "3"]
  expect tab.texts(css(".score-link b")) == ["1", "2", "3"]
  expect tab.texts(css(".yours [data-column=classes] code")) == ["[b]", ".c"]
  expect tab.texts(css(".yours .remark code")) == [":where(.x)", ":not(i, .c)"]
}

test "each selector in a rival list is compared, and the deciding column is marked" {
  tab = open_tab("/")
  tab.type("Selector", ".a".repeat(11))
  tab.type("Rival", "#a, p p.a, {"[a]".repeat(11)}")
  expect tab.texts(css(".outcome")) == [
    "The rival wins on IDs, 1 to 0. No number of classes outweighs an ID.",
    "Yours wins on classes, 11 to 1. The IDs are level, and no number of types outweighs a class.",
    "It’s a tie, so the rule that comes later in the style sheets wins.",
  ]
  expect tab.texts(css(".deciding code")) == ["#a", ".a"]

  tab.type("Rival", "#a >")
  expect tab.count(css(".outcome")) == 0 and tab.count(css(".rival .mistake")) == 1
}

test "no winner is named if an undecided part could change it" {
  tab = open_tab("/")
  tab.type("Rival", ".x")
  for selector in ["& a", ":is(a, #b:hovr)"] {
    tab.type("Selector", selector)
    expect tab.has_text(css(".outcome"), "The winner is undecided.")
    expect tab.count(css(".deciding")) == 0
  }
}
