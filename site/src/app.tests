import test_tabs { css, open_tab, role }

with test_tabs

test "a selector's parts are drawn as they're written, each with its reading" {
  tab = open_tab("/")
  tab.type("Selector", `#main > p.note + a { color: red }`)
  expect tab.texts(css(".diagram code")) == ["#main", ">", "p", ".note", "+", "a"]
  expect tab.texts(css(".diagram .caption")) == [
    "has the ID “main”",
    "directly inside",
    "is a <p>",
    "has the class “note”",
    "right after",
    "is an <a>",
  ]
  expect tab.texts(css(".role")).map(words => words.lower_ascii())
    == ["its parent", "previous sibling", "gets the style"]
  expect tab.texts(css(".part[data-column=types] code")) == ["p", "a"]
}

test "a mistake replaces the drawing until it's mended" {
  tab = open_tab("/")
  tab.type("Selector", "é .2col")
  expect tab.texts(css(".mistake mark")) == ["2"] and tab.count(css(".part")) == 0
  tab.type("Selector", " ")
  expect tab.is_visible("Type a selector, and its parts will be laid out here.")
  tab.type("Selector", "p")
  expect tab.texts(css(".sentence")) == ["Selects a <p>."] and tab.count(css(".mistake")) == 0
}

test "a list is shown one selector at a time, even if the chosen one is deleted" {
  tab = open_tab("/")
  tab.type("Selector", "h1, ul li")
  tab.click(role(:tab, "ul li"))
  expect tab.texts(css(".part code")) == ["ul", "li"]
  tab.type("Selector", "h1")
  expect tab.texts(css(".part code")) == ["h1"]
}

test "each undecided part is named once, even inside brackets" {
  tab = open_tab("/")
  tab.type("Selector", "a:hover :not(:lang(en), :hover)::after, b, i:hovr")
  expect tab.texts(css(".doubt code")) == [":hover", ":lang(en)", "::after", "i:hovr"]
  tab.click(role(:tab, "b"))
  expect tab.texts(css(".doubt b")) == ["i:hovr may be invalid."]
}

test "a long selector fits a phone" {
  tab = open_tab("/")
  tab.resize(360, 740)
  tab.type("Selector", "{".a-rather-long-class-name".repeat(4)} > [data-{"x".repeat(60)}], b")
  expect not tab.overflows_horizontally(css("html"))
  expect not tab.overflows_horizontally(css(".diagram"))
}

test "clicking and typing at random breaks nothing" {
  set_time_limit(120s)
  open_tab("/").run_random_steps(60)
}
