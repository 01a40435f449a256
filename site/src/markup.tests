import test_tabs { css }
import ./visits { open_with }

with test_tabs

fn tally(selector: Str, scrap: Str) -> Text { open_with(selector, scrap).texts(css(".tally"))[0] }

test "all that's inside a <noscript> is text, in the head or the body" {
  page = `<head><noscript><img src="p.gif"></noscript><link rel="icon"></head><body><header></header></body>`
  expect tally("body > header:first-child", page) == "1 of 6 matches"
  expect tally("head > link", page) == "1 of 6 matches"
  expect tally("img", page) == "0 of 6 match"

  figure = `<figure><img><noscript><img src="a.png"></noscript></figure>`
  expect tally("figure img", figure) == "1 of 6 matches"
  expect tally("noscript:empty", figure) == "0 of 6 match"
}
