import test_tabs { BrowserTab, css, open_tab }
import ./visits { set_markup }

with test_tabs

fn tally(tab: BrowserTab, selector: Str, scrap: Str) -> Text {
  tab.type("Selector", selector)
  set_markup(tab, scrap)
  tab.texts(css(".tally"))[0]
}

test "all that's inside a <noscript> is text, in the head or the body" {
  set_time_limit(120s)
  tab = open_tab("/")
  page = `<head><noscript><img src="p.gif"></noscript><link rel="icon"></head><body><header></header></body>`
  expect tally(tab, "body > header:first-child", page) == "1 of 6 matches"
  expect tally(tab, "head > link", page) == "1 of 6 matches"
  expect tally(tab, "img", page) == "0 of 6 match"

  figure = `<figure><img><noscript><img src="a.png"></noscript></figure>`
  expect tally(tab, "figure img", figure) == "1 of 6 matches"
  expect tally(tab, "noscript:empty", figure) == "0 of 6 match"
}

test "the tags after an unclosed <svg> are read as a browser reads them" {
  set_time_limit(120s)
  tab = open_tab("/")
  for scrap in [
    "<div><svg></div><noscript></noembed><img></noscript><p>",
    "<div><svg></div><noembed><noscript></noscript><img></noembed><p>",
  ] {
    expect tally(tab, "body > p:nth-child(3)", scrap) == "1 of 7 matches"
  }

  expect tally(tab, "g > a", "<svg><noscript><g></noembed><a>") == "1 of 7 matches"
  expect tally(tab, "html > frameset", "<div><svg></div><noscript><img></noscript><frameset>")
    == "1 of 3 matches"
}

test "a notice names the parts of a table that are thrown away" {
  set_time_limit(120s)
  tab = open_tab("/")
  for scrap in [
    "<div><tr><td>1</td></tr></div>",
    `<style>td{color:red}</style><tr><td>1</td></tr>`,
  ] {
    expect tally(tab, "*", scrap) == "4 of 4 match"
    expect tab.texts(css(".notice"))
      == ["The browser threw away each <tr> and <td> that has no <table> around it."]
  }

  expect tally(tab, "table td", "<tr><td>1</td></tr>") == "1 of 7 matches"
  expect tab.count(css(".notice")) == 0
  set_markup(tab, "<div><!-- <tr> --><template><tr></tr></template></div>")
  expect tab.count(css(".notice")) == 0
}

test "a template that becomes a shadow root is no part of the tree, and any other stays" {
  set_time_limit(120s)
  tab = open_tab("/")
  root = `<template shadowrootmode="open"></template>`
  expect tally(tab, "h2:first-child", "<x-card>{root}<h2></h2></x-card>") == "1 of 5 matches"
  expect tally(tab, "h2:first-child", "<x-card><template></template><h2></h2></x-card>")
    == "0 of 6 match"
  expect tally(tab, "li:first-child", "<ul>{root}<li></li></ul>") == "0 of 6 match"
}
