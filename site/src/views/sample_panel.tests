import test_tabs { css }
import ../visits { open_with, set_markup }

with test_tabs

test "each element shows whether it matches, or the step that rejected it" {
  tab = open_with("nav > :is(.on, b:hover)", `<nav><a class="on"></a><b></b></nav><a class="on">`)
  expect tab.texts(css(".standing"))[3..]
    == ["out at step 1", "matches", "undecided", "out at step 2"]
  expect tab.texts(css(".tally")) == ["1 of 7 matches, 1 undecided"]

  expect ["yes", "undecided", "no"].map(name => tab.count(css("[data-verdict={name}]")))
    == [3, 2, 5]
  expect tab.count(css(".track :first-child[data-verdict=no]")) == 1

  set_markup(tab, "no tags")
  tab.click("Add markup")
  expect tab.is_focused("Sample markup") and tab.count(css(".tally")) == 0
}

test "markup is repaired as a browser repairs it" {
  tab = open_with("tbody td", "<td>1<td><p><div>")
  expect tab.texts(css(".start-tag code")).join("")
    == "<html><head><body><table><tbody><tr><td><td><p><div>"
  expect tab.count(css(".start-tag i")) == 6
  expect tab.texts(css(".tally")) == ["2 of 10 match"]
  tab.type("Selector", "p div")
  expect tab.texts(css(".tally")) == ["0 of 10 match"]
}

test "a whole page keeps its head and the attributes of its frame" {
  tab = open_with(
    ".dark > head:has(title) + #top > p",
    `<html class="dark"><title>Hi</title><body id="top"><p>`,
  )
  expect tab.texts(css("[data-standing=match] code")) == ["<p>"]
}

test "the head and the body are rebuilt as the browser has them" {
  tab = open_with(
    "title + noscript",
    "<head><title>a</title><noscript><img src=x></noscript></head><body><p>",
  )
  expect tab.texts(css("[data-standing=match] code")) == ["<noscript>"]
  tab.type("Selector", ".a#b > p")
  set_markup(tab, "<body class=a><body id=b class=c><p>")
  expect tab.texts(css("[data-standing=match] code")) == ["<p>"]
  set_markup(tab, "\u{feff}<title></title><frameset><frame>")
  expect tab.texts(css(".start-tag code")).join("") == "<html><head><title><frameset><frame>"
}

test "a tag that's quoted in an attribute of <body> is left as it's written" {
  tab = open_with(`[title="the <html lang> tag"]`, `<body title="the <html lang> tag">`)
  expect tab.texts(css("[data-standing=match] code")) == [`<body title="the <html lang> tag">`]
}

test "a scrap of columns gets a table around it" {
  tab = open_with("col", "<col><col>")
  expect tab.texts(css(".tally")) == ["2 of 7 match"]
}

test "names in SVG have to be in their exact case, unlike those of the HTML inside it" {
  tab = open_with("*", `<svg viewBox="0"><foreignObject><p lang="en">`)
  for (selector, count) in [
    ("[viewBox] > foreignObject > P[LANG]", 1),
    ("[viewbox]", 0),
    ("foreignobject", 0),
  ] {
    tab.type("Selector", selector)
    expect tab.count(css("[data-standing=match]")) == count
  }
}

test "an attribute in a namespace isn't matched by its plain name" {
  tab = open_with(`[xlink\:href]`, `<svg><use xlink:href="#icon"/></svg><p xlink:href>`)
  expect tab.texts(css("[data-standing=match] code")) == ["<p xlink:href>"]
  visits.pick(tab, `<use xlink:href="#icon">`)
  expect tab.texts(css(".instead"))
    == ["But <use> has xlink:href in a namespace, where a plain name doesn’t find it."]
}

test "a MathML element isn't taken for the link or control of the same name" {
  tab = open_with(":is(:any-link, :enabled)", "<math><a href=x></a><annotation-xml><button>")
  expect tab.texts(css(".tally")) == ["0 of 7 match"]
}

test "nothing in the sample is drawn or run" {
  tab = open_with(
    "img",
    `<img src="x" onerror="document.title = 'ran'"><script>document.title = 'ran'</script>`,
  )
  expect tab.texts(css(".tally")) == ["1 of 5 matches"]
  expect tab.count(css("img")) == 0 and tab.title() == "Selector Taken Apart"
}

test "every tag can be read, at any depth, on any screen and beside the longest track" {
  set_time_limit(120s)
  tab = open_with("* ".repeat(longest_track), "<div>".repeat(40))
  for width in [360, 390, 500, 768, 900, 1280] {
    tab.resize(width, 800)
    for end in ["home", "end"] {
      tab.press_in(css("[role=tree]"), end)
      narrowest = tab.bounding_boxes(css(".start-tag")).map(box => box.width).min()
      expect narrowest is some(room) and room >= 80.0
    }
  }
}
