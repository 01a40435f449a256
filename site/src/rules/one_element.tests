import ./parser { parse }
import ./samples { document_of }

const markup =
  `<ul><li class="a"><b></b><x-y></x-y></li><li><ul class="a"><li><b></b></li></ul></li></ul>`

const parts: List<Text> = [
  "*",
  "li",
  "ul",
  ".a",
  ":hover",
  ":bogus",
  ":disabled",
  ":last-child",
  ":not(.a, b:hover)",
  ":is(ul > *, b:bogus)",
  ":has(b)",
  ":has(> li ~ *)",
  ":has(+ :hover b)",
  ":nth-child(1 of :hover, b)",
]

const links: List<Text> = [" ", " > ", " + ", " ~ ", ", "]

test "one element gets the verdict that it gets among all the others" (
  first: u8,
  rest: List<(u8, u8)>,
) {
  var text = parts[Int(first) % parts.size]
  for (link, part) in rest {
    text += links[Int(link) % links.size] + parts[Int(part) % parts.size]
  }

  (document, selectors) = (document_of(markup), parse(text))
  for index in 0..selectors.size {
    for at, verdict in match_in_rule(document, selectors, index) {
      expect verdict_on(document, selectors, index, at) == verdict
    }
  }
}

test "a long selector isn't tried along every route through a deep tree" {
  document = document_of("<b>".repeat(100) + "</b>".repeat(100))
  expect verdict_on(document, parse("i {"b ".repeat(30)}"), 0, 99) == :no
  expect verdict_on(document, parse("{":is(".repeat(30)}b{") b".repeat(30)}"), 0, 99) == :yes
}
