import ./parser { parse }

fn score_of(text: Str) -> Specificity { score(parse(text)[0]) }

test "the examples in the Selectors standard have the scores that it gives" {
  for (text, wanted) in [
    ("*", "0-0-0"),
    ("UL OL+LI", "0-0-3"),
    ("H1 + *[REL=up]", "0-1-1"),
    ("LI.red.level", "0-2-1"),
    ("#s12:not(FOO)", "1-0-1"),
    (".foo :is(.bar, #baz)", "1-1-0"),
    (".qux:where(em, #foo#bar#baz)", "0-1-0"),
    (":nth-child(even of li, .item)", "0-2-0"),
    (":not(em, strong#foo)", "1-0-1"),
  ] {
    expect score_of(text).label() == wanted
  }
}

test "an undecided part still counts" {
  expect score_of("a:hover::before").label() == "0-1-2"
  expect score_of("p:first-line").label() == "0-0-2"
  expect score_of("::part(a):hover:where(#b):is(.c)").label() == "0-2-1"
  expect score_of("svg|a *|* [x|y]").label() == "0-1-1"
  expect score_of(":host(#a) ::slotted(.b)").label() == "1-2-1"
}

test "an attribute named id is only worth a class" { expect score_of("[id=a]").label() == "0-1-0" }

test "a thousand classes lose to one ID, inside brackets too" {
  classes = ".a".repeat(1000)
  expect compare(score_of(classes), score_of("#a")) == :loses(:ids)
  expect score_of(":is({classes}, #a)").label() == "1-0-0"
}

test "points are listed as they're written" {
  points = points_of(parse("ul:has(> li.on, b) a")[0])
  expect points.map(point => point.source) == ["ul", "li", ".on", "a"]
}

test "the heaviest choice counts wherever it stands, and the first of two that tie" {
  expect score_of(each(":is(.a b, .c, i u s)", ":is(.c, .a b, i u s)", ":is(i u s, .c, .a b)"))
      .label()
    == "0-1-1"
  expect points_of(parse(":not(*, .a, .b)")[0]).map(point => point.source) == [".a"]
  expect score_of(each(":is()", ":is(*)")).label() == "0-0-0"
}
