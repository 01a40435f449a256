import ./parser { parse }

test "only a part that may be refused is said to put the rule at risk" {
  found = doubts(parse("svg|a:hover:lang(en):lang():playing:hovr[a=b s]")[0])
  expect found.filter(it => it.words.ends_with(refusal_warning)).map(it => it.source)
    == ["svg|a", ":lang()", ":playing", ":hovr", "[a=b s]"]
}

test "the remark on a rival names the winner, the column and both counts" {
  low = Specificity { ids: 1, classes: 2, types: 3 }
  for (high, words) in [
    (Specificity { ids: 2 }, "on IDs, 2 to 1. No number of classes outweighs an ID."),
    (
      Specificity { ids: 1, classes: 4 },
      "on classes, 4 to 2. The IDs are level, and no number of types outweighs a class.",
    ),
    (Specificity { ..low, types: 5 }, "on types, 5 to 3. The IDs and the classes are level."),
  ] {
    expect on_rival(Span.exactly(high), Span.exactly(low)) == "Yours wins {words}"
    expect on_rival(Span.exactly(low), Span.exactly(high)) == "The rival wins {words}"
  }
}

test "an open score still beats a rival if all of it is on one side" {
  open = Span { least: Specificity { classes: 1 }, most: none }
  expect on_rival(open, Span.exactly(Specificity { types: 2 }))
    == "Yours wins in any case. Yours scores at least 0-1-0, and the rival 0-0-2."
  expect on_rival(Span.exactly(open.least), open)
    == "The winner is undecided. Yours scores 0-1-0, and the rival at least 0-1-0."
}
