import ./parser { parse }

test "only a part that may be refused is said to put the rule at risk" {
  found = doubts(parse("svg|a:hover:lang(en):lang():playing:hovr[a=b s]")[0])
  expect found.filter(it => it.words.ends_with(refusal_warning)).map(it => it.source)
    == ["svg|a", ":lang()", ":playing", ":hovr", "[a=b s]"]
}

test "a contest names the winner, the column and both counts" {
  low = Specificity { ids: 1, classes: 2, types: 3 }
  for (high, words) in [
    (Specificity { ids: 2 }, "on IDs, 2 to 1. No number of classes outweighs an ID."),
    (
      Specificity { ids: 1, classes: 4 },
      "on classes, 4 to 2. The IDs are level, and no number of types outweighs a class.",
    ),
    (Specificity { ..low, types: 5 }, "on types, 5 to 3. The IDs and the classes are level."),
  ] {
    expect contest(high, low) == "Yours wins {words}"
    expect contest(low, high) == "The rival wins {words}"
  }
}
