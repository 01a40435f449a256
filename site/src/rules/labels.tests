import ./parser { parse }
import ./samples { document_of }

// The <a> matches, the <b> is undecided, the <i> fails the first step and the last <a> the second.
fn mixed() -> Walk {
  Walk(
    document_of("<div><nav><p><a></a><b></b><i></i></p></nav><a></a></div>"),
    parse("nav :is(a, b:hover)"),
  )
}

test "an element's standing follows the steps that have been taken" {
  for (taken, wanted) in [
    (0, "still in, still in, still in, still in"),
    (1, "still in, undecided, out at step 1, still in"),
    (2, "matches, undecided, out at step 1, out at step 2"),
  ] {
    expect [3, 4, 5, 6].map(at => standing(mixed(), at, taken).words).join(", ") == wanted
  }
}

test "the counts keep the undecided apart" {
  expect [0, 1, 2].map(taken => tally(mixed(), taken))
    == ["7 of 7 still in", "3 of 7 still in (1 undecided)", "1 of 7 matches, 1 undecided"]
  expect narration(mixed(), 1).ends_with(". 4 drop out.")
  expect narration(mixed(), 2).ends_with(". 1 drops out.")
}

test "a search counts a shared ancestor once" {
  walk = Walk(mixed().document, parse("ul * * a"))
  expect walk.trail(3, 4)[1..].map(leg => search(walk.document, :ancestor, leg)) == [
    "Tried all 3 ancestors of <a>:",
    "Tried both ancestors of those 3:",
    "Tried the ancestor of <nav> and <div>:",
  ]
}
