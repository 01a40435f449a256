import ./parser { parse }

fn read(text: Str) -> Text { sentence(parse(text)[0]) }
fn read_part(text: Str) -> Text { condition(parse(text)[0].steps[0]) }

test "a sentence starts from the element that gets the style" {
  expect read("nav.menu > li a.on:hover")
    == "Selects an <a> that has the class “on” and is under the pointer, anywhere inside an <li>, which is directly inside a <nav> that has the class “menu”."
  expect read("h2 + ul ~ *")
    == "Selects an element, somewhere after a <ul>, which is right after an <h2>."
}

test "a formula is spelled out as places" {
  expect read_part(":nth-child(3n-1)") == "is the 2nd, 5th, 8th… child"
  expect read_part(":nth-child(n+7)") == "is the 7th, 8th, 9th… child"
  expect read_part(":nth-last-child(-n+2)") == "is the 1st or 2nd child from the end"
  expect read_part(":nth-of-type(-2n+10)") == "is the 2nd, 4th… or 10th child of its type"
  expect read_part(":last-child") == "is the last child"
  expect read_part(":nth-child(0)") == "is at a place that no child can have"
}

test "brackets are read with what's in them" {
  expect read_part(":not(.a)") == "doesn’t have the class “a”"
  expect read_part(":not(p, b.c)") == "is neither a <p> nor (a <b> that has the class “c”)"
  expect read_part(":where(.a, :empty)") == "either has the class “a” or is empty"
  expect read_part(":is(h1, h2, p)") == "is an <h1>, an <h2> or a <p>"
  expect read_part(":has(> p b, + hr)")
    == "either directly contains (a <p>, which contains a <b>) or is right before an <hr>"
  expect read_part("[href$='.pdf' i]") == "has the attribute href ending with “.pdf” (in any case)"
}

test "a step's need names the relative that it tests" {
  steps = parse("nav.menu > .a.b")[0].steps
  expect [1, 2, 3, 4].map(taken => need(steps[..taken])) == [
    "an element that has the class “b”",
    "an element that also has the class “a”",
    "a parent that has the class “menu”",
    "a parent that is also a <nav>",
  ]
}

test "a reading shows where :has() ends" {
  expect read("div:has(.sale):hover")
    == "Selects a <div> that contains (an element that has the class “sale”) and is under the pointer."
  expect read("div:has(.sale:hover)")
    == "Selects a <div> that contains (an element that has the class “sale” and is under the pointer)."
}

test "a denial covers the whole of a state" {
  expect read_part(":not(:defined)") == "isn’t built in or defined by a script"
}

test "moving a closing bracket always changes the reading" {
  opening = each(":is(", ":not(", ":has(", ":has(> ", ":has(+ ", ":nth-child(2 of ")
  inside = each("b", ".b", "b.c", "b i", "b > .c", "b, i", "b, .c", ".b, .c", ":has(b)", ":not(.b)")
  next = each(".z", ":hover", ":not(.z)")

  // One :has() can't hold another, and :is() with one choice means the same either way.
  if opening.starts_with(":has") and inside.starts_with(":has") { return }
  if opening == ":is(" and not inside.has(',') { return }
  expect read("a{opening}{inside}){next}") != read("a{opening}{inside}{next})")
}

// A denial only changes the first verb, so there mustn't be a second, or another negative.
test "the words for each state can be denied" {
  for (_, words) in pseudo.states {
    later = words.words().list()[1..]
    expect not later.any(word => word is "is" | "has" | "was" | "not" | "neither")
  }
}
