import ./matching { test_each }
import ./parser { parse }
import ./plain_text { words_of }
import ./samples { document_of }
import ./reading

// Returns what a selector's last part finds in the first <p>.
fn found_by(text: Str) -> Text {
  sample = document_of(`<div><h2></h2><p id="a" class="b c" lang="en"> </p><p></p><p></p></div>`)
  step = parse(text)[0].steps[0]
  finding(sample, step, 2, test_each(sample, step)[2])
}

test "a failed test says what the element has instead" {
  expect found_by("li") == "is a <p>"
  expect found_by("#A") == "has the ID “a”"
  expect found_by(".a") == "has only the classes “b” and “c”"
  expect found_by("[lang=fr]") == "has lang set to “en”"
  expect found_by("[href]") == "has no href attribute"
  expect found_by(":empty") == "contains white space, which counts"
  expect found_by(":enabled") == "isn’t a form control"
}

test "a place is given as the test counted it" {
  expect found_by(":first-child") == "comes 2nd of 4 children"
  expect found_by(":last-of-type") == "comes 3rd from the end of 3 <p> children"
  expect found_by(":only-of-type") == "is one of 3 <p> children"
  expect found_by(":nth-child(2 of p)") == "comes 1st among the siblings that count"
}

test "brackets are explained by what's in them" {
  expect found_by(":is(h1, h2, p.x)") == "is a <p> and has only the classes “b” and “c”"
  expect found_by(":where(ul > p)") == "fails “ul > p” at “ul”"
  expect found_by(":not(.a, .b, :hover)") == "matches “.b”, which is ruled out"
  expect found_by(":has(b, + p)") == "has a match for “+ p”"
  expect found_by(":has(b, > i)") == "has no match for “b” or “> i”"
  expect found_by(":not(:hover)") == "may or may not pass"
}

test "white space is marked in a selector's values, but not between its parts" {
  expect found_by(":has(b  >\t[a='b  c'], .d\u{a0})")
    == "has no match for “b > [a='b‹2 spaces›c']” or “.d‹no-break space›”"
}

test "white space isn't lost in the middle of a long value" {
  long = "a".repeat(200)
  element = Element { tag: "p", attributes: Map.of([long], it => (Text("title"), "{it}\n\n{it}")) }
  expect about_attribute(element, "title")
    .ends_with("aa”, with ‹2 line breaks› in the part that’s cut out")
}

const characters: List<Text> = ["a", "b", " ", " ", "\t", "\n", "\r", "\u{c}", "\u{a0}"]

// A longer value would be shortened.
type Picks = List<u8> where it.size <= 40

fn value_of(picks: [u8]) -> Text {
  picks.map(pick => characters[Int(pick) % characters.size]).join("")
}

// What a reader can make out, once a browser has drawn the words.
fn as_drawn(words: Str) -> Text { words_of(words.replace("\u{a0}", " ")).join(" ") }

// Each way in which the inspector quotes a value, whether it's the selector's or the element's.
fn quotations(value: Str) -> List<Text> {
  var sample = Document()
  attributes = Map.of(["id", "title"], name => (Text(name), Text(value)))
  at = sample.add(Element { tag: "p", attributes }, none)
  escaped = value.char_list().map(char => "\\{Int(char).hex(6)}").join("")
  needs = ["[title='{escaped}']", "[title^='{escaped}']", "#a{escaped}", ".a{escaped}"].map(
    text => reading.need(parse(text)[0].steps)
  )
  found = ["[title=x]", "#x"].map(text => finding(sample, parse(text)[0].steps[0], at, :no))
  (needs + found).map(words => as_drawn(words))
}

test "two values look alike only if they are" (before: Picks, one: u8, other: u8, after: Picks) {
  start = value_of(before)
  end = value_of(after)
  first = start + value_of([one]) + end
  for second in [start + value_of([other]) + end, start + end] {
    for index, words in quotations(first) {
      expect (words == quotations(second)[index]) == (first == second)
    }
  }
}
