import scan { ParseError }
import ./selector { Attribute }

fn outline(text: Str) -> Text {
  parse(text)[0].steps.map(step => "{step.link.name} {step.source}").join(", ")
}

// Returns the text with a mark where the parser gave up.
fn marked(text: Str) -> Text {
  _ = parse(text) catch error { return "{text[..error.offset]}▸{text[error.offset..]}" }
  "accepted"
}

test "steps run from right to left, and each has the link that leads to it" {
  expect outline("nav.menu > li a.on") == "same .on, same a, ancestor li, parent .menu, same nav"
  expect outline(" h1+p~*  ") == "same *, earlier p, previous h1"
}

test "a comment isn't a space" {
  expect outline("a/* x */.b") == "same .b, same a"
  expect outline("a/* x */ .b") == "same .b, ancestor a"
}

test "a list is split at its commas, and a rule's body is left out" {
  expect parse(`a , [title="x, {y"] b { color: red }`).map(it => it.source)
    == ["a", `[title="x, {y"] b`]
}

test "an attribute can have an operator, a value and a flag" {
  wanted = Attribute { name: "href", operator: :suffix, value: ".pdf", ignores_case: true }
  expect parse("[ href $= '.pdf' i ]")[0].steps[0].test == :fact(:attribute(wanted))
}

test "a mistake is reported where it is" {
  for wanted in [
    "▸", "a >▸", "▸> a", "a > ▸> b", "a,▸", "a,▸,b", ".▸2col", "#▸", ".▸ a", "[a]▸b", "a▸)", "a▸;",
    "[a=▸1]", "[a=b▸.c]", "[a▸", "[a=▸'b]", "a/**/▸b", "▸@media print", "é▸!",
  ] {
    expect marked(wanted.replace("▸", "")) == wanted
  }
}

test "what looks harmless, but makes Chromium drop the rule, is reported" {
  for wanted in [
    "#a▸|b",
    "a▸*|b",
    "&▸|a",
    ":nth-child(1 ▸OF a)",
    ":nth-child(2n-▸99999999999)",
    "a\\▸\nb",
    "a, ▸--> b",
    "a, [b=▸'\u{c}']",
  ] {
    expect marked(wanted.replace("▸", "")) == wanted
  }

  expect marked("*|a[*|b]") == "accepted"
}

test "the steps inside :has() run from left to right" {
  inner = parse("a:has(> b.c d, e)")[0].steps[0].arguments
  expect inner[0].steps.map(step => "{step.link.name} {step.source}")
    == ["parent b", "same .c", "ancestor d"]
  expect inner.map(it => it.source) == ["> b.c d", "e"]
  expect inner[1].steps[0].link == :ancestor
}

fn doubt_about(text: Str) -> Text {
  :undecided(doubt) = parse(text)[0].steps[0].test else return "none"
  doubt.reason.name
}

test "whatever markup can't decide is kept, with the reason" {
  expect doubt_about(each(":hover", ":HOVER", ":checked", ":visited")) == "state"
  expect doubt_about(each("::before", ":before", "::part(a)", "::slotted(b)")) == "pseudo_element"
  expect doubt_about(each(`:lang("a)", b)`, ":required", ":host(.a)")) == "unsupported"
  expect doubt_about(each(":hovr", "::hover", ":contains(a(b))", ":root()", ":not")) == "unknown"
  expect doubt_about(each("svg|a", "*|*", "|a", "[xlink|href]", "[*|a=b]")) == "namespace"
  expect doubt_about("[type=text s]") == "exact_case"
  expect doubt_about("&") == "nesting"
  expect doubt_about(each("[lang|=en]", ":First-Child", ":is()")) == "none"
}

test "a formula that's too large for Chromium is left undecided" {
  expect doubt_about(each(":nth-child(-n+9999999999)", ":nth-child(1073741824n+1 of a)"))
    == "huge_number"
  expect doubt_about(":nth-child(-n+1073741823)") == "none"
}

fn is_known_valid(text: Str) -> Bool {
  :undecided(doubt) = parse(text)[0].steps[0].test else panic("the last part has to be undecided")
  doubt.is_valid
}

test "an undecided part is only taken to be valid if browsers are known to accept it" {
  expect is_known_valid(
    each(":hover", ":required", "::before", ":after", "&", "*|a", "|a", "[*|a]")
  )
  expect is_known_valid(each(":lang( en-GB )", ":dir(rtl)", "::part(a)"))
  expect not is_known_valid(
    each(
      ":hovr",
      "::hover",
      ":part(a)",
      "::lang(a)",
      ":playing",
      "[a=b s]",
      "svg|a",
      "[x|a]",
      "[*|a=b s]",
    )
  )
  expect not is_known_valid(
    each(":lang()", ":lang(en, fr)", ":lang('en')", ":host(a b)", "::slotted(a b)")
  )
  expect not is_known_valid(each("::before:hover", "::before::after"))
}

test "what follows a pseudo-element isn't tested on its element" {
  expect doubt_about(each("::part(a):disabled", ":before:is(a)")) == "after_pseudo_element"
}

test "a pseudo-class or pseudo-element in the wrong place is reported" {
  for wanted in [
    "a:▸ hover", "a::before ▸b", "a::before▸.b", ":not(▸::before)", ":not(▸)", ":not(a▸",
    ":has(:is(:has(▸a)))", ":nth-child(▸x)", ":nth-of-type(1 ▸of a)", ":lang(en▸", ":is(▸> a)",
  ] {
    expect marked(wanted.replace("▸", "")) == wanted
  }

  expect parse(":not(".repeat(500)) fails ParseError { .. }
}

test "no text makes the parser panic" (text: Text) { _ = marked(text) }
