import ./parser { parse }
import ./samples { document_of }

table letter(verdict: Verdict) -> Str {
  :yes       => "Y"
  :no        => "-"
  :undecided => "?"
}

// Returns a letter for each element.
fn verdicts(text: Str, markup: Str) -> Text {
  match_any(document_of(markup), parse(text)).map(letter).join("")
}

test "a descendant step goes past a near ancestor that leads nowhere" {
  markup = "<nav><ul><li><ul><li><a></a></li></ul></li></ul></nav>"
  expect verdicts("nav > ul a", markup) == "-----Y"
  expect verdicts("nav > ul > li > a", markup) == "------"
}

test "siblings are only looked for before the element" {
  markup = "<div><p></p><h2></h2><p></p><p></p></div>"
  expect verdicts("h2 + p", markup) == "---Y-"
  expect verdicts("h2 ~ p", markup) == "---YY"
}

test ":has() looks inside and after" {
  markup = "<div><p><b></b></p><hr></hr><ul></ul></div>"
  expect verdicts(":has(b)", markup) == "YY---"
  expect verdicts(":has(> b)", markup) == "-Y---"
  expect verdicts(":has(+ ul)", markup) == "---Y-"
  expect verdicts(":has(~ ul)", markup) == "-Y-Y-"
  expect verdicts(":has(div b)", markup) == "-----"
  expect verdicts(":has(:is(div b))", markup) == "YY---"
}

test "doubt survives every kind of bracket" {
  markup = "<ul><li></li><li></li></ul>"
  expect verdicts(each("li:hover", "li:not(:hover)", "li:is(:hovr)", "ul:lang(en) > *"), markup)
    == "-??"
  expect verdicts(":has(:focus)", markup) == "?--"
  expect verdicts("li:nth-child(1 of :hover, :last-child)", markup) == "-??"
}

test "doubt is dropped only where it can't change the answer" {
  markup = "<ul><li></li><li></li></ul>"
  expect verdicts("ol li:hover", markup) == "---"
  expect verdicts(each(":is(li, :hover)", ":hover, li"), markup) == "?YY"
  expect verdicts(":not(li, :hover)", markup) == "?--"
}

test "a place can be counted among some of the siblings" {
  markup = `<ul><li></li><li class="a"></li><li></li><li class="a"></li></ul>`
  expect verdicts(":nth-child(2 of .a)", markup) == "----Y"
  expect verdicts(each(":nth-last-child(2 of .a)", ".a:nth-child(2)"), markup) == "--Y--"
}

const link = `<nav><a href="/a"></a></nav>`

test "a part that a browser may refuse spoils the brackets that it's in" {
  expect verdicts(
    each("a:not(p:contains(x))", "a:not(svg|p.x)", "a:nth-child(1 of a, :lang())"),
    link,
  ) == "-?"
  expect verdicts("nav:has(a, :bogus)", link) == "?-"
  expect verdicts(each("a:not(p:hover)", "a:not(p:lang(en))"), link) == "-Y"
}

test ":is() and :where() only lose the choice that's refused" {
  expect verdicts(each("a:is(a, :bogus)", "a:not(:where(p:bogus))"), link) == "-Y"
  expect verdicts(":is(a:not(p:bogus))", link) == "-?"
  expect verdicts(":not(:is(a:not(p:bogus)))", link) == "Y?"
}
