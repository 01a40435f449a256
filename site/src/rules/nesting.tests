import ./specificity { score }

fn nested(outer: Str, inner: Str) -> Text {
  resolve(inner, parse(outer)).map(selector => selector.source).join(", ")
}

test nested {
  ".a, #b", ".c"       => ":is(.a, #b) .c"
  "a", "> b,i"         => ":is(a) > b, :is(a) i"
  "a", "&:hover, b &"  => ":is(a):hover, b :is(a)"
  "a", "/**/ + &"      => ":is(a) /**/ + :is(a)"
  "a", ":not(&, b)"    => ":not(:is(a), b)"
  "a", `[b="&,"], .\&` => `:is(a) [b="&,"], :is(a) .\&`
  "a, #b::after", "&"  => ":is(a)"
  "a::after", "&"      => ":is()"
}

test "& is worth the heaviest of the enclosing selectors" {
  expect score(resolve(".active", parse(".navbar, #other"))[0]).label() == "1-1-0"
}

test "outside a rule, & is the root and is worth nothing" {
  selector = resolve("& a", none)[0]
  expect selector.source == ":where(:root) a" and score(selector).label() == "0-0-1"
}

test "a mistake is still one when it's nested" {
  expect nested("a", each("&-title", "b,", "", "> > b")) fails ParseError { .. }
  expect resolve("> a", none) fails ParseError { .. }
}

test "a selector that doubles at each level is refused before it's huge" {
  expect nested(".a".repeat(1000), "&".repeat(100)) fails ParseError { .. }
}
