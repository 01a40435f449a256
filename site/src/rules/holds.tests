import ./samples { document_of, sheet_of }

// The rule's hold on the <a>.
fn hold(selector: Str) -> Text {
  document = document_of(`<nav id="n"><x-y></x-y><a class="x"><b></b></a></nav>`)
  rules = sheet_of("{selector} \{ top: 0 }").rules
  [found] = holds_on(document, rules, 2) else return "none"
  is_sure = found.is_matched and found.rule.conditions.is_empty()
  doubts = Set.of(found.rule.conditions + found.doubts).keys()
  "{if is_sure { "sure" } else { "unsure" }} {found.span.label()} [{doubts.join(" ")}]"
}

test hold {
  "a, #n a, #z a"                 => "sure 1-0-1 []"
  "b, a::before, #n a:after"      => "none"
  "a, #n a::before"               => "sure 0-0-1 []"
  "#n a, a:hover"                 => "sure 1-0-1 []"
  "a, a:hover, b:focus"           => "sure from 0-0-1 to 0-1-1 [:hover]"
  "nav:hover a:focus"             => "unsure 0-2-2 [:hover :focus]"
  ".x:hover, a:focus"             => "unsure from 0-1-1 to 0-2-0 [:hover :focus]"
  ":is(p:focus, nav:hover) > a"   => "unsure 0-1-2 [:hover]"
  "a:not(:has(b:hover))"          => "unsure 0-1-2 [:hover]"
  ":disabled + a:not(:enabled)"   => "unsure 0-2-1 [:disabled]"
  ":nth-child(1 of a, x-y:hover)" => "unsure 0-2-1 [:hover]"
  "a, b:bogus"                    => "unsure 0-0-1 [:bogus]"
  ":is(a, #b:bogus)"              => "sure from 0-0-1 to 1-1-0 [:bogus]"
  "@media print \{ a"             => "unsure 0-0-1 [@media print]"
}
