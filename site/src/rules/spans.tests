import ./parser { parse }

fn scores(text: Str) -> Text { span_of(parse(text)[0]).label() }

test scores {
  "a:hover:not(#b:hovr)"    => "1-2-1"
  "a:where(&, #b:hovr)"     => "0-0-1"
  ":not(:is(a, #b[c=d s]))" => "from 0-0-1 to 1-1-0"
  ":is(#a, b:hovr)"         => "1-0-0"
  "a:not(&)"                => "at least 0-0-1"
  ":matches(#a)"            => "at least 0-1-0"
}
