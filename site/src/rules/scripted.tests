import ./matching { test_each }
import ./parser { parse }
import ./samples { document_of }

// Returns the custom elements that leave a part undecided on the <p>.
fn blamed(text: Str) -> Text {
  sample = document_of(
    "<x-form><x-before></x-before><p><x-child></x-child></p><x-after></x-after></x-form>"
  )
  step = parse(text)[0].steps[0]
  expect test_each(sample, step)[2] == :undecided
  culprits(sample, step, [2]).map(at => sample.element(at).tag).join(" ")
}

test blamed {
  ":has(:disabled)"                     => "x-child"
  ":has(+ :not(:enabled))"              => "x-after"
  ":is(:disabled > :enabled + *)"       => "x-before x-form"
  ":nth-child(1 of :not(:disabled))"    => "x-before"
  ":hover"                              => ""
  ":not(:hover, :disabled)"             => ""
  ":has(:hover, input:disabled)"        => ""
  ":is(:hover, ul :disabled *)"         => ""
  ":has(:hover:is(x-child, :disabled))" => ""
}
