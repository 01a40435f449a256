fn longhands(property: Str) -> Text { longhands_of(property).join(" ") }

test longhands {
  "color"              => "color"
  "--margin"           => "--margin"
  "margin"             => "margin-top margin-right margin-bottom margin-left"
  "border-left"        => "border-left-width border-left-style border-left-color"
  "inset-inline"       => "inset-inline-start inset-inline-end"
  "-webkit-flex"       => "flex-grow flex-shrink flex-basis"
  "-webkit-line-break" => "line-break"
  "grid-gap"           => "row-gap column-gap"
}

test "a shorthand also sets what it can only reset" {
  expect longhands_of("border").has("border-image-source")
    and longhands_of("font").has("font-kerning")
  expect not longhands_of("border").has("border-top-left-radius")
}

test "no shorthand sets a longhand twice" {
  for name, _ in parts {
    expect Set.of(longhands_of(name)).size == longhands_of(name).size
  }
}

test is_set_by_all {
  "color"        => true
  "direction"    => false
  "unicode-bidi" => false
  "--x"          => false
}

fn others(longhand: Str) -> Text { counterparts_of(longhand).join(" ") }

test others {
  "margin-inline-start" => "margin-top margin-right margin-bottom margin-left"
  "inset-block-start"   => "top right left"
  "padding-top"         => "padding-block-start padding-inline-start padding-inline-end"
  "max-width"           => "max-block-size max-inline-size"
  "color"               => ""
}
