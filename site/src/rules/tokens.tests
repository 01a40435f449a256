import scan

fn name_in(text: Str) -> Text {
  var input = scan.new(text)
  read_name(edit input, "a name")
}

fn string_in(text: Str) -> Text? {
  var input = scan.new(text)
  read_string(edit input)
}

test "a name ends at punctuation, unless that is escaped" {
  expect name_in("café-2.b") == "café-2"
  expect name_in(`md\:w-1\/2:hover`) == "md:w-1/2"
  expect name_in(`\31 0px b`) == "10px"
  expect name_in(`\0000411`) == "A1"
  expect name_in(`\0 \d800 \110000`) == "\u{fffd}".repeat(3)
}

test "a name can't look like a number" {
  expect name_in(each("2col", "-2", "-", "")) fails scan.ParseError { .. }
}

test "a name can't end halfway through an escape" {
  expect name_in(`md\`) fails scan.ParseError { offset: 3, .. }
}

test "a string ends at the quote that it began with" {
  expect string_in(`"it's"]`) == "it's"
  expect string_in(`'it\'s']`) == "it's"
  expect string_in("bare") is none
  expect string_in(`"open`) fails scan.ParseError { offset: 0, .. }
}

test "an escaped name reads back" (name: Text) {
  // Neither HTML nor CSS can hold a null character or an empty name.
  if name.is_empty() or name.has('\0') { return }
  expect name_in(escape_name(name)) == name
}
