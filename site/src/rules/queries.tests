import ./media { verdict_at }

// The verdicts at 767, 768 and 769 pixels, with ? for undecided.
fn around_768(text: Str) -> Text {
  query = read(text)
  [767, 768, 769]
    .map(width => match verdict_at(query, width) {
      :yes => "y"
      :no => "n"
      :undecided => "?"
    })
    .join("")
}

test around_768 {
  ""                                    => "yyy"
  "screen"                              => "yyy"
  "ONLY All"                            => "yyy"
  "print"                               => "nnn"
  "tv"                                  => "nnn"
  "not print"                           => "yyy"
  "not screen"                          => "nnn"
  "(width)"                             => "yyy"
  "(min-width: 768px)"                  => "nyy"
  "(max-width:768PX)"                   => "yyn"
  "(max-width: 767.98px)"               => "ynn"
  "(min-width: 48.0625em)"              => "nny"
  "(width: 48rem)"                      => "nyn"
  "(width = +.768e3px)"                 => "nyn"
  "(min-width: 0)"                      => "yyy"
  "(max-width: -768px)"                 => "nnn"
  "(width<768px)"                       => "ynn"
  "(width >/**/= 768px)"                => "nyy"
  "(768px < width)"                     => "nny"
  "(768px >= width)"                    => "yyn"
  "(767px < width <= 768px)"            => "nyn"
  "(769px > width >= 768px)"            => "nyn"
  `scr\65 en/**/and (\57idth: 768p\78)` => "nyn"
  "not all and (min-width: 768px)"      => "ynn"
  "not print and (min-width: 768px)"    => "yyy"
  "screen and not (width: 768px)"       => "yny"
  "not screen, (width: 768px)"          => "nyn"
  "(width: 767px) or (width: 769px)"    => "yny"
  "((width: 767px) or (width: 769px)) and (not (width < 768px))" => "nny"
}

test "what isn't read is undecided, unless the width settles the query anyway" {
  for unread in [
    "(hover)", "(min-height: 1px)", "(min-device-width: 1px)", "(--wide)", "(width > 1vw)",
    "(width > calc(1px + 1em))", "(1px < width < 9in)", "(width < 1e999px)",
  ] {
    expect around_768(unread) == "???" and around_768("not {unread}") == "???"
    expect around_768("(min-width: 768px) and {unread}") == "n??"
    expect around_768("(min-width: 768px) or {unread}") == "?yy"
    expect around_768("{unread}, (min-width: 768px)") == "?yy"
    expect around_768("not all and (min-width: 768px) and {unread}") == "y??"
    expect around_768("print and {unread}") == "nnn"
  }

  expect around_768("(min-width: 768px") == "???" and around_768("(width) or (])") == "???"
}

test "a query that a browser can't read fails, and spares the rest of its list" {
  for broken in [
    "", "only", "not", "screen and", "not print and", "screen print", "not layer", "only (width)",
    "not only print", "screen and(width)", "screen or (width)", "(width) and screen",
    "(width) (width)", "(width) and (width) or (width)", "screen and (width) or (width)",
    "not (width: 1px) and (width)", "(width) and not (width: 1px)", "min-width: 1px",
  ] {
    expect around_768("{broken}, (width: 768px)") == "nyn"
  }
}

test "neither a malformed test nor its opposite holds" {
  for broken in [
    "(min-width: 768)", "(min-width)", "(min-width 1px)", "(min-width > 1px)", "(width > = 1px)",
    "(1px < width > 2px)", "(768px = width = 768px)", "(min-width: 1px and max-width: 999px)", "()",
    "((width) and (width) or (width))", "not(width: 1px)",
  ] {
    expect around_768(broken) == "nnn" and around_768("not {broken}") == "nnn"
    expect around_768("{broken} or (width: 768px)") == "nyn"
    expect around_768("not ({broken} and (width: 768px))") == "yny"
  }
}

test "brackets are read to a depth of 16, and any depth is safe" {
  for (depth, verdicts) in [(16, "nyn"), (17, "???"), (5000, "???")] {
    expect around_768("{"(".repeat(depth)}width: 768px{")".repeat(depth)}") == verdicts
  }
}

const scraps: List<Text> = [
  "(", ")", "(width)", "width", "not ", " and ", "<", "=", ":", ",", "1", ".", "e", "-", "px", "é",
  "\\", "\n", "'", "/*", "*/", "url(",
]

test "a query that holds is enough, whatever follows it in the list" (picks: List<u8>) {
  text = picks.map(pick => scraps[Int(pick) % scraps.size]).join("")
  expect around_768("all, {text}") == "yyy"
}
