fn outline(branch: Branch) -> Text {
  "{branch.element.tag}({branch.element.text}{branch.children.map(outline).join("")})"
}

fn head_in(markup: Str) -> Text { outline(head_of(pieces_of(markup))) }

test head_in {
  "<p><meta>"                            => "head()"
  " <title>a</title> b<meta>"            => "head( title(a))"
  "<head></head> <link><noscript><meta>" => "head(link())"
  "<head><title>a</title><noscript><img src=x></noscript><link>" => "head(title(a)noscript(<img src=x>)link())"
  "<noscript><style>a</style></head><link></noscript><meta>" => "head(noscript(<style>a</style></head><link>)meta())"
  "<noscript><title></title><link>"      => "head(noscript(<title></title><link>))"
  "<template></template>\u{feff}<link>"  => "head(template())"
  "<template><template></template><p></template><base>" => "head(template()base())"
}
