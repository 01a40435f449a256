import ./samples { document_of }

// Returns the repairs for the <a>, to the last selector in the list.
fn repaired(text: Str) -> List<Text> {
  sample = document_of(
    `<nav id="top" class="menu md:flex"><p><b></b><i></i><a class="active" title="Tea"></a></p></nav>`
  )
  selectors = parse(text)
  index = selectors.size - 1
  find(sample, text, index, Walk(sample, selectors, index), 4).map(repair => repair.text)
}

test "a wrong combinator is repaired" {
  expect repaired("nav > a") == ["nav a"]
  expect repaired(each("b + a", "b a")) == ["b ~ a"]
  expect repaired("nav .menu a") == ["nav.menu a"]
  expect repaired(".menu.active") == [".menu .active"]
}

test "a wrong name is repaired" {
  expect repaired(each(".Active", ".actve", ".actvie", ".activee", ".activo", "#active", "active"))
    == [".active"]
  expect repaired(".top a") == ["#top a"]
  expect repaired(".md:flex a") == [`.md\:flex a`]
  expect repaired("[title=tea]") == ["[title=tea i]"]
  expect repaired("a:first-child") == ["a:first-of-type"]
}

test "the rest of a pasted rule is left alone" {
  expect repaired(`é, nav > a { top: 0 }`) == [`é, nav a { top: 0 }`]
}

test "nothing is offered that wouldn't help" {
  expect repaired(each("a", "main nav > a", ".passive", "a:nth-child(2)")).is_empty()
}
