import ./outcomes { cascade_of, lines_of, ruling, value_at }

test "your properties come first, and a custom one keeps its case" {
  expect ruling(`a { --b: 1; --B: 2; z-index: 3; color: 4 }`, selector: `a { top: 5; left: 6 }`)
      .filter(line => line.starts_with("#"))
    == ["# top", "# left", "# color", "# z-index", "# --B", "# --b"]
}

test "all competes for everything but direction and custom properties" {
  expect ruling(`a { top: 1; direction: 2; --x: 3; all: 4; left: 5 }`) == [
    "# all",
    "4",
    "# direction",
    "2",
    "# left",
    "5",
    "4: Loses to the later declaration. It loses only left.",
    "# top",
    "4",
    "1: Loses to the later declaration.",
    "# --x",
    "3",
  ]
}

test "a shorthand that loses to two others is told all that it lost" {
  expect ruling(`a { gap: 1 } .x { grid-row-gap: 2; column-gap: 3 }`)[2]
    == "1: Loses on classes, 1 to 0: 0-1-0 against 0-0-1."
  expect ruling(`a { inset: 1; top: 2; left: 3 }`)[2]
    == "1: Loses to the later declaration. It loses only top and left."
}

test "a logical property and a physical one are undecided against each other" {
  expect ruling(`a { width: 1; inline-size: 2 }`) == [
    "# inline-size",
    "2",
    "1: Loses to the later declaration. That’s if it stands for the same property at all.",
    "# width",
    "1",
    "2? Depends on the text’s direction and writing mode.",
  ]
  expect ruling(`a { bottom: 1; inset-block-start: 2 }`)
    == ["# bottom", "1", "# inset-block-start", "2"]
}

test "a list's undecided selector may lift it over a rival, but not over itself" {
  expect ruling(`a, #site a:hover { top: 1 } .x { top: 2 }`)
    == ["# top", "2", "1? Depends on :hover."]
  expect ruling(`a, a:hover { top: 1; top: 2 }`)
    == ["# top", "2", "1: Loses to the later declaration."]
  expect ruling(`.x, #site a:hover { top: 1 } a { top: 2 }`)[2]
    == "2: Loses on IDs or classes, depending on what’s undecided: from 0-1-0 to 1-1-1 against 0-0-1."
}

test "no winner is named if a condition could reorder the layers" {
  expect ruling(`@media print { @layer b; } @layer a { a { top: 1 } } @layer b { a { top: 2 } }`)
    == ["# top", "2", "1? Depends on the order of the layers, which @media print can change."]
}

test "a declaration after a nested rule comes after it" {
  expect ruling(`a { & { top: 1 } top: 2 }`)[1] == "2"
}

test "& is only undecided in a rule that's not in the sheet" {
  expect ruling(`#site a { top: 1 }`, selector: `& a { top: 2 }`)
    == ["# top", "1", "2? Depends on &."]
  expect ruling(`#site { & a { top: 2 } }`, selector: `& a { top: 2 }`) == ["# top", "2"]
}

test "the later of two in the attribute wins" {
  expect ruling(`#site a { top: 1 }`, style: "top: 2; top: 3")
    == ["# top", "3", "1: Loses to the style attribute.", "2: Loses to the later declaration."]
}

test "with no width, every media query is undecided" {
  medium = each("print", "screen", "all", "(min-width: 0)")
  expect ruling("@media {medium} \{ a \{ top: 1 } }") == ["# top", "1? Depends on @media {medium}."]
}

test "what's ruled out comes after the losers, with just the conditions that fail" {
  text = """
    @media screen \{ @media print \{ @supports (x) \{ @media (width < 5px) \{
      a:hover \{ top: 1 !important } b \{ top: 2 }
    } } } }
    a \{ top: 3; @media all \{ top: 4 } }
    """
  expect ruling(text, width: 5) == [
    "# top",
    "4",
    "3: Loses to the later declaration.",
    "(1) At this width, @media print and @media (width < 5px) fail.",
  ]
}

test "a condition that holds is no longer a doubt, and the others still are" {
  text = """
    @media screen \{ a:hover \{ top: 1 } @container (width > 9px) \{ a \{ top: 2 } } }
    @media (width > 1px) and (hover) \{ a \{ top: 3 } }
    """
  expect ruling(text, width: 5) == [
    "# top",
    "1? Depends on :hover.",
    "2? Depends on @container (width > 9px).",
    "3? Depends on @media (width > 1px) and (hover).",
  ]
}

test "the width settles whether a layer's mention counts" {
  opening = each("@layer b;", "@layer b \{ }", "@layer b.c \{ i \{ top: 0 } }")
  text =
    "@media (width > 5px) \{ {opening} } " + `@layer a { a { top: 1 } } @layer b { a { top: 2 } }`
  loses = "Loses on its layer: a later layer beats an earlier one."
  expect ruling(text, width: 5) == ["# top", "2", "1: {loses}"]
  expect ruling(text, width: 6) == ["# top", "1", "2: {loses}"]
  expect ruling("@media screen \{ {text.replace("(width > 5px)", "(hover)")} }", width: 5)
    == ["# top", "2", "1? Depends on the order of the layers, which @media (hover) can change."]
}

test "a shorthand that's ruled out is listed under each longhand, and takes none from another" {
  out = "At this width, @media print fails."
  expect ruling(`a { row-gap: 1; @media print { gap: 2 } }`, width: 5)
    == ["# column-gap", "(2) {out}", "# row-gap", "1", "(2) {out}"]
  expect ruling(`a { top: 1; @media print { all: 2 } }`, width: 5)
    == ["# all", "(2) {out}", "# top", "1", "(2) {out}"]
  expect ruling(`a { all: 1; @media print { top: 2 } }`, width: 5)
    == ["# all", "1", "# top", "1", "(2) {out}"]
}

test "a logical property that's ruled out leaves nothing undecided" {
  out = "(2) At this width, @media print fails."
  expect ruling(`a { margin: 1; @media print { margin-inline-start: 2 } }`, width: 5)
    == ["# margin-inline-start", out, "# margin", "1"]
}

test "all isn't sure to win what's ruled out, if a logical property could stand for that" {
  expect ruling(`a { all: 1; inline-size: 2; @media print { width: 3 } }`, width: 5)[5..] == [
    "# width",
    "1",
    "2? Depends on the text’s direction and writing mode.",
    "(3) At this width, @media print fails.",
  ]
}

test "your properties come first even if they're ruled out" {
  expect ruling(`a { color: 1 } @media print { a { top: 2 } }`, selector: `a { top: 2 }`, width: 5)
    == ["# top", "(2) At this width, @media print fails.", "# color", "1"]
}

test "a sheet or a rule that's only half typed makes nothing panic" {
  text = """
    @import "a.css" layer(p); @layer p, q; /* note */ @keyframes k \{ to \{ top: 0 } }
    @media only screen and (400px <= width < 50em), not print \{ @layer q \{
      #site, b \{ .x:hover \{ content: "}"; --a: url(b) ! IMPORTANT; @media (hover) \{ top: 1 } } }
    } }
    """
  rule = `.x:hover { content: "}"; --a: url(b) ! IMPORTANT; @media (hover) { top: 1 } }`
  for end in 0..text.size { _ = ruling(text[..end], selector: rule, width: 500) }
  for end in 0..rule.size { _ = ruling(text, selector: rule[..end], width: 500) }
  expect ruling(text, selector: rule, width: 500)[..2] == ["# content", `"}"? Depends on :hover.`]
}

table Wrapper  | heading: Str {
  holding      | "@media (width: 5px)"
  failing      | "@media (width > 5px)"
  unsure       | "@media (hover)"
  first_layer  | "@layer p"
  second_layer | "@layer q"
}

type Property = top | inset | inset_block_start | all
type Subject = a | x | hovered

// A block that's nested over 64 deep is left out, with a notice.
type Wrappers = List<Wrapper> where it.size < 64
data Piece { wrappers: Wrappers, subject: Subject, property: Property, is_important: Bool }

fn rule_of(piece: Piece, value: Int) -> Text {
  selector = ["a", ".x", "a:hover"][Int(piece.subject)]
  flag = if piece.is_important { " !important" } else { "" }
  "{selector} \{ {piece.property.name.replace("_", "-")}: {value}{flag} }"
}

fn wrapped(rule: Str, wrappers: [Wrapper]) -> Text {
  opening = wrappers.map(wrapper => "{wrapper.heading} \{ ").join("")
  "{opening}{rule}{" }".repeat(wrappers.size)}\n"
}

// A loser's list of what else it lost may come in another order, so its grounds stand in for it.
fn contest_for(found: Cascade, longhand: Str) -> List<Text> {
  row = found.rows.first_where(it => it.longhands.has(longhand)) else return []
  lines_of(found, row)[1..].filter(line => not line.contains("Loses") and not line.starts_with("("))
    + row.contest.losses.map(
      loss => "{value_at(found, row, loss.index)}: {loss.grounds.map(it => Text(it.name)).join(" ")}"
    )
}

test "a width does just what deleting the blocks that fail and unwrapping those that hold would" (
  pieces: List<Piece>,
) {
  set_time_limit(120s)
  var whole = "", edited = "", failed = Set<Text>()
  for value, piece in pieces {
    rule = rule_of(piece, value)
    whole.add(wrapped(rule, piece.wrappers))
    kept = piece.wrappers.filter(wrapper => wrapper != :holding)
    if kept.find(:failing) is some(at) {
      edited.add(wrapped("", kept[..at]))
      failed.add("{value}")
    } else {
      edited.add(wrapped(rule, kept))
    }
  }

  (found, plain) = (cascade_of(whole, width: 5), cascade_of(edited))
  for longhand in plain.rows.flat_map(row => row.longhands) {
    expect contest_for(found, longhand) == contest_for(plain, longhand)
  }

  listed = found.rows.flat_map(row => row.ruled_out)
  expect Set.of(listed.map(index => found.entries[index].setting.declaration.value)) == failed
}
