import ./document { Element }
import ./parser { parse }
import ./samples { document_of }
import ./selector { Link }

const menu = `<div><nav class="on"><ul><a></a></ul><a></a></nav><a></a></div>`

test "each step narrows the candidates" {
  walk = Walk(document_of(menu), parse("nav.on > a"))
  expect [0, 1, 2, 3].map(taken => walk.count(taken, :yes)) == [6, 3, 1, 1]
  expect [2, 3, 4, 5].map(at => walk.rejection(at, 3)) == [0, 1, none, 1]
  expect walk.rejection(3, 1) is none
}

test "past an undecided step, the step that an element fails is still blamed" {
  walk = Walk(
    document_of(menu),
    parse(each("nav > a:hover", "nav > a:bogus", "nav > a:not(:focus), :bogus")),
  )
  expect [2, 3, 4, 5].map(at => walk.rejection(at, 3)) == [1, 2, none, 2]
  expect [0, 1, 2, 3].map(taken => walk.count(taken, :undecided)) == [0, 6, 3, 1]
}

test "a trail lists every ancestor that was tried, and ends at the rejection" {
  sample = document_of(menu)
  legs = Walk(sample, parse("div p a")).trail(3, 3)
  expect legs.map(leg => leg.attempts.map(attempt => attempt.at)) == [[3], [2, 1, 0]]
}

type Tag = a | b
type Tail = plain | hover | first

table spelling(tail: Tail) -> Str {
  :plain => ""
  :hover => ":hover"
  :first => ":first-child"
}

// The stages and the trail are worked out in opposite directions, and the page shows both.
test "a trail ends at the step where the stages reject its element" (
  shape: List<(Tag, u8)>,
  parts: List<(Link, Tag, Tail)>,
) {
  var sample = document_of("<a></a>"), text = "*"
  for (tag, back) in shape {
    size = sample.nodes.size
    _ = sample.add(Element { tag: tag.name }, size - 1 - Int(back) % size)
  }

  for (link, tag, tail) in parts { text.add("{link.symbol}:is({tag.name}){spelling(tail)}") }

  walk = Walk(sample, parse(text))
  for at in 0..sample.nodes.size {
    legs = walk.trail(at, walk.steps.size)
    dead_end = legs.find_where(leg => leg.attempts.all(attempt => attempt.verdict == :no))
    expect dead_end == walk.rejection(at, walk.steps.size)
    expect (dead_end is none) == (walk.stages[walk.steps.size][at] != :no)
  }
}
