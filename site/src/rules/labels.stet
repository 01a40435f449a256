// The short words that say where an element stands, and how many are left.
import ./document { Document, Element }
import ./english { listed }
import ./meaning { World, applies }
import ./reading
import ./selector { Link }
import ./walk { Leg, Walk, rejection_is_final }
import ./plain_text { shortened }

// `tone` chooses the colors.
pub data Standing { tone: Text, words: Text }

pub fn standing(walk: Walk, at: Size, taken: Size) -> Standing {
  require at < walk.document.nodes.size and taken <= walk.steps.size
  claim (result.words == "matches") == is_match(walk, at, taken)
  claim (result.tone == "match") == is_match(walk, at, taken)
  claim (result.words == "undecided") == (walk.stages[taken][at] == :undecided)
  claim result.words.starts_with("out") == (walk.stages[taken][at] == :no)
  claim if walk.rejection(at, taken) is some(index) { result.words == "out at step {index + 1}" }

  // Nobody is told "matches" of an element that might go unstyled, or "out" of one that might not.
  claim every world: World {
    is_styled = applies(walk.document, walk.selectors, walk.index, world, at)
    if is_styled { not result.words.starts_with("out") } else { result.words != "matches" }
  }

  prove every world: World {
    if applies(walk.document, walk.selectors, walk.index, world, at) {
      walk.stages[taken][at] != :no
    }
  } by {
    rejection_is_final(walk.document, walk.steps, taken, world, at)
  }

  if walk.rejection(at, taken) is some(index) {
    tone = if index + 1 == taken { "just-out" } else { "out" }
    return Standing { tone, words: "out at step {index + 1}" }
  }

  if walk.stages[taken][at] != :yes { return Standing { tone: "undecided", words: "undecided" } }
  if taken < walk.steps.size { return Standing { tone: "candidate", words: "still in" } }
  Standing { tone: "match", words: "matches" }
}

spec fn is_match(walk: Walk, at: Size, taken: Size) -> Bool {
  taken == walk.steps.size and walk.stages[taken].get(at) == :yes
}

pub fn tally(walk: Walk, taken: Size) -> Text {
  // An undecided element is never counted among the matches.
  claim if taken == walk.steps.size {
    result.starts_with("{walk.stages[taken].count_of(:yes)} of {walk.document.nodes.size} match")
  }

  (sure, unsure) = (walk.count(taken, :yes), walk.count(taken, :undecided))
  total = walk.stages[taken].size
  if taken < walk.steps.size {
    return "{sure + unsure} of {total} still in{if unsure > 0 { " ({unsure} undecided)" } else { "" }}"
  }

  counted = "{sure} of {total} {if sure == 1 { "matches" } else { "match" }}"
  if unsure == 0 { counted } else { "{counted}, {unsure} undecided" }
}

// Says what the latest step asked, and what came of it.
pub fn narration(walk: Walk, taken: Size) -> Text {
  if taken == 0 {
    return "Every element starts as a candidate. Matching runs from right to left."
  }

  if walk.stages[..taken].find_where(stage => stage.all(verdict => verdict == :no)) is some(last) {
    return "Nothing reaches step {taken}. Step {last} rejected all that was left."
  }

  dropped = walk.count(taken, :no) - walk.count(taken - 1, :no)
  outcome = if dropped == 1 {
    "1 drops out"
  } else if dropped == 0 {
    "None drop out"
  } else {
    "{dropped} drop out"
  }

  "Step {taken} of {walk.steps.size} needs {reading.need(walk.steps[..taken])}. {outcome}."
}

// The reason for an element's standing, in a sentence.
pub fn summary(walk: Walk, at: Size, taken: Size) -> Text {
  claim (result == "It passes every step.") == (taken > 0 and is_match(walk, at, taken))
  claim result.starts_with("That step needs") == (walk.stages[taken][at] == :no)
  claim result.starts_with("No step has rejected it") == (walk.stages[taken][at] == :undecided)

  if walk.rejection(at, taken) is some(index) {
    words = "That step needs {reading.need(walk.steps[..index + 1])}."
    prove not words.starts_with("N")
    prove not words.starts_with("No step has rejected it")
    return words
  }

  if walk.is_at_risk and taken == walk.steps.size {
    return "No step has rejected it, but a browser may drop the whole rule."
  }

  if walk.stages[taken][at] != :yes {
    return "No step has rejected it, but it depends on a part that’s undecided."
  }

  if taken == 0 { return "No step has been taken yet." }
  if taken < walk.steps.size { "It has passed every step so far." } else { "It passes every step." }
}

// Says where a step looked, as in "Tried all 4 ancestors of a.active:".
pub fn search(document: Document, link: Link, leg: Leg) -> Text {
  origins = if leg.origins.size > 2 {
    "those {leg.origins.size}"
  } else {
    listed(leg.origins.map(at => name_of(document.element(at))))
  }

  relative = reading.relative(link)
  match leg.attempts.size {
    0 => "There’s no {relative} of {origins} to try."
    1 => "Tried the {relative} of {origins}:"
    2 => "Tried both {relative}s of {origins}:"
    else => "Tried all {leg.attempts.size} {relative}s of {origins}:"
  }
}

// Names an element as a browser's tools do, as in `a#home.active`. A bare tag gets angle
// brackets, since it could be mistaken for a word.
pub fn name_of(element: Element) -> Text {
  id = if element.attribute("id") is some(name) { "#{name}" } else { "" }
  classes = element.classes().map(name => ".{name}")
  shown = if classes.size > 3 { "{classes[..3].join("")}…" } else { classes.join("") }
  if id.is_empty() and shown.is_empty() { return "<{element.tag}>" }
  shortened("{element.tag}{id}{shown}")
}
