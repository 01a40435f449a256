// The short words that say where an element stands, and how many are left.
import ./reading
import ./walk { Walk }

// `tone` chooses the colors.
pub data Standing { tone: Text, words: Text }

pub fn standing(walk: Walk, at: Size, taken: Size) -> Standing {
  if walk.rejection(at, taken) is some(index) {
    tone = if index + 1 == taken { "just-out" } else { "out" }
    return Standing { tone, words: "out at step {index + 1}" }
  }

  if walk.stages[taken][at] != :yes { return Standing { tone: "undecided", words: "undecided" } }
  if taken < walk.steps.size { return Standing { tone: "candidate", words: "still in" } }
  Standing { tone: "match", words: "matches" }
}

pub fn tally(walk: Walk, taken: Size) -> Text {
  (sure, unsure) = (walk.count(taken, :yes), walk.count(taken, :undecided))
  verb = if taken < walk.steps.size { "still in" } else if sure == 1 { "matches" } else { "match" }
  counted = "{sure} of {walk.stages[taken].size} {verb}"
  if unsure == 0 { counted } else { "{counted}, {unsure} undecided" }
}

// Says what the latest step asked, and what came of it.
pub fn narration(walk: Walk, taken: Size) -> Text {
  if taken == 0 {
    return "Every element starts as a candidate. Matching runs from right to left."
  }

  dropped = walk.count(taken, :no) - walk.count(taken - 1, :no)
  outcome = if dropped == 1 {
    "1 drops out"
  } else if dropped == 0 {
    "None drop out"
  } else {
    "{dropped} drop out"
  }

  "Step {taken} of {walk.steps.size} needs {reading.need(walk.steps[taken - 1], is_first: taken == 1)}. {outcome}."
}

// An attribute can be as long as a whole picture.
pub fn shortened(text: Str) -> Text {
  if text.size <= 120 { text } else { "{text.first_bytes(120)}…" }
}
