// Finds small changes to a selector after which a rejected element is no longer rejected.
import ./document { Document }
import ./matching { match_in_rule }
import ./parser { parse }
import ./repair_guesses { Edit }
import ./verdict { Verdict }
import ./walk { Walk }

// `text` is the whole list after the change, and `source` is the selector in it that changed.
pub data Repair { key text: Text, source: Text, reason: Text, verdict: Verdict }

// `walk` is that of the selector at `index` in the list `text`.
pub fn find(document: Document, text: Str, index: Size, walk: Walk, at: Size) -> List<Repair> {
  var repairs = List<Repair>(), tried = Set<Text>()
  for change in guesses(document, text, walk, at) {
    changed = "{text[..change.start]}{change.replacement}{text[change.end..]}"
    if tried.has(changed) { continue }
    tried.add(changed)
    if check(document, changed, index, at, change.reason) is some(repair) { repairs.push(repair) }
  }

  repairs
}

// Returns none if the changed text doesn't help.
fn check(document: Document, text: Str, index: Size, at: Size, reason: Str) -> Repair? {
  // A repair promises just what the matcher says of the text that it would put in the field.
  claim if result is some(repair) {
    repair.text == text
      and repair.verdict != :no
      and repair.verdict == match_in_rule(document, parse(text), index)[at]
  }

  selectors = parse(text) catch _ { return none }
  selector = try selectors.get(index)
  verdict = match_in_rule(document, selectors, index)[at]
  if verdict == :no { return none }
  Repair { text, source: selector.source, reason, verdict }
}

fn guesses(document: Document, text: Str, walk: Walk, at: Size) -> List<Edit> {
  failed = walk.rejection(at, walk.steps.size) else return []
  attempts = walk.trail(at, failed + 1)[failed].attempts
  var edits = attempts.flat_map(
    attempt => repair_guesses.within(text, walk.steps[failed], document.element(attempt.at))
  )

  // An earlier combinator may have led the search astray, so all of them are suspects.
  for index in reverse 1..=failed {
    edits.append(repair_guesses.between(walk.steps[index], walk.steps[index - 1]))
  }

  edits
}
