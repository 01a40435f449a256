// Says whether two rules are the same, apart from comments and white space that changes nothing.
import ./components { is_gap, tidied, token_at }
import ./nesting
import ./parser { parse }
import ./selector { Selector }
import ./syntax { Item, Kind }

// White space changes nothing on either side of these.
const separators = ascii_set(",/*:;!<>=[]\{}\"'")

// Selectors can only be the same if their outlines are, which is quick to find out.
pub fn outline_of(selector: Str) -> Text { tidied(selector).replace(" ", "") }

pub fn are_same(these: [Item], those: [Item]) -> Bool {
  if these.size != those.size { return false }
  for index, item in these {
    if not is_same(item.kind, those[index].kind) { return false }
  }

  true
}

pub fn is_same(this: Kind, that: Kind) -> Bool {
  match (this, that) {
    (:declaration(a), :declaration(b)) =>
      a.property == b.property and a.is_important == b.is_important and read_alike(a.value, b.value)
    (:rule(a, these), :rule(b, those)) =>
      outline_of(a) == outline_of(b) and select_alike(a, b) and are_same(these, those)
    (:at_rule(a), :at_rule(b)) => a.name == b.name
      and read_alike(a.prelude, b.prelude)
      and are_same(a.items else [], b.items else [])
    (:unreadable(a, _), :unreadable(b, _)) => read_alike(a, b)
    else => false
  }
}

// For two selectors with the same outline, whether their spaces make the same steps.
pub fn select_alike(a: Str, b: Str) -> Bool {
  have_same_steps(parse(nesting.spelled_out(a)), parse(nesting.spelled_out(b))) catch _ {
    tidied(a) == tidied(b)
  }
}

fn have_same_steps(these: [Selector], those: [Selector]) -> Bool {
  if these.size != those.size { return false }
  for index, selector in these {
    others = those[index].steps
    if selector.steps.size != others.size { return false }
    for number, step in selector.steps {
      other = others[number]
      if step.link != other.link or step.test != other.test { return false }
      if not have_same_steps(step.arguments, other.arguments) { return false }
    }
  }

  true
}

fn read_alike(a: Str, b: Str) -> Bool { squeezed(a) == squeezed(b) }

// Keeps only the spaces that a value needs.
fn squeezed(value: Str) -> Text {
  text = tidied(value)
  var kept = "", at = 0
  while at < text.size {
    end = token_at(text, at).end
    if not is_gap(text, at) or is_needed(text[at - 1], text[end]) { kept.add(text[at..end]) }
    at = end
  }

  kept
}

// In calc(), a + or a - needs its spaces.
fn is_needed(before: u8, after: u8) -> Bool {
  if separators.has(before) or separators.has(after) { return false }
  if before == '(' or after is ')' | '#' { return false }
  before is not ')' | '%' or after is '+' | '-'
}
