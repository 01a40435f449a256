// Guesses at a repair for a failed step. A guess may be wrong, so repairs.stet tries each one.
import ./document { Element }
import ./english { quoted }
import ./selector { Step }
import ./tokens { escape_name }

// Replaces the bytes from `start` to `end`.
pub data Edit { start: Int, end: Int, replacement: Text, reason: Text }

// Other combinators that could stand between two neighboring parts.
pub fn between(left: Step, right: Step) -> List<Edit> {
  other_links(left.link).map(((symbol, reason)) => Edit {
    start: left.end(),
    end: right.start,
    replacement: symbol,
    reason,
  })
}

table other_links(link: selector.Link) -> List<(Text, Text)> {
  :same     => [(" ", "Parts with no space between them must all be on one element.")]
  :parent   => [(" ", "> only looks at the parent, and a space tries every ancestor.")]
  :ancestor => [("", "A space means “inside”, but these parts are on one element."), (" ~ ", "A space means “inside”, but these elements are siblings.")]
  :previous => [(" ~ ", "+ only looks at the previous sibling, and ~ tries every earlier one.")]
  :earlier  => []
}

// Other ways to write a part, given an element that failed it. `text` is the whole selector.
pub fn within(text: Str, step: Step, element: Element) -> List<Edit> {
  :fact(fact) = step.test else return []
  match fact {
    :tag(name) | :id(name) | :class(name) =>
      similar_names(step, name, element) + unescaped_classes(text, step, element)
    :position(_) | :only_child => [
      rewrite(
        step,
        step.source.replace("-child", "-of-type"),
        "“child” counts all the siblings, and “of-type” only those with the same tag.",
      ),
    ]
    :attribute(wanted) if not wanted.ignores_case => [
      Edit {
        start: step.end() - 1,
        end: step.end(),
        replacement: " i]",
        reason: "The value differs only in case, which the flag i ignores.",
      },
    ]
    else => []
  }
}

fn rewrite(step: Step, replacement: Str, reason: Str) -> Edit {
  Edit { start: step.start, end: step.end(), replacement, reason }
}

fn similar_names(step: Step, wanted: Str, element: Element) -> List<Edit> {
  var names: List<(Text, Text, Text)> = [("tag", "", element.tag)]
  if element.attribute("id") is some(id) { names.push(("ID", "#", id)) }
  for name in element.classes() { names.push(("class", ".", name)) }

  names.filter_map(((kind, sign, name)) => {
    if not is_near(name.lower_ascii(), wanted.lower_ascii()) { return none }
    rewrite(step, sign + escape_name(name), "The markup has the {kind} {quoted(name)}.")
  })
}

// A class such as "md:flex" is easily pasted into a selector just as it is.
fn unescaped_classes(text: Str, step: Step, element: Element) -> List<Edit> {
  pasted = element.classes().filter(name => text[step.start..].starts_with(".{name}"))
  pasted.map(name => Edit {
    start: step.start + 1,
    end: step.start + 1 + name.size,
    replacement: escape_name(name),
    reason: "Punctuation in a class name needs a backslash.",
  })
}

// Whether two names are at most one typo apart. Short names are all close, so they must be equal.
fn is_near(a: [u8], b: [u8]) -> Bool {
  if a.size < b.size { return is_near(b, a) }
  if a == b or a.size < 4 { return a == b }

  var same = 0
  while same < b.size and a[same] == b[same] { same += 1 }
  (longer, shorter) = (a[same..], b[same..])
  if longer.size > shorter.size { return longer[1..] == shorter }
  longer[1..] == shorter[1..]
    or (longer[0] == shorter[1] and longer[1] == shorter[0] and longer[2..] == shorter[2..])
}
