// What becomes of a tag depends on all that's open around it, so the browser is asked. Whatever
// looks like that tag is swapped for a marked stand-in, and the tree that results is a probe.
import ./document { Element }
import ./frame { Branch }
import ./tokens { spaces }

const mark = "stands-in-at"

// `at` is the offset of a `<`, and `name` follows it. An end tag's name starts with a slash.
pub data Swap { at: Size, name: Text, stand_in: Text }

// Finds all that looks like a tag with one of these names, even in a comment or a value. At first,
// each stands in for itself.
pub fn lookalikes(source: Str, names: [Text]) -> List<Swap> {
  var swaps = List<Swap>()
  for at, byte in source.bytes {
    if byte == '<' and names.first_where(name => has_name(source[at + 1..], name)) is some(name) {
      swaps.push(Swap { at, name, stand_in: name })
    }
  }

  swaps
}

fn has_name(tag: [u8], name: Str) -> Bool {
  next = tag.get(name.size) else return false
  (next is '/' | '>' or spaces.has(next)) and tag[..name.size].equals_no_case_ascii(name)
}

// `source` may be just the start of the text that the swaps were found in.
pub fn apply(source: Str, swaps: [Swap]) -> Text {
  var text = "", done = 0
  for swap in swaps.filter(swap => swap.at < source.size).sorted_by(swap => swap.at) {
    text.add("{source[done..swap.at]}<{swap.stand_in} {mark}={swap.at} ")
    done = swap.at + 1 + swap.name.size
  }

  text + source[done..]
}

// The offset in a stand-in's mark. One that doesn't come first was swapped in inside another tag.
pub fn mark_of(element: Element) -> Int? {
  offset = try element.attributes.get(mark)
  if element.attributes.keys().first() == mark { offset.to_int() } else { none }
}

pub fn unmark(edit element: Element) { element.attributes.retain((name, _) => name != mark) }

// The swaps whose stand-ins became HTML elements.
pub fn kept(swaps: [Swap], probe: Branch) -> List<Swap> {
  var found = Set<(Int, Text)>()
  collect_kept(edit found, probe)
  swaps.filter(swap => found.has((swap.at, swap.stand_in)))
}

fn collect_kept(edit found: Set<(Int, Text)>, branch: Branch) {
  element = branch.element
  if element.is_html() and mark_of(element) is some(at) { found.add((at, element.tag)) }
  for child in branch.children { collect_kept(edit found, child) }
}
