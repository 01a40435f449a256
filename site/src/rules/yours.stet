// Finds the place of the rule in Selector among the sheets' rules.
import ./components { block_end, is_gap, run_until, tidied, token_at }
import ./nesting
import ./notices { Notice }
import ./parser { parse }
import ./place { Locator, Place }
import ./selector { Selector }
import ./sheet { Original, Rule, Sheet, outline_of, settings_in }
import ./swallowed { find_mishap }
import ./syntax { Item, Kind }

// White space changes nothing on either side of these.
const separators = ascii_set(",/*:;!<>=[]\{}\"'")

// `copies` are the sheets' rules that are the same as yours. If none of them takes part, it may be
// `swallowed` instead. If it's nowhere in the sheets, it's `added` to the end. If Selector has no
// whole rule, it's none of these. `enclosed` is the first of them that's inside a brace that's
// never closed.
pub data Yours {
  copies: List<Original> = [],
  swallowed: Swallowed? = none,
  added: Rule? = none,
  enclosed: Enclosed? = none,
  notices: List<Notice> = [],
}

// Where a rule is written that a browser doesn't read as one, and where the slip before it is.
pub data Swallowed { offset: Int, place: Place, slip: Place }

pub data Enclosed { place: Place, brace: Place }

pub fn Yours.has(self, rule: Rule) -> Bool {
  @added?.id == rule.id or @copies.any(original => original.id == rule.id)
}

pub fn find(sheet: Sheet, text: Str) -> Yours {
  locator = Locator { source: :selector, start: sheet.size }
  selectors = parse(text) catch error {
    if not text.has('{') { return Yours {} }
    return Yours { notices: [notices.of_mistake(locator.place(0), text.cut('{').0, error.message)] }
  }

  read = syntax.read_sheet(text)
  first = read.first() else return Yours {}
  :rule(selector, items) = first.kind else return Yours {}
  outline = outline_of(selector)
  copies = sheet.originals.filter(
    other => other.outline == outline
      and are_same(other.items, items)
      and select_alike(other.selector, selector)
  )

  if copies.all(original => original.is_left_out) {
    end = run_until(text, first.start + selector.size + 1, block_end).end
    if find_swallowed(sheet, text[first.start..end], first.kind) is some(swallowed) {
      return Yours { swallowed, enclosed: enclosure(sheet, swallowed.offset, swallowed.place) }
    }
  }

  if not copies.is_empty() {
    enclosed = copies.filter_map(original => enclosure(sheet, original.id, original.place))
    return Yours { copies, enclosed: enclosed.first() }
  }

  settings = settings_in(items, locator)
  added = Rule { id: sheet.size, written: [tidied(selector)], selectors, settings }
  Yours { added, notices: notices.outside_a_sheet(items, locator) }
}

// `unfinished` is the rule's text, without its last brace.
fn find_swallowed(sheet: Sheet, unfinished: Str, rule: Kind) -> Swallowed? {
  for written in sheet.manuscripts {
    starts = written.index.find(unfinished).filter_map(found => {
      [item] = syntax.read_sheet(written.text[found.start..found.end]) else return none
      if is_same(item.kind, rule) { found.start } else { none }
    })

    mishap = find_mishap(written.text, written.items, written.index, starts) else continue
    return Swallowed {
      offset: written.start + mishap.rule,
      place: written.place(mishap.rule),
      slip: written.place(mishap.slip),
    }
  }

  none
}

fn enclosure(sheet: Sheet, offset: Int, place: Place) -> Enclosed? {
  Enclosed { place, brace: try sheet.open_brace_around(offset, place.source) }
}

fn are_same(these: [Item], those: [Item]) -> Bool {
  if these.size != those.size { return false }
  for index, item in these {
    if not is_same(item.kind, those[index].kind) { return false }
  }

  true
}

fn is_same(this: Kind, that: Kind) -> Bool {
  match (this, that) {
    (:declaration(a), :declaration(b)) =>
      a.property == b.property and a.is_important == b.is_important and read_alike(a.value, b.value)
    (:rule(a, these), :rule(b, those)) =>
      outline_of(a) == outline_of(b) and select_alike(a, b) and are_same(these, those)
    (:at_rule(a), :at_rule(b)) => a.name == b.name
      and read_alike(a.prelude, b.prelude)
      and are_same(a.items else [], b.items else [])
    (:unreadable(a, _), :unreadable(b, _)) => read_alike(a, b)
    else => false
  }
}

// For two selectors with the same outline, whether their spaces make the same steps.
fn select_alike(a: Str, b: Str) -> Bool {
  have_same_steps(parse(nesting.spelled_out(a)), parse(nesting.spelled_out(b))) catch _ {
    tidied(a) == tidied(b)
  }
}

fn have_same_steps(these: [Selector], those: [Selector]) -> Bool {
  if these.size != those.size { return false }
  for index, selector in these {
    others = those[index].steps
    if selector.steps.size != others.size { return false }
    for number, step in selector.steps {
      other = others[number]
      if step.link != other.link or step.test != other.test { return false }
      if not have_same_steps(step.arguments, other.arguments) { return false }
    }
  }

  true
}

fn read_alike(a: Str, b: Str) -> Bool { squeezed(a) == squeezed(b) }

// Keeps only the spaces that a value needs.
fn squeezed(value: Str) -> Text {
  text = tidied(value)
  var kept = "", at = 0
  while at < text.size {
    end = token_at(text, at).end
    if not is_gap(text, at) or is_needed(text[at - 1], text[end]) { kept.add(text[at..end]) }
    at = end
  }

  kept
}

// In calc(), a + or a - needs its spaces.
fn is_needed(before: u8, after: u8) -> Bool {
  if separators.has(before) or separators.has(after) { return false }
  if before == '(' or after is ')' | '#' { return false }
  before is not ')' | '%' or after is '+' | '-'
}
