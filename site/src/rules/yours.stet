// Finds the place of the rule in Selector among the sheets' rules.
import ./components { block_end, run_until, tidied }
import ./notices { Notice }
import ./parser { parse }
import ./place { Locator }
import ./sameness { are_same, outline_of, select_alike }
import ./sheet { Rule, Sheet, settings_in }
import ./swallowed { Swallowed }
import ./syntax { Item }
import ./written { Spot }

pub type Yours =
  // Selector has no whole rule, or has one with a mistake in its selector.
  | no_rule(mistake: Notice?)
  // It's these of the sheets' rules, and keeps their places.
  | copies(List<RuleCopy>)
  // It's written in a sheet, but a slip keeps a browser from reading it, and no copy takes part.
  | swallowed(Swallowed)
  // It's nowhere in the sheets, so it comes after them.
  | added(rule: Rule, notices: List<Notice>)

// `id` is that of the sheet's Rule, which it only has if it isn't left out.
pub data RuleCopy { id: Int, spot: Spot, is_left_out: Bool }

pub fn Yours.has(self, rule: Rule) -> Bool {
  match self {
    :copies(copies) => copies.any(found => found.id == rule.id)
    :added(added, _) => added.id == rule.id
    :no_rule(_) | :swallowed(_) => false
  }
}

// A rule that's in a sheet gets its notices there.
pub fn Yours.notices(self) -> List<Notice> {
  match self {
    :no_rule(some(mistake)) => [mistake]
    :added(_, own) => own
    else => []
  }
}

pub fn find(sheet: Sheet, text: Str) -> Yours {
  locator = Locator { source: :selector, start: sheet.size }
  selectors = parse(text) catch error {
    (head, some(_)) = text.cut('{') else return :no_rule(none)
    return :no_rule(notices.of_mistake(locator.place(0), head, error.message))
  }

  read = syntax.read_sheet(text)
  first = read.first() else return :no_rule(none)
  :rule(selector, items) = first.kind else return :no_rule(none)
  copies = copies_of(sheet, selector, items)
  if copies.any(found => not found.is_left_out) { return :copies(copies) }

  end = run_until(text, first.start + selector.size + 1, block_end).end
  for written in sheet.written_sheets {
    if swallowed.find(written, text[first.start..end], first.kind) is some(found) {
      return :swallowed(found)
    }
  }

  if not copies.is_empty() { return :copies(copies) }
  settings = settings_in(items, locator)
  rule = Rule { id: sheet.size, written: [tidied(selector)], selectors, settings }
  :added(rule, notices.outside_a_sheet(items, locator))
}

fn copies_of(sheet: Sheet, selector: Str, items: [Item]) -> List<RuleCopy> {
  outline = outline_of(selector)
  sheet.written_rules.filter_map(other => {
    is_a_copy = other.outline == outline
      and are_same(other.items, items)
      and select_alike(other.selector, selector)
    if not is_a_copy { return none }

    written = sheet.written_sheets[other.sheet_index]
    RuleCopy {
      id: written.locator.start + other.start,
      spot: written.spot(other.start),
      is_left_out: other.is_left_out,
    }
  })
}
