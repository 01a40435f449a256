// Says which slip keeps a browser from reading a rule that's written in a sheet.
import ./components { block_start, bracket_end, parenthesis_end, run_until, token_at }
import ./leads { could_start_a_selector, lead_in, starts_as_a_slip }
import ./place { Place }
import ./sameness { is_same }
import ./syntax { AtRule, Item, Kind }
import ./written { Spot, WrittenSheet }

// Where a rule is written that a browser doesn't read as one, and where the slip before it is.
pub data Swallowed { rule: Spot, slip: Place }

fn Swallowed.new(sheet: WrittenSheet, rule: Size, slip: Size) -> Swallowed {
  Swallowed { rule: sheet.spot(rule), slip: sheet.locator.place(slip) }
}

// `unfinished` is the rule's text, without its last brace.
pub fn find(sheet: WrittenSheet, unfinished: Str, rule: Kind) -> Swallowed? {
  starts = starts_of(sheet, unfinished, rule)
  by_a_comment(sheet, starts) else by_an_item(sheet, sheet.items, starts, none)
}

// The offset of each copy in order, whether or not a browser reads it as a rule.
fn starts_of(sheet: WrittenSheet, unfinished: Str, rule: Kind) -> List<Size> {
  sheet.letters.find(unfinished).filter_map(found => {
    [item] = syntax.read_sheet(sheet.text[found.start..found.end]) else return none
    if not is_same(item.kind, rule) { return none }
    lead = lead_in(sheet.letters.uncommented[..found.start])
    if lead.ends_before_the_rule { found.start } else { none }
  })
}

fn by_a_comment(sheet: WrittenSheet, starts: [Size]) -> Swallowed? {
  for comment in sheet.letters.open_comments {
    if between(starts, comment.start, comment.end).first() is some(rule) {
      return Swallowed(sheet, rule, comment.start)
    }
  }

  none
}

// `outer_slip` is one that has spoiled the whole block that the items are in.
fn by_an_item(sheet: WrittenSheet, items: [Item], starts: [Size], outer_slip: Size?) -> Swallowed? {
  for number, item in items {
    inside = between(starts, item.start, items.get(number + 1)?.start else sheet.text.size)
    first = inside.first() else continue

    // The copy is this item, which would be sound in another block.
    if first == item.start and outer_slip is some(slip) { return Swallowed(sheet, first, slip) }

    // The copy is part of this item, which has run on into it.
    if taken_into(item, sheet.text, inside) is some(rule) {
      return Swallowed(sheet, rule, first_left_open(sheet.text[..rule], item.start) else item.start)
    }

    // The copy may be in this item's block.
    slip = if spoils_its_block(item) { item.start } else { outer_slip }
    if by_an_item(sheet, block_of(item), inside, slip) is some(found) { return found }
  }

  none
}

// The first of `starts` that was meant as a rule, and is read as some of the item's own text. In
// the examples, % is the rule.
fn taken_into(item: Item, text: Str, starts: [Size]) -> Size? {
  match item.kind {
    // `; %` has it in its selector, but `.nav %` is just another rule.
    :rule(_, _) => in_head(item, text, starts)
      .first_where(at => not could_start_a_selector(text[item.start..at]))

    // `@media print %` has it in its heading, and `@import "a" (% ;` has no block to put it in.
    :at_rule(rule) => if rule.items is none {
      starts.first()
    } else {
      in_head(item, text, starts).first()
    }

    // `--a: 0 %` has it in its value, but `--a: { % }` and `content: "%"` are meant to.
    :declaration(declaration) => if declaration.may_hide_a_rule() { starts.first() } else { none }

    // `top: rgb(0 } %`
    :unreadable(_, _) => starts.first()
  }
}

// Those of `starts` that are after the item's own start, and before its brace.
fn in_head(item: Item, text: Str, starts: [Size]) -> [Size] {
  brace = run_until(text, item.start, block_start).end
  between(starts, item.start + 1, max(brace, item.start + 1))
}

fn block_of(item: Item) -> [Item] {
  match item.kind {
    :rule(_, items) | :at_rule(AtRule { items: some(items), .. }) => items
    else => []
  }
}

// `; @media print { % }` and `@import "a" @layer b { % }` each lose a whole block to a slip.
fn spoils_its_block(item: Item) -> Bool {
  match item.kind {
    :rule(head, _) => starts_as_a_slip(head)
    :at_rule(rule) => rule.name == "import"
    else => false
  }
}

fn between(offsets: [Size], start: Size, end: Size) -> [Size] {
  offsets[offsets.partition_point(at => at < start)..offsets.partition_point(at => at < end)]
}

// Finds a quote, an address or a bracket other than a brace, which is likelier to be the slip than
// the item's start is.
fn first_left_open(text: Str, start: Size) -> Size? {
  var at = start
  while at < text.size {
    token = token_at(text, at)
    end = match text[at] {
      '(' => run_until(text, token.end, parenthesis_end).end + 1
      '[' => run_until(text, token.end, bracket_end).end + 1
      else => token.end
    }

    if token.is_spoiled or end > text.size { return at }
    at = end
  }

  none
}
