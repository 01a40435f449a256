// Says which slip keeps a browser from reading a rule that's written in a sheet.
import ./components { block_start, bracket_end, last_piece, parenthesis_end, run_until, token_at }
import ./nesting
import ./parser { parse }
import ./place { Place }
import ./plain_text { byte_order_mark }
import ./refusal { may_be_dropped }
import ./sameness { is_same }
import ./syntax { AtRule, Item, Kind }
import ./tokens { continues_name }
import ./written { Spot, WrittenSheet }

const selector_marks = ascii_set(".#[:,>+~&")

// Where a rule is written that a browser doesn't read as one, and where the slip before it is.
pub data Swallowed { rule: Spot, slip: Place }

fn Swallowed.new(sheet: WrittenSheet, rule: Size, slip: Size) -> Swallowed {
  Swallowed { rule: sheet.spot(rule), slip: sheet.locator.place(slip) }
}

// `unfinished` is the rule's text, without its last brace.
pub fn find(sheet: WrittenSheet, unfinished: Str, rule: Kind) -> Swallowed? {
  starts = sheet.letters.find(unfinished).filter_map(found => {
    [item] = syntax.read_sheet(sheet.text[found.start..found.end]) else return none
    is_a_copy =
      is_same(item.kind, rule) and ends_before_a_rule(sheet.letters.uncommented[..found.start])
    if is_a_copy { found.start } else { none }
  })

  for comment in sheet.letters.open_comments {
    if between(starts, comment.start, comment.end).first() is some(at) {
      return Swallowed(sheet, at, comment.start)
    }
  }

  mishap_among(sheet, sheet.items, starts, none)
}

fn between(offsets: [Size], start: Size, end: Size) -> [Size] {
  offsets[offsets.partition_point(at => at < start)..offsets.partition_point(at => at < end)]
}

// `outer` is a slip that has spoiled the block that the items are in.
fn mishap_among(sheet: WrittenSheet, items: [Item], starts: [Size], outer: Size?) -> Swallowed? {
  for number, item in items {
    inside = between(starts, item.start, items.get(number + 1)?.start else sheet.text.size)
    if not inside.is_empty() and mishap_in(sheet, item, inside, outer) is some(found) {
      return found
    }
  }

  none
}

fn mishap_in(sheet: WrittenSheet, item: Item, starts: [Size], outer: Size?) -> Swallowed? {
  if starts[0] == item.start and outer is some(slip) { return Swallowed(sheet, item.start, slip) }

  text = sheet.text
  brace = run_until(text, item.start, block_start).end
  in_head = between(starts, item.start + 1, max(brace, item.start + 1))
  swallowed = match item.kind {
    :rule(_, _) => in_head.first_where(at => not could_start_a_selector(text[item.start..at]))
    :at_rule(rule) if rule.items is not none => in_head.first()
    :declaration(declaration) if not declaration.may_hide_a_rule() => none
    else => starts.first()
  }

  if swallowed is some(rule) {
    return Swallowed(sheet, rule, first_left_open(text[..rule], item.start) else item.start)
  }

  match item.kind {
    :rule(head, inner) =>
      mishap_among(sheet, inner, starts, if starts_as_a_slip(head) { item.start } else { outer })
    :at_rule(AtRule { name, items: some(inner), .. }) =>
      mishap_among(sheet, inner, starts, if name == "import" { item.start } else { outer })
    else => none
  }
}

// Finds a quote, an address or a bracket other than a brace.
fn first_left_open(text: Str, start: Size) -> Size? {
  var at = start
  while at < text.size {
    token = token_at(text, at)
    end = match text[at] {
      '(' => run_until(text, token.end, parenthesis_end).end + 1
      '[' => run_until(text, token.end, bracket_end).end + 1
      else => token.end
    }

    if token.is_spoiled or end > text.size { return at }
    at = end
  }

  none
}

// Whether a selector starts right after `lead`, as it does after `// note` and a line break, but
// not after `.nav`. Only the end of the last line that isn't blank is looked at.
fn ends_before_a_rule(lead: [u8]) -> Bool {
  written = lead.trim_end()
  gap = lead[written.size..]
  last = last_piece(written)
  piece = (last.cut_last_text(byte_order_mark).1 else last).trim()
  if piece.is_empty() { return true }

  if gap.has('\n') {
    (above, line) = written.cut_last('\n')
    has_comment = ["//", "/*"].any(mark => (line else above).contains(mark))
    return has_comment or starts_as_a_slip(piece) or not carries_on(piece)
  }

  // With no gap, it's inside a name or a string, unless the quote is the end of an @import.
  is_joined = gap.is_empty() and match piece[piece.size - 1] {
    '"' | '\'' => not piece.starts_with("@")
    '.' | '#' | ':' => true
    end => continues_name(Char(end))
  }

  starts_as_a_slip(piece) and not is_joined and not carries_on(piece.cut_last(' ').1 else piece)
}

// No selector starts with stray punctuation, a comment's mark, an at-rule or a declaration.
fn starts_as_a_slip(text: Str) -> Bool {
  word = text.cut(' ').0
  word.bytes.first() is some(';' | '}' | ')' | ']' | ',' | '<' | '/' | '@')
    or word.starts_with("*/")
    or word.starts_with(byte_order_mark)
    or word.ends_with(":")
}

// Plain words would make a selector too, but beside a slip they're likelier to be part of that.
fn carries_on(piece: Str) -> Bool {
  piece.bytes.find_in(selector_marks) is not none
    and ((piece.size > 1 and piece.ends_with(",")) or could_start_a_selector(piece))
}

// A browser takes a byte order mark as part of a name, which no element has.
fn could_start_a_selector(text: Str) -> Bool {
  selectors = parse(nesting.spelled_out("{text} a")) catch _ { return false }
  not may_be_dropped(selectors) and not text.contains(byte_order_mark)
}
