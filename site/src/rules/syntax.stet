// Splits a style sheet into its rules and declarations, without asking what any of them means.
import scan
import ./components { block_end, block_start, run_until, starts_comment, tidied, token_at }
import ./plain_text { byte_order_mark }
import ./tokens { read_name, skip_gap, spaces, starts_name }

// This keeps a hostile sheet from overflowing the stack.
const deepest_block = 64

const braces = ascii_set("\{}")
const statement_ends = ascii_set("\{;")
const value_ends = ascii_set(";}")
const item_ends = ascii_set("\{;}")
const value_marks = ascii_set(":!")

// `start` is an offset in the sheet.
pub data Item { start: Size, kind: Kind }

// What's `unreadable` is thrown away by a browser too, unless it's too deep or at the very end.
pub type Kind =
  | declaration(Declaration)
  | rule(selector: Text, items: List<Item>)
  | at_rule(AtRule)
  | unreadable(text: Text, flaw: Flaw)

// The last four are marks that don't belong in a value.
pub type Flaw =
  | unclosed
  | malformed
  | too_deep
  | stray_colon
  | doubled_colon
  | stray_bang
  | early_important

// A property's name is in lower case, unless it's a custom one. `flaw` is one that a browser lets
// pass.
pub data Declaration { property: Text, value: Text, is_important: Bool, flaw: Flaw? = none }

// `items` is none if it ends with a semicolon.
pub data AtRule { name: Text, prelude: Text, items: List<Item>? }

pub fn AtRule.heading(self) -> Text { tidied("@{@name} {@prelude}") }

pub fn Declaration.text(self) -> Text {
  "{@property}: {@value}{if @is_important { " !important" } else { "" }}"
}

// With no semicolon after it, a custom property takes the next rules into its value. A value that's
// just one block is meant to be one.
pub fn Declaration.may_hide_a_rule(self) -> Bool {
  brace = run_until(@value, 0, block_start).end
  brace < @value.size and (brace > 0 or run_until(@value, 1, block_end).end + 1 < @value.size)
}

pub fn read_sheet(text: Str) -> List<Item> {
  var at: Size = text.size - (text.strip_prefix(byte_order_mark) else text).size
  read_items(text, edit at, Context { depth: 0, has_declarations: false })
}

// Reads a `style` attribute, where a stray } doesn't end anything.
pub fn read_declarations(text: Str) -> List<Item> {
  var at: Size = 0
  read_items(text, edit at, Context { depth: 0, has_declarations: true })
}

data Context { depth: Int, has_declarations: Bool }

// Reads to the end of the block, and past its brace.
fn read_items(text: Str, edit at: Size, context: Context) -> List<Item> {
  var items = List<Item>()
  loop {
    at = text.bytes.skip(at, spaces)
    start = at
    byte = text.bytes.get(at) else return items
    if starts_comment(text, at) {
      comment = token_at(text, at)
      at = comment.end
      if comment.is_spoiled {
        items.push(Item { start, kind: :unreadable(text[start..], :unclosed) })
      }
    } else if byte == '}' and context.depth > 0 {
      at += 1
      return items
    } else if ignored_size(text, at, context) is some(size) {
      at += size
    } else {
      items.push(Item { start, kind: read_item(text, edit at, context) })
    }
  }
}

// A sheet could once be hidden from old browsers in an HTML comment.
fn ignored_size(text: Str, at: Size, context: Context) -> Size? {
  match text[at] {
    ';' if context.has_declarations => 1
    '<' if context.depth == 0 and text[at..].starts_with("<!--") => 4
    '-' if context.depth == 0 and text[at..].starts_with("-->") => 3
    else => none
  }
}

fn read_item(text: Str, edit at: Size, context: Context) -> Kind {
  start = at
  is_at_rule = text[at] == '@'
  run = run_until(text, start, stops_for(text, start, context))
  head = text[start..run.end]
  at = run.end
  if text.bytes.get(at) != '{' {
    if text.bytes.get(at) == ';' { at += 1 }
    if run.is_spoiled { return :unreadable(head, :unclosed) }
    if is_at_rule and at_rule_of(head) is some(rule) { return :at_rule(rule) }
    if context.has_declarations and declaration_of(head) is some(found) { return found }
    return :unreadable(head, :malformed)
  }

  at += 1
  if context.depth == deepest_block {
    at = min(run_until(text, at, block_end).end + 1, text.size)
    return :unreadable(head, :too_deep)
  }

  rule = if is_at_rule { at_rule_of(head) } else { none }
  has_declarations =
    context.has_declarations or rule?.name is not some("media" | "supports" | "container" | "layer")
  items = read_items(text, edit at, Context { depth: context.depth + 1, has_declarations })
  if rule is some(found) { :at_rule(AtRule { ..found, items }) } else { :rule(head, items) }
}

// Only a custom property can have braces in its value. Among rules, a semicolon is just one more
// character of the next selector.
fn stops_for(text: Str, start: Size, context: Context) -> AsciiSet {
  if text[start] == '@' or context.has_declarations {
    if context.depth == 0 { return statement_ends }
    is_custom = text[start] == '-'
      and split_name(text[start..]) is some((name, rest))
      and name.starts_with("--")
      and rest.starts_with(":")
    if is_custom { value_ends } else { item_ends }
  } else if context.depth == 0 {
    block_start
  } else {
    braces
  }
}

// Returns the name that the text starts with, and what follows it and any gap.
pub fn split_name(text: Str) -> (Text, Str)? {
  if not starts_name(text) { return none }
  var input = scan.new(text)
  name = read_name(edit input, "a name") catch _ { return none }
  _ = skip_gap(edit input)
  (name, text[input.offset()..])
}

fn at_rule_of(head: Str) -> AtRule? {
  (name, prelude) = try split_name(head[1..])
  AtRule { name: name.lower_ascii(), prelude, items: none }
}

// It's unreadable if a browser drops it for a stray mark.
fn declaration_of(head: Str) -> Kind? {
  (name, rest) = try split_name(head)
  written = tidied(try rest.strip_prefix(":"))
  var marks = marks_in(written)
  is_important = marks.last() is some(at) and after_important(written[at..]) == ""
  flag = if is_important { marks.pop() } else { none }
  value = written[..flag else written.size].trim_end()
  is_custom = name.starts_with("--")
  if value.is_empty() and not is_custom { return none }

  property = if is_custom { name } else { name.lower_ascii() }
  declaration = Declaration { property, value, is_important }
  if marks.is_empty() { return :declaration(declaration) }

  flaw = likely_slip(value, marks)

  // The ! in the start of an HTML comment is no token of its own.
  has_bang =
    marks.any(at => value[at] == '!' and not value.bytes[max(at - 1, 0)..].starts_with("<!--"))
  if has_bang or not (is_custom or has_substitution(value)) {
    return :unreadable(declaration.text(), flaw)
  }

  :declaration(Declaration { ..declaration, flaw })
}

// The offset of each colon and ! that's outside all strings, brackets and escapes.
fn marks_in(value: Str) -> List<Size> {
  var marks = List<Size>(), at = 0
  while value.bytes[at..].find_in(value_marks) is not none {
    mark = run_until(value, at, value_marks).end
    if mark == value.size { break }
    marks.push(mark)
    at = mark + 1
  }

  marks
}

// Returns none unless the text starts with !important.
fn after_important(text: Str) -> Str? {
  (word, rest) = try split_name((try text.strip_prefix("!")).trim_start())
  if word.equals_no_case_ascii("important") { rest } else { none }
}

fn likely_slip(value: Str, marks: [Size]) -> Flaw {
  if marks.first_where(at => value[at] == '!') is some(at) {
    return if after_important(value[at..]) is none { :stray_bang } else { :early_important }
  }

  if marks[0] == 0 { :doubled_colon } else { :stray_colon }
}

// A browser can't check a value until var() and its like are replaced, so it keeps it until then.
fn has_substitution(value: Str) -> Bool {
  var at = 0
  while at < value.size {
    end = token_at(value, at).end
    if value.bytes.get(end) == '('
        and (at == 0 or value[at - 1] is not '#' | '@')
        and split_name(value[at..end]) is some((name, _)) {
      is_variable =
        name.equals_no_case_ascii("var") and value[end + 1..].trim_start().starts_with("--")
      is_own_function = name.starts_with("--") and name.size > 2
      if is_variable or is_own_function or name.lower_ascii() is "attr" | "env" | "if" {
        return true
      }
    }

    at = end
  }

  false
}
