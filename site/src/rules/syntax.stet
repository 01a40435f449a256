// Splits a style sheet into its rules and declarations, without asking what any of them means.
import scan
import ./components { run_until, starts_comment, tidied, token_at }
import ./tokens { read_name, skip_gap, spaces, starts_name }

// This keeps a hostile sheet from overflowing the stack.
const deepest_block = 64

const block_start = ascii_set("\{")
const block_end = ascii_set("}")
const braces = ascii_set("\{}")
const statement_ends = ascii_set("\{;")
const value_ends = ascii_set(";}")
const item_ends = ascii_set("\{;}")

// `start` is an offset in the sheet.
pub data Item { start: Size, kind: Kind }

// What's `unreadable` is thrown away by a browser too, unless it's too deep or at the very end.
pub type Kind =
  | declaration(Declaration)
  | rule(selector: Text, items: List<Item>)
  | at_rule(AtRule)
  | unreadable(text: Text, flaw: Flaw)

pub type Flaw = unclosed | malformed | too_deep

// A property's name is in lower case, unless it's a custom one.
pub data Declaration { property: Text, value: Text, is_important: Bool }

// `items` is none if it ends with a semicolon.
pub data AtRule { name: Text, prelude: Text, items: List<Item>? }

pub fn AtRule.heading(self) -> Text { tidied("@{@name} {@prelude}") }

pub fn Declaration.text(self) -> Text {
  "{@property}: {@value}{if @is_important { " !important" } else { "" }}"
}

// With no semicolon after it, a custom property takes the next rules into its value. A value that's
// just one block is meant to be one.
pub fn Declaration.may_hide_a_rule(self) -> Bool {
  brace = run_until(@value, 0, block_start).end
  brace < @value.size and (brace > 0 or run_until(@value, 1, block_end).end + 1 < @value.size)
}

pub fn read_sheet(text: Str) -> List<Item> {
  var at: Size = text.size - (text.strip_prefix("\u{feff}") else text).size
  read_items(text, edit at, Context { depth: 0, has_declarations: false })
}

// Reads a `style` attribute, where a stray } doesn't end anything.
pub fn read_declarations(text: Str) -> List<Item> {
  var at: Size = 0
  read_items(text, edit at, Context { depth: 0, has_declarations: true })
}

data Context { depth: Int, has_declarations: Bool }

// Reads to the end of the block, and past its brace.
fn read_items(text: Str, edit at: Size, context: Context) -> List<Item> {
  var items = List<Item>()
  loop {
    at = text.bytes.skip(at, spaces)
    start = at
    byte = text.bytes.get(at) else return items
    if starts_comment(text, at) {
      comment = token_at(text, at)
      at = comment.end
      if comment.is_spoiled {
        items.push(Item { start, kind: :unreadable(text[start..], :unclosed) })
      }
    } else if byte == '}' and context.depth > 0 {
      at += 1
      return items
    } else if ignored_size(text, at, context) is some(size) {
      at += size
    } else {
      items.push(Item { start, kind: read_item(text, edit at, context) })
    }
  }
}

// A sheet could once be hidden from old browsers in an HTML comment.
fn ignored_size(text: Str, at: Size, context: Context) -> Size? {
  match text[at] {
    ';' if context.has_declarations => 1
    '<' if context.depth == 0 and text[at..].starts_with("<!--") => 4
    '-' if context.depth == 0 and text[at..].starts_with("-->") => 3
    else => none
  }
}

fn read_item(text: Str, edit at: Size, context: Context) -> Kind {
  start = at
  is_at_rule = text[at] == '@'
  run = run_until(text, start, stops_for(text, start, context))
  head = text[start..run.end]
  at = run.end
  if text.bytes.get(at) != '{' {
    if text.bytes.get(at) == ';' { at += 1 }
    if run.is_spoiled { return :unreadable(head, :unclosed) }
    if is_at_rule and at_rule_of(head) is some(rule) { return :at_rule(rule) }
    if context.has_declarations and declaration_of(head) is some(found) {
      return :declaration(found)
    }

    return :unreadable(head, :malformed)
  }

  at += 1
  if context.depth == deepest_block {
    at = min(run_until(text, at, block_end).end + 1, text.size)
    return :unreadable(head, :too_deep)
  }

  rule = if is_at_rule { at_rule_of(head) } else { none }
  has_declarations =
    context.has_declarations or rule?.name is not some("media" | "supports" | "container" | "layer")
  items = read_items(text, edit at, Context { depth: context.depth + 1, has_declarations })
  if rule is some(found) { :at_rule(AtRule { ..found, items }) } else { :rule(head, items) }
}

// Only a custom property can have braces in its value. Among rules, a semicolon is just one more
// character of the next selector.
fn stops_for(text: Str, start: Size, context: Context) -> AsciiSet {
  if text[start] == '@' or context.has_declarations {
    if context.depth == 0 { return statement_ends }
    is_custom = text[start] == '-'
      and split_name(text[start..]) is some((name, rest))
      and name.starts_with("--")
      and rest.starts_with(":")
    if is_custom { value_ends } else { item_ends }
  } else if context.depth == 0 {
    block_start
  } else {
    braces
  }
}

// Returns the name that the text starts with, and what follows it and any gap.
pub fn split_name(text: Str) -> (Text, Str)? {
  if not starts_name(text) { return none }
  var input = scan.new(text)
  name = read_name(edit input, "a name") catch _ { return none }
  _ = skip_gap(edit input)
  (name, text[input.offset()..])
}

fn at_rule_of(head: Str) -> AtRule? {
  (name, prelude) = try split_name(head[1..])
  AtRule { name: name.lower_ascii(), prelude, items: none }
}

fn declaration_of(head: Str) -> Declaration? {
  (name, rest) = try split_name(head)
  written = tidied(try rest.strip_prefix(":"))
  (before, flag) = written.cut_last('!')
  is_important = flag is some(word)
    and not before.ends_with("\\")
    and split_name(word.trim()) is some((spelled, ""))
    and spelled.equals_no_case_ascii("important")
  value = if is_important { before.trim() } else { written }
  if name.starts_with("--") { return Declaration { property: name, value, is_important } }
  if value.is_empty() { return none }
  Declaration { property: name.lower_ascii(), value, is_important }
}
