// Guesses where a slip ends. The letters of `.col { … }` are a rule of their own after `// note`,
// but after `.nav` they're only the end of another. leads.tests has examples of each case.
import ./components { last_piece }
import ./nesting
import ./parser { parse }
import ./plain_text { byte_order_mark }
import ./refusal { may_be_dropped }
import ./tokens { continues_name }

const selector_marks = ascii_set(".#[:,>+~&")

// What leads up to a rule's letters, on their own line or else on the last one that isn't blank.
pub table Lead        | ends_before_the_rule: Bool {
  nothing             | true   // the start, a brace, a semicolon or a byte order mark
  comment_above       | true   // `// see .nav`
  slip_above          | true   // `@import "a.css"`
  selector_above      | false  // `.nav` or `h1,`
  words_above         | true   // `other things`, from the middle of a comment
  selector_beside     | false  // `nav `, where even a plain word is taken for a tag
  slip_beside         | true   // `// note `
  joined_to_a_slip    | false  // `// nav`, with no gap, which makes `nav.col`
  selector_after_slip | false  // `// .nav `
}

// `before` is all of the sheet up to the rule, with spaces over its closed comments.
pub fn lead_in(before: [u8]) -> Lead {
  written = before.trim_end()
  gap = before[written.size..]
  last = last_piece(written)
  piece = (last.cut_last_text(byte_order_mark).1 else last).trim()
  if piece.is_empty() { return :nothing }
  if gap.has('\n') { lead_above(written, piece) } else { lead_beside(piece, gap.is_empty()) }
}

fn lead_above(written: [u8], piece: Str) -> Lead {
  line = written.cut_last('\n').1 else written
  if line.contains("//") or line.contains("/*") { return :comment_above }
  if starts_as_a_slip(piece) { return :slip_above }
  if is_plainly_a_selector(piece) { :selector_above } else { :words_above }
}

fn lead_beside(piece: Str, is_touching: Bool) -> Lead {
  if not starts_as_a_slip(piece) { return :selector_beside }
  if is_touching and ends_in_a_name_or_string(piece) { return :joined_to_a_slip }
  last_word = piece.cut_last(' ').1 else piece
  if is_plainly_a_selector(last_word) { :selector_after_slip } else { :slip_beside }
}

// No selector starts in any of these ways.
pub fn starts_as_a_slip(text: Str) -> Bool {
  word = text.cut(' ').0
  match word.bytes.first() {
    some(';' | '}' | ')' | ']' | ',') => true  // stray punctuation
    some('/' | '<' | '@') => true              // a comment, a tag of HTML or an at-rule
    _ if word.starts_with("*/") => true        // the end of a comment that never began
    _ if word.ends_with(":") => true           // a declaration that lacks its semicolon
    else => word.starts_with(byte_order_mark)  // the start of a file that was joined on
  }
}

fn ends_in_a_name_or_string(piece: Str) -> Bool {
  match piece[piece.size - 1] {
    // A quote is taken to open a string, unless it's the end of `@import "a.css"`.
    '"' | '\'' => not piece.starts_with("@")
    '.' | '#' | ':' => true
    end => continues_name(Char(end))
  }
}

// Plain words would make a selector too, but beside a slip they're likelier to be part of that.
fn is_plainly_a_selector(piece: Str) -> Bool {
  is_unfinished_list = piece.size > 1 and piece.ends_with(",")
  has_a_mark = piece.bytes.find_in(selector_marks) is not none
  is_unfinished_list or (has_a_mark and could_start_a_selector(piece))
}

// A browser takes a byte order mark as part of a name, which no element has.
pub fn could_start_a_selector(text: Str) -> Bool {
  selectors = parse(nesting.spelled_out("{text} a")) catch _ { return false }
  not may_be_dropped(selectors) and not text.contains(byte_order_mark)
}
