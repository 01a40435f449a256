// Reads a list of media queries, such as `print, screen and (400px <= width < 50em)`.
import scan { Scanner }
import ./components { is_unmatched, parenthesis_end, run_until, split_at_commas, tidied }
import ./media { Query, Relation }
import ./tokens { eat_bytes, read_name, skip_comments, skip_gap, starts_name }

// This keeps a hostile query from overflowing the stack, or slowing the page.
const deepest_bracket = 16
const pixels_in_an_em = 16.0

const digits = ascii_set("0123456789")

// A `group` has what's between a pair of brackets, and a `call` is a name with brackets. A `number`
// has no unit, and isn't 0.
type Token =
  | word(Text)
  | length(pixels: F64)
  | number
  | colon
  | sign(Relation)
  | group(Text)
  | call
  | other

pub fn read(text: Str) -> Query {
  if tidied(text).is_empty() { return :always(true) }
  :any_of(split_at_commas(text).map(query => read_query(query)))
}

fn read_query(text: Str) -> Query {
  if is_unmatched(text) { return :undecided(text) }
  parts = tokens_of(text)
  found = match parts {
    [:word("not"), :word(_), ..] => read_medium(parts[1..]).map(query => Query.opposite(query))
    [:word("only"), ..] => read_medium(parts[1..])
    else => read_condition(parts, 0) else read_medium(parts)
  }

  found else :malformed
}

// Reads a medium, and any condition that's joined to it.
fn read_medium(parts: [Token]) -> Query? {
  [:word(name), ..] = parts else return none
  if name is "and" | "or" | "not" | "only" | "layer" { return none }
  medium = Query.always(name is "screen" | "all")
  if parts.size == 1 { return medium }
  if parts[1] is not :word("and") or parts.any(part => part is :word("or")) { return none }
  :all_of([medium, try read_condition(parts[2..], 0)])
}

// It takes brackets to mix `not`, `and` and `or`.
fn read_condition(parts: [Token], depth: Int) -> Query? {
  if parts is [:word("not"), term] { return :opposite(try read_term(term, depth)) }
  if parts.size % 2 == 0 { return none }

  var terms = List<Query>()
  for index, part in parts {
    if index % 2 == 0 {
      terms.push(try read_term(part, depth))
    } else if part is not :word("and" | "or") or part != parts[1] {
      return none
    }
  }

  if parts is [_, :word("or"), ..] { :any_of(terms) } else { :all_of(terms) }
}

fn read_term(term: Token, depth: Int) -> Query? {
  if term is :call { return :malformed }
  :group(text) = term else return none
  if depth == deepest_bracket { return :undecided(text) }
  parts = tokens_of(text)
  if (read_condition(parts, depth + 1) else read_test(parts)) is some(query) { return query }
  if parts.all(is_understood) { :malformed } else { :undecided(text) }
}

fn is_understood(token: Token) -> Bool {
  match token {
    :word(name) => name is "width" | "min-width" | "max-width" | "and" | "or" | "not"
    :call | :other => false
    else => true
  }
}

fn read_test(parts: [Token]) -> Query? {
  match parts {
    [:word("width")] => :width(:more, 0.0)
    [:word("width"), :colon, :length(pixels)] => :width(:equal, pixels)
    [:word("min-width"), :colon, :length(pixels)] => :width(:at_least, pixels)
    [:word("max-width"), :colon, :length(pixels)] => :width(:at_most, pixels)
    [:word("width"), :sign(relation), :length(pixels)] => :width(relation, pixels)
    [:length(pixels), :sign(relation), :word("width")] => :width(mirrored(relation), pixels)
    [:length(left), :sign(first), :word("width"), :sign(second), :length(right)]
      if point_the_same_way(first, second) =>
        :all_of([:width(mirrored(first), left), :width(second, right)])
    else => none
  }
}

table mirrored(relation: Relation) -> Relation {
  :less     => :more
  :at_most  => :at_least
  :equal    => :equal
  :at_least => :at_most
  :more     => :less
}

table point_the_same_way(first: Relation, second: Relation) -> Bool {
  :less or :at_most  | :less or :at_most  => true
  :more or :at_least | :more or :at_least => true
  _                  | _                  => false
}

fn tokens_of(text: Str) -> List<Token> {
  var input = scan.new(text), found = List<Token>()
  loop {
    _ = skip_gap(edit input)
    if input.is_at_end() { return found }
    found.push(read_token(edit input) catch _ { :other })
  }
}

fn read_token(edit input: Scanner) -> Token {
  if input.eat(":") { return :colon }
  if input.eat("=") { return :sign(:equal) }
  if input.eat("<") {
    return :sign(if eat_equals(edit input) { :at_most } else { :less })
  }

  if input.eat(">") {
    return :sign(if eat_equals(edit input) { :at_least } else { :more })
  }

  if input.eat("(") { return :group(read_to_closer(edit input)) }
  if read_word(edit input) is some(word) {
    if not input.eat("(") { return :word(word) }
    _ = read_to_closer(edit input)
    return :call
  }

  size = number_size(input.rest)
  if size == 0 {
    _ = input.next()
    return :other
  }

  number = eat_bytes(edit input, size).to_float() else return :other
  match read_word(edit input) {
    some("px") => :length(number)
    some("em" | "rem") => :length(number * pixels_in_an_em)
    some(_) => :other
    none => if number == 0.0 { :length(0.0) } else { :number }
  }
}

fn eat_equals(edit input: Scanner) -> Bool {
  skip_comments(edit input)
  input.eat("=")
}

fn read_word(edit input: Scanner) -> Text? {
  if not starts_name(input.rest) { return none }
  read_name(edit input, "a name").lower_ascii()
}

fn read_to_closer(edit input: Scanner) -> Text {
  size = run_until(input.rest, 0, parenthesis_end).end
  inside = eat_bytes(edit input, size)
  _ = input.eat(")")
  inside
}

// The size of the number that the text starts with, as in `-1.5e3`, or else 0.
fn number_size(text: Str) -> Size {
  whole = digits_end(text, 0, is_signed: true)
  point = whole else if text.bytes.first() is some('+' | '-') { 1 } else { 0 }
  fraction = if text.bytes.get(point) == '.' { digits_end(text, point + 1) } else { none }
  end = fraction else whole else return 0
  if text.bytes.get(end) is not some('e' | 'E') { return end }
  digits_end(text, end + 1, is_signed: true) else end
}

// Returns none if there are no digits at `at`.
fn digits_end(text: Str, at: Size, is_signed: Bool = false) -> Size? {
  start = if is_signed and text.bytes.get(at) is some('+' | '-') { at + 1 } else { at }
  end = text.bytes.skip(start, digits)
  if end > start { end } else { none }
}
