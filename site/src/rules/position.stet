// The `An+B` formulas of :nth-child() and its family.
import scan { Scanner }
import ./tokens { skip_gap }

// Picks the places `stride * n + offset`, for n = 0, 1, 2 and so on. Places count from 1.
pub data Formula { stride: i32, offset: i32 }

pub data Position { formula: Formula, from_end: Bool = false, of_type: Bool = false }

pub const first = Formula { stride: 0, offset: 1 }

pub fn Formula.picks(self, place: Size) -> Bool {
  claim result == any n: Int { n >= 0 and @stride * n + @offset == place }

  distance = place - Int(@offset)
  if @stride == 0 { return distance == 0 }
  distance % @stride == 0 and distance / @stride >= 0
}

// Chromium picks no place at all for a formula with a number outside this range.
pub fn Formula.is_huge(self) -> Bool {
  [@stride, @offset].any(number => number is not -1_073_741_824..=1_073_741_823)
}

pub fn read_formula(edit input: Scanner) -> Formula {
  _ = skip_gap(edit input)
  if eat_any_case(edit input, "odd") { return Formula { stride: 2, offset: 1 } }
  if eat_any_case(edit input, "even") { return Formula { stride: 2, offset: 0 } }

  sign = read_sign(edit input) else 1
  number = read_number(edit input)
  if not eat_any_case(edit input, "n") {
    offset = number else fail input.error("Expected a place here, such as 3, odd or 2n+1.")
    return Formula { stride: 0, offset: sign * offset }
  }

  stride = sign * (number else 1)
  _ = skip_gap(edit input)
  offset_sign = read_sign(edit input) else return Formula { stride, offset: 0 }
  _ = skip_gap(edit input)
  start = input.offset()
  offset = read_number(edit input) else fail input.error("Expected a number here.")
  if offset_sign < 0 and offset == i32.max_value() {
    fail input.error_at(start, "A browser may drop a rule that subtracts this much.")
  }

  Formula { stride, offset: offset_sign * offset }
}

fn eat_any_case(edit input: Scanner, word: Str) -> Bool {
  found = copy input.rest.first_bytes(word.size)
  found.equals_no_case_ascii(word) and input.eat(found)
}

fn read_sign(edit input: Scanner) -> i32? {
  if input.eat("+") { 1 } else if input.eat("-") { -1 } else { none }
}

// CSS has a number that's too large stand for the largest one that fits.
fn read_number(edit input: Scanner) -> i32? {
  digits = input.eat_chars_while(char => char.is_digit())
  if digits.is_empty() { return none }
  i32.of(digits.to_int() else Int.max_value()) else i32.max_value()
}
