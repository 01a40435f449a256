// A selector, taken apart into the steps by which it's matched.

// The steps are in the order that they're taken, which is from right to left.
pub data Selector { source: Text, steps: List<Step> }

// A step follows `link` from the element that the step before it accepted, and applies `test` to
// what it finds. `source` is the test as it was written, at the offset `start` in the whole text.
pub data Step { link: Link = :same, test: Test, source: Text, start: Size }

pub fn Step.end(self) -> Int { @start + @source.size }

pub table Link | symbol: Str {
  same         | ""
  parent       | ">"
  ancestor     | " "
  previous     | "+"
  earlier      | "~"
}

pub type Test = fact(Fact)

// A question about an element that the markup alone can answer.
pub type Fact = anything | tag(Text) | id(Text) | class(Text) | attribute(Attribute)

// `ignores_case` is none if the selector has no `i` or `s` flag, and HTML's own rule then applies.
pub data Attribute {
  name: Text,
  operator: Operator = :present,
  value: Text = "",
  ignores_case: Bool? = none,
}

pub table Operator | symbol: Str {
  present          | ""
  equals           | "="
  word             | "~="
  language         | "|="
  prefix           | "^="
  suffix           | "$="
  substring        | "*="
}
