// A selector, taken apart into the steps by which it's matched.
import ./position { Position }

// The steps are in the order that they're taken, which is from right to left. Only inside :has()
// do they run from left to right, since that starts from the element on its left.
pub data Selector { source: Text, steps: List<Step> }

// A step follows `link` from the element that the step before it accepted, and applies `test` to
// what it finds. `source` is the test as it was written, at the offset `start` in the whole text.
// `arguments` are the selectors in its brackets, as in `:not(a, b)`.
pub data Step {
  link: Link = :same,
  test: Test,
  arguments: List<Selector> = [],
  source: Text,
  start: Size,
}

pub fn Step.end(self) -> Int { @start + @source.size }

pub fn Step.is_pseudo_element(self) -> Bool {
  @source.starts_with("::") or @test is :undecided(Doubt { reason: :pseudo_element, .. })
}

pub fn Selector.styles_a_part(self) -> Bool { @steps.any(step => step.is_pseudo_element()) }

// A run of steps that all test the same element, by their indexes. `link` is what leads to it.
pub data Compound { link: Link, indexes: List<Size> }

pub fn Selector.compounds(self) -> List<Compound> {
  var compounds = List<Compound>()
  for index, step in @steps {
    if index == 0 or step.link != :same {
      compounds.push(Compound { link: step.link, indexes: [] })
    }

    compounds[compounds.size - 1].indexes.push(index)
  }

  compounds
}

pub table Link | symbol: Str {
  same         | ""
  parent       | ">"
  ancestor     | " "
  previous     | "+"
  earlier      | "~"
}

// `any_of` is :is(), and `weightless` is :where(). `position_among` is :nth-child(… of …).
pub type Test =
  | fact(Fact)
  | any_of
  | weightless
  | none_of
  | has
  | position_among(Position)
  | undecided(Doubt)

// A question about an element that the markup alone can answer, apart from whether a custom element
// is disabled or enabled.
pub type Fact =
  | anything
  | tag(Text)
  | id(Text)
  | class(Text)
  | attribute(Attribute)
  | position(Position)
  | only_child
  | only_of_type
  | root
  | empty
  | any_link
  | disabled
  | enabled

// A part that can't be decided from markup. It still adds to a column of the specificity.
// `is_valid` is true only if browsers are known to accept the part as it's written.
pub data Doubt { reason: Reason, name: Text = "", column: Column?, is_valid: Bool = false }

pub type Reason =
  | state
  | pseudo_element
  | after_pseudo_element
  | unsupported
  | unknown
  | namespace
  | nesting
  | exact_case
  | huge_number

// The three parts of a specificity, from the heaviest to the lightest.
pub type Column = ids | classes | types

// `ignores_case` is the flag `i`.
pub data Attribute {
  name: Text,
  operator: Operator = :present,
  value: Text = "",
  ignores_case: Bool = false,
}

pub table Operator | symbol: Str {
  present          | ""
  equals           | "="
  word             | "~="
  language         | "|="
  prefix           | "^="
  suffix           | "$="
  substring        | "*="
}
