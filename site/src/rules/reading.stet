// Reads a selector aloud in English.
import ./english { a_tag, listed, ordinal, quoted }
import ./position { Formula, Position, first }
import ./pseudo
import ./selector { Attribute, Compound, Doubt, Fact, Link, Selector, Step }

pub fn sentence(selector: Selector) -> Text { "Selects {describe(selector)}." }

pub table link_words(link: Link) -> Str {
  :same     => ""
  :parent   => "directly inside"
  :ancestor => "anywhere inside"
  :previous => "right after"
  :earlier  => "somewhere after"
}

pub table relative(link: Link) -> Str {
  :same     => "element"
  :parent   => "parent"
  :ancestor => "ancestor"
  :previous => "previous sibling"
  :earlier  => "earlier sibling"
}

// What the last of these steps looks for, in words that can follow "needs".
pub fn need(steps: [Step]) -> Text {
  step = steps[steps.size - 1]
  link = steps.last_where(taken => taken.link != :same)?.link else Link.same
  article = if link is :parent | :previous { "a" } else { "an" }
  is_further_test = step.link == :same and steps.size > 1
  words = if is_further_test { with_also(condition(step)) } else { condition(step) }
  "{article} {relative(link)} that {words}"
}

fn with_also(words: Str) -> Text {
  if words.strip_prefix("is ") is some(rest) { "is also {rest}" } else { "also {words}" }
}

// The same links seen from the other end, as :has() sees them.
table forward_words(link: Link) -> Str {
  :same     => "is"
  :parent   => "directly contains"
  :ancestor => "contains"
  :previous => "is right before"
  :earlier  => "is somewhere before"
}

fn describe(selector: Selector) -> Text {
  var text = ""
  for index, compound in selector.compounds() {
    if index == 1 { text.add(", {link_words(compound.link)} ") }
    if index > 1 { text.add(", which is {link_words(compound.link)} ") }
    text.add(noun(selector, compound))
  }

  text
}

fn describe_relative(selector: Selector) -> Text {
  compounds = selector.compounds()
  var phrase = noun(selector, compounds[0])
  for compound in compounds[1..] {
    phrase.add(", which {forward_words(compound.link)} {noun(selector, compound)}")
  }

  "{forward_words(compounds[0].link)} {enclosed(selector, phrase)}"
}

// Parentheses show where the phrase for a longer selector ends.
fn enclosed(selector: Selector, phrase: Str) -> Text {
  is_short = selector.steps is [only] and only.test is :fact(:tag(_) | :anything)
  if is_short { phrase } else { "({phrase})" }
}

fn noun(selector: Selector, compound: Compound) -> Text {
  var name = "an element", conditions = List<Text>()
  for step in compound.indexes.map(index => selector.steps[index]).sorted_by(step => step.start) {
    match step.test {
      :fact(:tag(tag)) => name = a_tag(tag)
      :fact(:anything) => {}
      else => conditions.push(condition(step))
    }
  }

  if conditions.is_empty() { name } else { "{name} that {listed(conditions)}" }
}

// What a step asks of an element, in words that can follow "it".
pub fn condition(step: Step) -> Text {
  match step.test {
    :fact(fact) => fact_words(fact)
    :any_of | :weightless => alternatives(step.arguments)
    :none_of => denial(step.arguments)
    :has => one_of(step.arguments.map(describe_relative))
    :position_among(wanted) =>
      "{position_words(wanted)}, counting only {choices(step.arguments, "or")}"
    :undecided(doubt) => doubt_words(doubt, step.source)
  }
}

fn choices(selectors: [Selector], last_word: Str) -> Text {
  if selectors.is_empty() { return "in an empty list" }
  listed(selectors.map(selector => enclosed(selector, describe(selector))), last_word)
}

fn alternatives(selectors: [Selector]) -> Text {
  are_conditions = selectors.all(
    selector => selector.steps is [only]
      and only.arguments.is_empty()
      and only.test is not :fact(:tag(_))
  )
  if selectors.is_empty() or not are_conditions { return "is {choices(selectors, "or")}" }
  one_of(selectors.map(selector => condition(selector.steps[0])))
}

fn one_of(conditions: [Text]) -> Text {
  words = listed(conditions, last_word: "or")
  if conditions.size == 1 { words } else { "either {words}" }
}

fn denial(selectors: [Selector]) -> Text {
  [selector] = selectors else return "is neither {choices(selectors, "nor")}"
  if selector.steps is [only] and only.arguments.is_empty() {
    words = condition(only)
    if words.strip_prefix("is ") is some(rest) { return "isn’t {rest}" }
    if words.strip_prefix("has ") is some(rest) { return "doesn’t have {rest}" }
  }

  "isn’t {choices(selectors, "or")}"
}

fn fact_words(fact: Fact) -> Text {
  match fact {
    :anything => "is any element"
    :tag(name) => "is {a_tag(name)}"
    :id(name) => "has the ID {quoted(name)}"
    :class(name) => "has the class {quoted(name)}"
    :attribute(wanted) => "has the attribute {wanted.name}{comparison_words(wanted)}"
    :position(wanted) => position_words(wanted)
    :only_child => "is an only child"
    :only_of_type => "is the only child of its type"
    :root => "is the root of the page"
    :empty => "is empty"
    :any_link => "is a link"
    :disabled => "is a disabled control"
    :enabled => "is an enabled control"
  }
}

fn comparison_words(wanted: Attribute) -> Text {
  value = quoted(wanted.value)
  words = match wanted.operator {
    :present => return ""
    :equals => " set to {value}"
    :word => " with the word {value} in it"
    :language => " set to {value} or starting with {quoted("{wanted.value}-")}"
    :prefix => " starting with {value}"
    :suffix => " ending with {value}"
    :substring => " containing {value}"
  }

  if wanted.ignores_case { "{words} (in any case)" } else { words }
}

fn position_words(wanted: Position) -> Text {
  child = if wanted.of_type { "child of its type" } else { "child" }
  if wanted.formula == first {
    return "is the {if wanted.from_end { "last" } else { "first" }} {child}"
  }

  places = first_places(wanted.formula, 4).map(ordinal)
  if places.is_empty() { return "is at a place that no child can have" }
  which = if places.size < 4 {
    listed(places, last_word: "or")
  } else if wanted.formula.stride > 0 {
    "{places[..3].join(", ")}…"
  } else {
    "{places[..2].join(", ")}… or {ordinal(wanted.formula.offset)}"
  }

  "is the {which} {child}{if wanted.from_end { " from the end" } else { "" }}"
}

// The lowest places that a formula picks, up to `count` of them.
fn first_places(formula: Formula, count: Size) -> List<Int> {
  (gap, offset) = (Int(formula.stride).abs(), Int(formula.offset))
  if gap == 0 { return [offset].filter(place => place > 0) }
  lowest = if formula.stride > 0 and offset > 0 { offset } else { (offset - 1).floor_mod(gap) + 1 }
  List.filled_by(count, n => lowest + n * gap).filter(place => formula.picks(place))
}

fn doubt_words(doubt: Doubt, source: Str) -> Text {
  match doubt.reason {
    :state =>
      pseudo.states.first_where(state => state.0 == doubt.name)?.1 else panic("a state is listed")
    :pseudo_element => "has a {source} part to style"
    :after_pseudo_element => "passes {source} on that part"
    :nesting => "matches the enclosing rule"
    :unsupported | :unknown | :namespace | :exact_case | :huge_number => "passes {source}"
  }
}
