// Says what a test found in an element, in words that can follow the element's name.
import ./document { Document, Element }
import ./english { a_tag, listed, ordinal, quoted }
import ./facts
import ./matching { match_any }
import ./position { Position }
import ./selector { Fact, Selector, Step }
import ./verdict { Verdict }
import ./walk { Walk }
import ./white_space { marked_selector, missing_mark }
import ./plain_text { shortened }

// `verdict` is the element's answer to the step's test.
pub fn finding(document: Document, step: Step, at: Size, verdict: Verdict) -> Text {
  if verdict == :undecided { return "may or may not pass" }
  has_passed = verdict == :yes
  match step.test {
    :fact(fact) => about_fact(document, fact, at, has_passed)
    :any_of | :weightless if has_passed => "matches {matched_choices(document, step, at)}"
    :none_of if not has_passed =>
      "matches {matched_choices(document, step, at)}, which is ruled out"
    :any_of | :weightless | :none_of => about_failed_choices(document, step, at)
    :has if has_passed => "has a match for {matched_choices(document, step, at)}"
    :has => "has no match for {listed(step.arguments.map(choice => quoted_selector(choice.source)), last_word: "or")}"
    :position_among(position) => about_place_among(document, step, position, at)
    :undecided(_) => panic("an undecided part has no other verdict")
  }
}

fn quoted_selector(source: Str) -> Text { quoted(marked_selector(source)) }

fn matched_choices(document: Document, step: Step, at: Size) -> Text {
  matched = step.arguments.filter(
    choice => match_any(document, [choice], is_relative: step.test == :has)[at] == :yes
  )
  listed(matched.map(choice => quoted_selector(choice.source)))
}

fn about_failed_choices(document: Document, step: Step, at: Size) -> Text {
  var reasons = List<Text>()
  for choice in step.arguments {
    reason = about_failed_choice(document, choice, at)
    if not reasons.has(reason) { reasons.push(reason) }
  }

  if reasons.is_empty() { "can’t match an empty list" } else { listed(reasons) }
}

fn about_failed_choice(document: Document, choice: Selector, at: Size) -> Text {
  index = Walk(document, [choice]).rejection(at, choice.steps.size)
    else panic("the choice failed at some step")
  step = choice.steps[index]
  is_about_itself = choice.steps[..index + 1].all(taken => taken.link == :same)
  if is_about_itself { return finding(document, step, at, :no) }
  "fails {quoted_selector(choice.source)} at {quoted_selector(step.source)}"
}

fn about_place_among(document: Document, step: Step, position: Position, at: Size) -> Text {
  counts = match_any(document, step.arguments)
  if counts[at] == :no { return about_failed_choices(document, step, at) }
  place = 1 + facts.passed_over(document, at, position).count(other => counts[other] == :yes)
  "comes {ordinal(place)}{direction(position)} among the siblings that count"
}

fn direction(position: Position) -> Str {
  if position.from_end { " from the end" } else { "" }
}

fn about_fact(document: Document, fact: Fact, at: Size, has_passed: Bool) -> Text {
  element = document.element(at)
  match fact {
    :anything | :tag(_) => "is {a_tag(element.tag)}"
    :id(_) => if element.attribute("id") is some(id) {
      "has the ID {quoted(id)}"
    } else {
      "has no ID"
    }
    :class(name) if has_passed => "has the class {quoted(name)}"
    :class(_) => about_classes(element)
    :attribute(wanted) => about_attribute(element, wanted.name)
    :position(wanted) => {
      place = 1 + facts.passed_over(document, at, wanted).size
      "comes {ordinal(place)}{direction(wanted)} of {siblings(document, at, wanted.of_type)}"
    }
    :only_child | :only_of_type if has_passed => "is the only one"
    :only_child | :only_of_type =>
      "is one of {siblings(document, at, of_type: fact == :only_of_type)}"
    :root => if has_passed { "is the root" } else { "isn’t the root, which is <html>" }
    :empty => about_contents(document, at)
    :any_link if element.namespace == :math => "is MathML, and so isn’t a link"
    :any_link => if has_passed { "is a link" } else { "isn’t an <a> or an <area> with an href" }
    :disabled | :enabled if not facts.is_control(element) => "isn’t a form control"
    :disabled | :enabled => if has_passed == (fact == :disabled) {
      "is disabled"
    } else {
      "is enabled"
    }
  }
}

fn about_classes(element: Element) -> Text {
  names = element.classes().map(name => quoted(name))
  match names.size {
    0 => "has no classes"
    1 => "has only the class {names[0]}"
    else => "has only the classes {listed(names)}"
  }
}

fn about_attribute(element: Element, name: Str) -> Text {
  if element.has_in_namespace(name) {
    return "has {name} in a namespace, where a plain name doesn’t find it"
  }

  value = element.attribute(name) else return "has no {name} attribute"
  shown = quoted(shortened(value))
  hidden = missing_mark(value, shown) else return "has {name} set to {shown}"
  "has {name} set to {shown}, with {hidden} in the part that’s cut out"
}

fn siblings(document: Document, at: Size, of_type: Bool) -> Text {
  kind = if of_type { "<{document.element(at).tag}> " } else { "" }
  facts.peers(document, at, of_type).size.with_noun("{kind}child", "{kind}children")
}

fn about_contents(document: Document, at: Size) -> Text {
  node = document.nodes[at]
  if not node.children.is_empty() {
    return "has {node.children.size.with_noun("child", "children")}"
  }

  if node.element.text.is_empty() { return "is empty" }
  if node.element.text.is_blank() { "contains white space, which counts" } else { "contains text" }
}
