// What a reader should be told about a selector, beyond its reading and its score.
import ./refusal { may_be_dropped }
import ./selector { Column, Reason, Selector, Step }
import ./spans { Span }
import ./specificity { Specificity, compare, outweighs }

pub data Remark { source: Text, words: Text }

const refusal_warning =
  "A browser that refuses it drops the whole rule, or just that choice inside :is() or :where()."

// Names every undecided part, however deep in brackets it is.
pub fn doubts(selector: Selector) -> List<Remark> {
  remarks_on(selector, step => {
    :undecided(doubt) = step.test else return none
    words = why_undecided(doubt.reason)
    if doubt.is_valid { words } else { "{words} {refusal_warning}" }
  })
}

// The parts that a browser may refuse, each once.
pub fn risks(selectors: [Selector]) -> List<Text> {
  steps = selectors.flat_map(all_steps)
    .filter(step => step.test is :undecided(doubt) and not doubt.is_valid)
  Set.of(steps.map(step => step.source)).keys()
}

pub table why_undecided(reason: Reason) -> Text {
  :state                => "It depends on the state of the live page, which markup doesn’t record."
  :pseudo_element       => "It styles a part of the element, and markup can’t say whether that part is drawn."
  :after_pseudo_element => "It applies to the pseudo-element before it, which isn’t in the markup."
  :unsupported          => "It’s real CSS, but this page doesn’t test it."
  :unknown              => "This page doesn’t know it, so check the spelling."
  :namespace            => "This page doesn’t test namespaces."
  :exact_case           => "Some browsers, Chromium among them, don’t know the flag s."
  :huge_number          => "Browsers disagree about numbers this large, and Chromium matches nothing."
  :nesting              => "It stands for the enclosing rule’s selector, so write that in its place."
}

// Explains the parts whose score isn't simply one point.
pub fn on_score(selector: Selector) -> List<Remark> { remarks_on(selector, scoring_rule) }

fn scoring_rule(step: Step) -> Text? {
  match step.test {
    :fact(:anything) => "counts for nothing."
    :fact(:attribute(wanted)) if wanted.name == "id" =>
      "is an attribute test, so it isn’t worth an ID."
    :weightless => "counts for nothing, whatever is inside it."
    :any_of if may_be_dropped(step.arguments) =>
      "counts as the most specific selector inside it that the browser accepts."
    :any_of | :none_of | :has => "counts as the most specific selector inside it."
    :position_among(_) => "counts once, plus the most specific selector after “of”."
    :undecided(doubt) if doubt.reason == :nesting =>
      "adds the enclosing rule’s score, which isn’t counted here."
    :undecided(doubt) if doubt.reason == :unknown =>
      "is unknown to this page, so its point is a guess."
    else => none
  }
}

fn remarks_on(selector: Selector, words_for: fn(Step) -> Text?) -> List<Remark> {
  var remarks = List<Remark>()
  for step in all_steps(selector).sorted_by(step => step.start) {
    remark = Remark { source: step.source, words: words_for(step) else continue }
    if not remarks.has(remark) { remarks.push(remark) }
  }

  remarks
}

fn all_steps(selector: Selector) -> List<Step> {
  selector.steps + selector.steps.flat_map(step => step.arguments.flat_map(all_steps))
}

pub table column_name(column: Column) -> Str {
  :ids     => "IDs"
  :classes => "classes"
  :types   => "types"
}

// Says which of two rules prevails on an element that both match, and why.
pub fn on_rival(yours: Span, rival: Span) -> Text {
  // Whatever the two scores turn out to be, nobody is told the wrong outcome.
  claim every mine: Specificity {
    every theirs: Specificity {
      if yours.allows(mine) and rival.allows(theirs) {
        result.starts_with("The winner is undecided") or tells(result, mine, theirs)
      }
    }
  }

  claim result.starts_with("The winner is undecided")
    == not ((yours.is_exact() and rival.is_exact())
      or yours.always_beats(rival)
      or rival.always_beats(yours))

  if yours.is_exact() and rival.is_exact() { return on_exact_rival(yours.least, rival.least) }
  scores = "Yours scores {yours.label()}, and the rival {rival.label()}."
  if yours.always_beats(rival) { return "Yours wins in any case. {scores}" }
  if rival.always_beats(yours) { return "The rival wins in any case. {scores}" }
  "The winner is undecided. {scores}"
}

spec fn tells(words: Str, yours: Specificity, rival: Specificity) -> Bool {
  words.starts_with("Yours wins") == outweighs(yours, rival)
    and words.starts_with("The rival wins") == outweighs(rival, yours)
    and words.starts_with("It’s a tie") == (yours == rival)
}

fn on_exact_rival(yours: Specificity, rival: Specificity) -> Text {
  match compare(yours, rival) {
    :wins(column) => "Yours wins {margin(column, yours, rival)}"
    :loses(column) => "The rival wins {margin(column, rival, yours)}"
    :ties => "It’s a tie, so the rule that comes later in the style sheets wins."
  }
}

fn margin(column: Column, winner: Specificity, loser: Specificity) -> Text {
  reason = match column {
    :ids => "No number of classes outweighs an ID."
    :classes => "The IDs are level, and no number of types outweighs a class."
    :types => "The IDs and the classes are level."
  }

  "on {column_name(column)}, {winner.count(column)} to {loser.count(column)}. {reason}"
}
