// Judges what each at-rule does to the contests.
import ./components { split_at_commas, tidied }
import ./layers
import ./plain_text { words_of }
import ./syntax { AtRule, Item, split_name }

// The blocks of these describe something other than an element's style.
const descriptions = words_of("""
  color-profile counter-style font-face font-feature-values font-palette-values function page
  position-try property view-transition viewport -ms-viewport
  """)

// A layer's name is a list, since `a.b` is b inside a. What's `harmless` holds no style rule.
pub type Effect =
  | imports
  | lists_layers(List<List<Text>>)
  | opens_a_layer(List<Text>)
  | tests_the_medium
  | tests_support
  | tests_a_container
  | left_out(reason: Text)
  | harmless

pub fn effect_of(rule: AtRule) -> Effect {
  match (rule.name[..], rule.items is not none) {
    ("import", _) => :imports
    ("layer", _) => effect_of_layer(rule)
    ("media", true) => :tests_the_medium
    ("supports", true) => :tests_support
    ("container", true) => :tests_a_container
    (_, true) if may_style(rule) => :left_out("This page doesn’t read what’s inside it.")
    else => :harmless
  }
}

fn effect_of_layer(rule: AtRule) -> Effect {
  match (layers.read_names(rule.prelude), rule.items is not none) {
    (some(names), false) => :lists_layers(names)
    (some([name]), true) => :opens_a_layer(name)
    (_, true) if rule.prelude.is_empty() => :opens_a_layer([""])
    (_, true) if not may_style(rule) => :harmless
    else => :left_out("It doesn’t name its layer as a browser requires.")
  }
}

// How many items a block starts with that an @import is allowed to follow.
pub fn preamble_size(items: [Item]) -> Size {
  items.find_where(
    item => item.kind
      is not :at_rule(AtRule { name: "charset" | "import" | "layer", items: none, .. })
  ) else items.size
}

// A default namespace changes what every selector in its sheet matches.
pub fn default_namespaces(items: [Item]) -> List<Text> {
  items.filter_map(item => {
    :at_rule(rule) = item.kind else return none
    has_prefix = split_name(rule.prelude) is some((_, rest)) and not rest.starts_with("(")
    if rule.name == "namespace" and not has_prefix { rule.heading() } else { none }
  })
}

fn may_style(rule: AtRule) -> Bool {
  rule.items is some(items) and not items.is_empty() and not only_describes(rule, items)
}

// A brace that's missing can leave style rules inside @keyframes or @font-face, or make a selector
// part of an at-rule's heading.
fn only_describes(rule: AtRule, items: [Item]) -> Bool {
  if rule.name == "font-face" and not rule.prelude.is_empty() { return false }
  if descriptions.has(rule.name) { return not items.any(may_hold_a_rule) }
  rule.name.ends_with("keyframes") and items.all(item => match item.kind {
    :rule(selector, inner) => is_keyframe(selector) and not inner.any(may_hold_a_rule)
    else => false
  })
}

fn may_hold_a_rule(item: Item) -> Bool {
  match item.kind {
    :declaration(declaration) => declaration.may_hide_a_rule()
    :unreadable(_, :unclosed | :too_deep) | :rule(_, _) => true
    :unreadable(_, :malformed) => false
    :unreadable(text, _) => text.has('{')
    :at_rule(rule) =>
      rule.items is some(inner) and (not rule.prelude.is_empty() or inner.any(may_hold_a_rule))
  }
}

fn is_keyframe(selector: Str) -> Bool {
  split_at_commas(selector)
    .map(part => tidied(part).lower_ascii())
    .all(part => part is "from" | "to" or part.ends_with("%"))
}
