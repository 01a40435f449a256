// Gathers the rules of all the style sheets in order, and notes each thing that's left out.
import scan { LineIndex }
import ./components { open_braces, split_at_commas, tidied }
import ./layers
import ./nesting
import ./notices { Notice }
import ./place { Locator, Place, Source }
import ./refusal { may_be_dropped }
import ./remarks
import ./selector { Selector }
import ./sightings { Index }
import ./syntax { AtRule, Declaration, Item, split_name }
import ./plain_text { words_of }

// The blocks of these describe something other than an element's style.
const descriptions = words_of("""
  color-profile counter-style font-face font-feature-values font-palette-values function page
  position-try property view-transition viewport -ms-viewport
  """)

// One style sheet, of which nothing applies unless its `media` and its `conditions` hold.
pub data Input { source: Source, text: Text, media: Text? = none, conditions: List<Text> = [] }

// A declaration, with its offset in all the sheets together.
pub data Setting { declaration: Declaration, order: Int, place: Place }

// A block's own declarations, without those of the rules nested in it.
pub fn settings_in(items: [Item], locator: Locator) -> List<Setting> {
  items.filter_map(item => {
    :declaration(declaration) = item.kind else return none
    Setting { declaration, order: locator.start + item.start, place: locator.place(item.start) }
  })
}

// An at-rule inside a rule makes another Rule with the same `id`, which is the rule's offset.
// `written` has its selector as it's written, and then those of the rules around it. `layer` is the
// index of the naming whose block it's in.
pub data Rule {
  id: Int,
  written: List<Text>,
  selectors: List<Selector>,
  conditions: List<Text> = [],
  layer: Size? = none,
  settings: List<Setting> = [],
}

// A mention of a layer, which only counts if `conditions` hold. `outer` is the index of the naming
// whose block it's in.
pub data Naming { outer: Size?, names: List<Text>, conditions: List<Text> }

// A style rule as it's written, whether or not it takes part.
pub data Original {
  id: Int,
  place: Place,
  selector: Text,
  outline: Text,
  items: List<Item>,
  is_left_out: Bool,
}

// Selectors can only be the same if their outlines are, which is quick to find out.
pub fn outline_of(selector: Str) -> Text { tidied(selector).replace(" ", "") }

// One sheet as it's written, in which to look for a rule that wasn't read as one. `start` is its
// offset in all the sheets together.
pub data Manuscript { source: Source, start: Int, text: Text, items: List<Item>, index: Index }

pub fn Manuscript.place(self, at: Size) -> Place {
  Place { source: @source, line: LineIndex(@text).line_at(at) }
}

// A { that's still open where its sheet ends, with its offset in all the sheets together.
pub data OpenBrace { offset: Int, place: Place }

// `queries` has the media queries in each condition that has any. `size` is beyond every offset.
pub data Sheet {
  rules: List<Rule> = [],
  namings: List<Naming> = [],
  queries: Map<Text, Text> = Map(),
  originals: List<Original> = [],
  manuscripts: List<Manuscript> = [],
  open_braces: List<OpenBrace> = [],
  notices: List<Notice> = [],
  size: Int = 0,
}

// Finds the innermost brace that's never closed, around an offset in the sheet `source`.
pub fn Sheet.open_brace_around(self, offset: Int, source: Source) -> Place? {
  count = @open_braces.partition_point(brace => brace.offset < offset)
  place = (try @open_braces[..count].last()).place
  if place.source == source { place } else { none }
}

pub fn read(inputs: [Input]) -> Sheet {
  var sheet = Sheet {}
  for input in inputs {
    items = syntax.read_sheet(input.text)
    locator = Locator { source: input.source, lines: LineIndex(input.text), start: sheet.size }
    var outer = input.conditions
    if input.media is some(media) {
      condition = "<style media=\"{media}\">"
      sheet.queries[condition] = media
      outer.insert(0, condition)
    }

    scope = Scope { conditions: outer + default_namespaces(items), layer_conditions: outer }
    sheet.add_block(items, locator, scope)
    if items.last() is some(last) { sheet.note_open_braces(input.text, last.start, locator) }
    sheet.manuscripts.push(Manuscript {
      source: input.source,
      start: locator.start,
      text: input.text,
      items,
      index: Index(input.text),
    })

    sheet.size += input.text.size
  }

  sheet
}

// A default namespace changes what every selector in its sheet matches.
fn default_namespaces(items: [Item]) -> List<Text> {
  items.filter_map(item => {
    :at_rule(rule) = item.kind else return none
    has_prefix = split_name(rule.prelude) is some((_, rest)) and not rest.starts_with("(")
    if rule.name == "namespace" and not has_prefix { rule.heading() } else { none }
  })
}

// Only a sheet's last item can run to its end, and that's the one at `start`.
fn Sheet.note_open_braces(edit self, text: Str, start: Size, locator: Locator) {
  for at in open_braces(text, start) {
    place = locator.place(at)
    @open_braces.push(OpenBrace { offset: locator.start + at, place })
    @notices.push(notices.of_open_brace(place, text.bytes[..at]))
  }
}

// All that's around a block. `layer_conditions` are those on which a mention of a layer counts.
data Scope {
  rule: Rule? = none,
  conditions: List<Text> = [],
  layer: Size? = none,
  layer_conditions: List<Text> = [],
  is_left_out: Bool = false,
}

fn Scope.given(self, conditions: [Text]) -> Scope {
  Scope {
    ..self,
    conditions: @conditions + conditions,
    layer_conditions: @layer_conditions + conditions,
  }
}

fn Sheet.add_block(edit self, items: [Item], locator: Locator, scope: Scope) {
  var is_at_the_top = true
  for item in items {
    @note(scope, notices.of_flaw(item, locator))
    match item.kind {
      :declaration(declaration) if declaration.may_hide_a_rule() =>
        @note(scope, notices.of_hidden_rule(locator.place(item.start), declaration))
      :rule(selector, inner) => @add_rule(item.start, selector, inner, locator, scope)
      :at_rule(rule) if rule.name == "import" => {
        @note(
          scope,
          notices.left_out(locator.place(item.start), rule.heading(), "Nothing is loaded."),
        )
        @mention_imported_layer(rule, is_at_the_top, scope)
      }
      :at_rule(rule) => if @enter_at_rule(rule, locator.place(item.start), scope) is some(within) {
        @add_block(rule.items else [], locator, within)
      }
      else => {}
    }

    is_at_the_top = is_at_the_top
      and item.kind is :at_rule(AtRule { name: "charset" | "import" | "layer", items: none, .. })
  }

  if scope.rule is some(rule) and not scope.is_left_out {
    settings = settings_in(items, locator)
    if settings.is_empty() { return }
    @rules.push(Rule { ..rule, conditions: scope.conditions, layer: scope.layer, settings })
  }
}

// What's inside something that was left out needs no notice of its own.
fn Sheet.note(edit self, scope: Scope, take notice: Notice?) {
  if notice is some(found) and not scope.is_left_out { @notices.push(found) }
}

fn Sheet.add_rule(
  edit self,
  at: Size,
  selector: Str,
  items: [Item],
  locator: Locator,
  scope: Scope,
) {
  (id, place) = (locator.start + at, locator.place(at))
  within = @enter_rule(id, selector, place, scope)
  @originals.push(Original {
    id,
    place,
    selector,
    outline: outline_of(selector),
    items,
    is_left_out: within.is_left_out,
  })

  @add_block(items, locator, within)
}

fn Sheet.enter_rule(edit self, id: Int, text: Str, place: Place, scope: Scope) -> Scope {
  if scope.is_left_out { return scope }
  written = tidied(text)
  selectors = nesting.resolve(text, scope.rule?.selectors) catch error {
    @note(scope, notices.of_mistake(place, text, error.message))
    return Scope { ..scope.given([written]), is_left_out: true }
  }

  // If a browser drops a rule, all that's nested in it goes too.
  risks = if may_be_dropped(selectors) { remarks.risks(selectors) } else { [] }
  rule = Rule { id, written: [written] + (scope.rule?.written else []), selectors }
  Scope { ..scope.given(risks), rule }
}

// Returns none if it has no block that could hold a style rule.
fn Sheet.enter_at_rule(edit self, rule: AtRule, place: Place, scope: Scope) -> Scope? {
  heading = rule.heading()
  names = if rule.name == "layer" { layer_names(rule) } else { none }
  if rule.items is none {
    // Chromium ignores a list of layers inside a style rule, and the standard allows it.
    conditions = scope.layer_conditions + if scope.rule is none { [] } else { [heading] }
    for dotted in names else [] { _ = @mention(scope, dotted, conditions) }
    if rule.name == "layer" and names is none {
      @note(scope, notices.left_out(place, heading, bad_layer_words))
    }

    return none
  }

  items = try rule.items
  if names is some([dotted]) {
    return Scope { ..scope, layer: @mention(scope, dotted, scope.layer_conditions) }
  }

  if rule.name == "media" { @queries[heading] = rule.prelude }
  if rule.name is "media" | "supports" { return scope.given([heading]) }

  // A layer has the same place for every element, so a container's size doesn't change it.
  if rule.name == "container" {
    return Scope { ..scope, conditions: scope.conditions + [heading] }
  }

  if items.is_empty() or only_describes(rule, items) { return none }
  reason = if rule.name == "layer" {
    bad_layer_words
  } else {
    "This page doesn’t read what’s inside it."
  }

  @note(scope, notices.left_out(place, heading, reason))
  Scope { ..scope.given([heading]), is_left_out: true }
}

fn Sheet.mention(edit self, scope: Scope, names: [Text], conditions: [Text]) -> Size {
  @namings.push(Naming { outer: scope.layer, names, conditions })
  @namings.size - 1
}

const bad_layer_words = "It doesn’t name its layer as a browser requires."

fn layer_names(rule: AtRule) -> List<List<Text>>? {
  if rule.prelude.is_empty() and rule.items is not none { return [[""]] }
  layers.read_names(rule.prelude)
}

// An @import takes its layer's place in the order, loaded or not. But it may have conditions of its
// own, and a browser ignores one that comes late, unless it was pasted from the top of another
// file.
fn Sheet.mention_imported_layer(edit self, rule: AtRule, is_at_the_top: Bool, scope: Scope) {
  var at: Size = 0
  while at < rule.prelude.size {
    end = components.token_at(rule.prelude, at).end
    if rule.prelude[at..end].equals_no_case_ascii("layer")
        and rule.prelude[end..].strip_prefix("(") is some(inside)
        and inside.cut(')') is (name, some(rest))
        and layers.read_names(name) is some([dotted]) {
      is_sure = is_at_the_top and scope.rule is none and tidied(rest).is_empty()
      conditions = scope.layer_conditions + if is_sure { [] } else { [rule.heading()] }
      _ = @mention(scope, dotted, conditions)
      return
    }

    at = end
  }
}

// A brace that's missing can leave style rules inside @keyframes or @font-face, or make a selector
// part of an at-rule's heading.
fn only_describes(rule: AtRule, items: [Item]) -> Bool {
  if rule.name == "font-face" and not rule.prelude.is_empty() { return false }
  if descriptions.has(rule.name) { return not items.any(may_hold_a_rule) }
  rule.name.ends_with("keyframes") and items.all(item => match item.kind {
    :rule(selector, inner) => is_keyframe(selector) and not inner.any(may_hold_a_rule)
    else => false
  })
}

fn may_hold_a_rule(item: Item) -> Bool {
  match item.kind {
    :declaration(declaration) => declaration.may_hide_a_rule()
    :unreadable(_, :unclosed | :too_deep) | :rule(_, _) => true
    :unreadable(_, :malformed) => false
    :unreadable(text, _) => text.has('{')
    :at_rule(rule) =>
      rule.items is some(inner) and (not rule.prelude.is_empty() or inner.any(may_hold_a_rule))
  }
}

fn is_keyframe(selector: Str) -> Bool {
  split_at_commas(selector)
    .map(part => tidied(part).lower_ascii())
    .all(part => part is "from" | "to" or part.ends_with("%"))
}
