// Gathers the rules of all the style sheets in order, and notes each thing that's left out.
import ./at_rules
import ./components { tidied }
import ./namings { Naming, Site }
import ./nesting
import ./notices { Notice }
import ./place { Locator, Place, Source }
import ./refusal { may_be_dropped }
import ./remarks
import ./sameness { outline_of }
import ./selector { Selector }
import ./syntax { AtRule, Declaration, Item }
import ./written { WrittenRule, WrittenSheet }

// One style sheet, of which nothing applies unless its `media` and its `conditions` hold.
pub data Input { source: Source, text: Text, media: Text? = none, conditions: List<Text> = [] }

// A declaration, with its offset in all the sheets together.
pub data Setting { declaration: Declaration, order: Int, place: Place }

// A block's own declarations, without those of the rules nested in it.
pub fn settings_in(items: [Item], locator: Locator) -> List<Setting> {
  items.filter_map(item => {
    :declaration(declaration) = item.kind else return none
    Setting { declaration, order: locator.start + item.start, place: locator.place(item.start) }
  })
}

// An at-rule inside a rule makes another Rule with the same `id`, which is the rule's offset.
// `written` has its selector as it's written, and then those of the rules around it. `layer` is the
// index of the naming whose block it's in.
pub data Rule {
  id: Int,
  written: List<Text>,
  selectors: List<Selector>,
  conditions: List<Text> = [],
  layer: Size? = none,
  settings: List<Setting> = [],
}

// `queries` has the media queries in each condition that has any. `size` is beyond every offset.
pub data Sheet {
  rules: List<Rule> = [],
  namings: List<Naming> = [],
  queries: Map<Text, Text> = Map(),
  notices: List<Notice> = [],
  written_rules: List<WrittenRule> = [],
  written_sheets: List<WrittenSheet> = [],
  size: Int = 0,
}

pub fn read(inputs: [Input]) -> Sheet {
  var sheet = Sheet {}
  for input in inputs { sheet.add_input(input) }
  sheet
}

fn Sheet.add_input(edit self, input: Input) {
  var outer = input.conditions
  if input.media is some(media) {
    condition = "<style media=\"{media}\">"
    @queries[condition] = media
    outer.insert(0, condition)
  }

  written = WrittenSheet(input.source, input.text, @size)
  conditions = outer + at_rules.default_namespaces(written.items)
  @add_block(written.items, written.locator, Scope { conditions, layer_conditions: outer })
  for at in written.open_braces {
    @notices.push(notices.of_open_brace(written.locator.place(at), input.text.bytes[..at]))
  }

  @written_sheets.push(written)
  @size += input.text.size
}

// All that's around a block. `layer_conditions` are those on which a mention of a layer counts.
data Scope {
  rule: Rule? = none,
  conditions: List<Text> = [],
  layer: Size? = none,
  layer_conditions: List<Text> = [],
  is_left_out: Bool = false,
}

fn Scope.site(self, follows_only_a_preamble: Bool) -> Site {
  if @rule is not none { return :in_a_style_rule }
  if follows_only_a_preamble { :at_the_top } else { :further_down }
}

fn Scope.given(self, conditions: [Text]) -> Scope {
  Scope {
    ..self,
    conditions: @conditions + conditions,
    layer_conditions: @layer_conditions + conditions,
  }
}

fn Sheet.add_block(edit self, items: [Item], locator: Locator, scope: Scope) {
  preamble = at_rules.preamble_size(items)
  for number, item in items {
    @note(scope, notices.of_flaw(item, locator))
    match item.kind {
      :rule(selector, inner) => @add_rule(item.start, selector, inner, locator, scope)
      :at_rule(rule) =>
        @add_at_rule(item.start, rule, scope.site(number <= preamble), locator, scope)
      :declaration(declaration) if declaration.may_hide_a_rule() =>
        @note(scope, notices.of_hidden_rule(locator.place(item.start), declaration))
      else => {}
    }
  }

  if scope.rule is some(rule) and not scope.is_left_out {
    settings = settings_in(items, locator)
    if settings.is_empty() { return }
    @rules.push(Rule { ..rule, conditions: scope.conditions, layer: scope.layer, settings })
  }
}

fn Sheet.add_rule(
  edit self,
  at: Size,
  selector: Str,
  items: [Item],
  locator: Locator,
  scope: Scope,
) {
  within = @enter_rule(locator.start + at, selector, locator.place(at), scope)
  @written_rules.push(WrittenRule {
    sheet_index: @written_sheets.size,
    start: at,
    selector,
    outline: outline_of(selector),
    items,
    is_left_out: within.is_left_out,
  })

  @add_block(items, locator, within)
}

fn Sheet.enter_rule(edit self, id: Int, text: Str, place: Place, scope: Scope) -> Scope {
  if scope.is_left_out { return scope }
  written = tidied(text)
  selectors = nesting.resolve(text, scope.rule?.selectors) catch error {
    @note(scope, notices.of_mistake(place, text, error.message))
    return Scope { ..scope.given([written]), is_left_out: true }
  }

  // If a browser drops a rule, all that's nested in it goes too.
  risks = if may_be_dropped(selectors) { remarks.risks(selectors) } else { [] }
  rule = Rule { id, written: [written] + (scope.rule?.written else []), selectors }
  Scope { ..scope.given(risks), rule }
}

fn Sheet.add_at_rule(
  edit self,
  at: Size,
  rule: AtRule,
  site: Site,
  locator: Locator,
  scope: Scope,
) {
  (effect, heading) = (at_rules.effect_of(rule), rule.heading())
  @namings.append(namings.made_by(rule, effect, site, scope.layer, scope.layer_conditions))
  within = match effect {
    :lists_layers(_) | :harmless => return
    :imports => {
      @note(scope, notices.left_out(locator.place(at), heading, notices.not_loaded))
      return
    }
    :opens_a_layer(_) => Scope { ..scope, layer: @namings.size - 1 }
    :tests_the_medium => {
      @queries[heading] = rule.prelude
      scope.given([heading])
    }
    :tests_support => scope.given([heading])

    // A layer has the same place for every element, so a container's size doesn't change it.
    :tests_a_container => Scope { ..scope, conditions: scope.conditions + [heading] }
    :left_out(reason) => {
      @note(scope, notices.left_out(locator.place(at), heading, reason))
      Scope { ..scope.given([heading]), is_left_out: true }
    }
  }

  if rule.items is some(items) { @add_block(items, locator, within) }
}

// What's inside something that was left out needs no notice of its own.
fn Sheet.note(edit self, scope: Scope, take notice: Notice?) {
  if notice is some(found) and not scope.is_left_out { @notices.push(found) }
}
