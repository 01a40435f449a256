// Sorts the declarations that reach one element by property, and holds a contest for each.
import ./contest { Bid, Contest }
import ./document { Element }
import ./holds { Hold }
import ./notices { Notice }
import ./place { Locator }
import ./properties { counterparts_of, is_set_by_all, longhands_of }
import ./screen { Screen }
import ./sheet { Rule, Setting, settings_in }
import ./spans { Span }
import ./specificity { Specificity }
import ./yours { Yours }
import ./syntax

// A declaration whose selector may style the element. `hold` is the index of its rule's, and `lost`
// has the longhands in which it's a loser.
pub data Entry { setting: Setting, hold: Size, is_yours: Bool, lost: List<Text> = [] }

pub fn Entry.longhands(self) -> List<Text> { longhands_of(@setting.declaration.property) }

// An entry in one contest. One that isn't direct sets a property that could stand for this one.
pub data Entrant { entry: Size, is_direct: Bool }

// Longhands share a row if they have the same entrants, which are in the order of the contest's
// bids. `setters` are the properties that set them. `ruled_out` has the entries that would set
// them, but for a condition that fails.
pub data Row {
  longhands: List<Text>,
  setters: List<Text>,
  entrants: List<Entrant>,
  contest: Contest,
  ruled_out: List<Size>,
}

// `at` is the element. It comes first, so that two elements' outcomes are quick to tell apart.
pub data Cascade {
  at: Size,
  screen: Screen,
  holds: List<Hold>,
  entries: List<Entry>,
  rows: List<Row>,
}

// The `style` attribute competes as a rule with no selector.
pub fn read_attribute(element: Element) -> (Hold, List<Notice>) {
  items = syntax.read_declarations(element.attribute("style") else "")
  locator = Locator { source: :attribute }
  rule = Rule { id: -1, written: [], selectors: [], settings: settings_in(items, locator) }
  hold = Hold { rule, is_matched: true, span: Span.exactly(Specificity {}) }
  (hold, notices.outside_a_sheet(items, locator))
}

pub fn settle(at: Size, take holds: List<Hold>, yours: Yours, screen: Screen) -> Cascade {
  // What doesn't apply at the width is in no contest, so it can neither win nor make another lose.
  claim every row in result.rows { is_fair(row, result.holds, result.entries, screen) }

  var entries = entries_of(holds, yours)
  var by_property = Map<Text, List<Size>>()
  for index, entry in entries {
    by_property.get_or_insert(entry.setting.declaration.property, []).push(index)
  }

  competing = entries
    .filter(entry => not is_ruled_out(holds, entry, screen))
    .map(entry => entry.setting.declaration.property)
  var rows = List<Row>()
  spec first = entries
  for field, longhands in fields_of(by_property.keys(), Set.of(competing)) {
    invariant have_same_holds(entries, first)
    invariant every earlier in rows { is_fair(earlier, holds, first, screen) }

    row = row_of(field, longhands, entrants_of(field, by_property), holds, entries, screen)
    for loss in row.contest.losses {
      loser = row.entrants[loss.index]
      if loser.is_direct { entries[loser.entry].lost.extend(longhands) }
    }

    rows.push(row)
  }

  rows.sort_by(row => rank(row, entries))
  Cascade { at, screen, holds, entries, rows }
}

fn entries_of(holds: [Hold], yours: Yours) -> List<Entry> {
  var entries = List<Entry>()
  for index, hold in holds {
    is_yours = yours.has(hold.rule)
    for setting in hold.rule.settings { entries.push(Entry { setting, hold: index, is_yours }) }
  }

  entries.sort_by(entry => (entry.setting.place.source == :attribute, entry.setting.order))
  entries
}

// The properties that set a longhand, and those that set one that it could stand for.
data Field { direct: List<Text>, indirect: List<Text> }

// Gives each field the longhands that it competes for. A property that isn't `competing` is only
// there to be listed, so it neither stands for another nor lets another stand for it.
fn fields_of(properties: [Text], competing: Set<Text>) -> Map<Field, List<Text>> {
  var setters = Map<Text, List<Text>>()
  for property in properties {
    for longhand in longhands_of(property) { setters.get_or_insert(longhand, []).push(property) }
  }

  var fields = Map<Field, List<Text>>()
  for longhand, named in setters {
    is_reset = longhand != "all" and setters.has("all") and is_set_by_all(longhand)
    direct = if is_reset { named + ["all"] } else { named }
    others = if direct.any(name => competing.has(name)) { counterparts_of(longhand) } else { [] }
    indirect =
      others.flat_map(other => setters.get(other) else []).filter(name => competing.has(name))
    field = Field { direct, indirect: Set.of(indirect).keys().sorted() }
    fields.get_or_insert(field, []).push(longhand)
  }

  fields
}

fn entrants_of(field: Field, by_property: Map<Text, List<Size>>) -> List<Entrant> {
  var entrants = List<Entrant>()
  for number, property in field.direct + field.indirect {
    is_direct = number < field.direct.size
    for entry in by_property[property] { entrants.push(Entrant { entry, is_direct }) }
  }

  entrants.sort_by(entrant => entrant.entry)
  entrants
}

fn row_of(
  field: Field,
  longhands: [Text],
  candidates: [Entrant],
  holds: [Hold],
  entries: [Entry],
  screen: Screen,
) -> Row {
  // The contest is held among just those with no condition that fails, and the others are listed.
  claim is_fair(result, holds, entries, screen)
  claim every at in result.ruled_out { has_failed(holds, entries[at], screen) }
  claim every it in candidates {
    if has_failed(holds, entries[it.entry], screen) {
      not it.is_direct or result.ruled_out.has(it.entry)
    } else {
      result.entrants.has(it)
    }
  }

  claim result.contest.bids
    == result.entrants.map(it => bid_of(holds, entries[it.entry], it.is_direct, screen))

  entrants = candidates.filter(it => not is_ruled_out(holds, entries[it.entry], screen))
  bids = entrants.map(it => bid_of(holds, entries[it.entry], it.is_direct, screen))
  ruled_out = candidates
    .filter(it => it.is_direct and is_ruled_out(holds, entries[it.entry], screen))
    .map(it => it.entry)
  Row { longhands, setters: field.direct, entrants, contest: Contest(bids), ruled_out }
}

spec fn has_failed(holds: [Hold], entry: Entry, screen: Screen) -> Bool {
  holds.get(entry.hold) is some(hold)
    and any condition in hold.rule.conditions { screen.verdict(condition) == :no }
}

spec fn is_fair(row: Row, holds: [Hold], entries: [Entry], screen: Screen) -> Bool {
  row.contest.bids.size == row.entrants.size and every entrant in row.entrants {
    entries.get(entrant.entry) is some(entry) and not has_failed(holds, entry, screen)
  }
}

spec fn have_same_holds(these: [Entry], those: [Entry]) -> Bool {
  these.size == those.size and every index, entry in these { entry.hold == those[index].hold }
}

fn is_ruled_out(holds: [Hold], entry: Entry, screen: Screen) -> Bool {
  screen.rules_out(holds[entry.hold].rule.conditions)
}

fn bid_of(holds: [Hold], entry: Entry, is_direct: Bool, screen: Screen) -> Bid {
  // A rule is relied on just if it's sure to match, and each of its conditions holds.
  spec owner = holds[entry.hold]
  spec is_met = every condition in owner.rule.conditions { screen.verdict(condition) == :yes }
  claim result.is_certain == (is_direct and owner.is_matched and is_met)

  hold = holds[entry.hold]
  Bid {
    is_certain: hold.is_matched and screen.meets(hold.rule.conditions) and is_direct,
    is_important: entry.setting.declaration.is_important,
    is_attribute: entry.setting.place.source == :attribute,
    layer: screen.layer(hold.rule.layer),
    span: hold.span,
    rule: hold.rule.id,
    order: entry.setting.order,
  }
}

// Your properties come first, as you wrote them. The rest go by name, with custom ones last.
fn rank(row: Row, entries: [Entry]) -> (Int, Bool, Text) {
  direct = row.entrants.filter(entrant => entrant.is_direct).map(entrant => entrant.entry)
  yours = (direct + row.ruled_out).filter(entry => entries[entry].is_yours).min()
  name = row.longhands[0]
  (yours else entries.size, name.starts_with("--"), name)
}
