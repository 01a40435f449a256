// Sorts the declarations that reach one element by property, and holds a contest for each.
import ./contest { Bid, Contest }
import ./document { Element }
import ./holds { Hold }
import ./properties { counterparts_of, is_set_by_all, longhands_of }
import ./screen { Screen }
import ./sheet { Omission, Place, Rule, Setting, own_settings }
import ./spans { Span }
import ./specificity { Specificity }
import ./yours { Yours }
import ./syntax

// A declaration that may apply. `hold` is the index of its rule's, and `lost` has the longhands in
// which it's a loser.
pub data Entry { setting: Setting, hold: Size, is_yours: Bool, lost: List<Text> = [] }

pub fn Entry.longhands(self) -> List<Text> { longhands_of(@setting.declaration.property) }

// An entry in one contest. One that isn't direct sets a property that could stand for this one.
pub data Entrant { entry: Size, is_direct: Bool }

// Longhands share a row if they have the same entrants, which are in the order of the contest's
// bids. `setters` are the properties that set them.
pub data Row {
  longhands: List<Text>,
  setters: List<Text>,
  entrants: List<Entrant>,
  contest: Contest,
}

// `at` is the element. It comes first, so that two elements' outcomes are quick to tell apart.
pub data Cascade {
  at: Size,
  screen: Screen,
  holds: List<Hold>,
  entries: List<Entry>,
  rows: List<Row>,
}

// The `style` attribute competes as a rule with no selector.
pub fn read_attribute(element: Element) -> (Hold, List<Omission>) {
  items = syntax.read_declarations(element.attribute("style") else "")
  (settings, omissions) = own_settings(items, Place { source: :attribute }, 0)
  rule = Rule { id: -1, written: [], selectors: [], settings }
  (Hold { rule, is_certain: true, span: Span.exactly(Specificity {}) }, omissions)
}

pub fn settle(at: Size, take holds: List<Hold>, yours: Yours, screen: Screen) -> Cascade {
  var entries = entries_of(holds, yours)
  var by_property = Map<Text, List<Size>>()
  for index, entry in entries {
    by_property.get_or_insert(entry.setting.declaration.property, []).push(index)
  }

  var rows = List<Row>()
  for field, longhands in fields_of(by_property.keys()) {
    entrants = entrants_of(field, by_property)
    bids = entrants.map(entrant => bid_of(holds, entries[entrant.entry], entrant.is_direct, screen))
    row = Row { longhands, setters: field.direct, entrants, contest: Contest(bids) }
    for loss in row.contest.losses {
      loser = entrants[loss.index]
      if loser.is_direct { entries[loser.entry].lost.extend(longhands) }
    }

    rows.push(row)
  }

  rows.sort_by(row => rank(row, entries))
  Cascade { at, screen, holds, entries, rows }
}

fn entries_of(holds: [Hold], yours: Yours) -> List<Entry> {
  var entries = List<Entry>()
  for index, hold in holds {
    is_yours = yours.has(hold.rule)
    for setting in hold.rule.settings { entries.push(Entry { setting, hold: index, is_yours }) }
  }

  entries.sort_by(entry => (entry.setting.place.source == :attribute, entry.setting.order))
  entries
}

// The properties that set a longhand, and those that set one that it could stand for.
data Field { direct: List<Text>, indirect: List<Text> }

// Gives each field the longhands that it competes for.
fn fields_of(properties: [Text]) -> Map<Field, List<Text>> {
  var setters = Map<Text, List<Text>>()
  for property in properties {
    for longhand in longhands_of(property) { setters.get_or_insert(longhand, []).push(property) }
  }

  var fields = Map<Field, List<Text>>()
  for longhand, named in setters {
    is_reset = longhand != "all" and setters.has("all") and is_set_by_all(longhand)
    direct = if is_reset { named + ["all"] } else { named }
    indirect = counterparts_of(longhand).flat_map(other => setters.get(other) else [])
    field = Field { direct, indirect: Set.of(indirect).keys().sorted() }
    fields.get_or_insert(field, []).push(longhand)
  }

  fields
}

fn entrants_of(field: Field, by_property: Map<Text, List<Size>>) -> List<Entrant> {
  var entrants = List<Entrant>()
  for number, property in field.direct + field.indirect {
    is_direct = number < field.direct.size
    for entry in by_property[property] { entrants.push(Entrant { entry, is_direct }) }
  }

  entrants.sort_by(entrant => entrant.entry)
  entrants
}

fn bid_of(holds: [Hold], entry: Entry, is_direct: Bool, screen: Screen) -> Bid {
  hold = holds[entry.hold]
  Bid {
    is_certain: hold.is_certain and is_direct,
    is_important: entry.setting.declaration.is_important,
    is_attribute: entry.setting.place.source == :attribute,
    layer: screen.layer(hold.rule.layer),
    span: hold.span,
    rule: hold.rule.id,
    order: entry.setting.order,
  }
}

// Your properties come first, as you wrote them. The rest go by name, with custom ones last.
fn rank(row: Row, entries: [Entry]) -> (Int, Bool, Text) {
  yours = row.entrants.first_where(entrant => entrant.is_direct and entries[entrant.entry].is_yours)
  name = row.longhands[0]
  (yours?.entry else entries.size, name.starts_with("--"), name)
}
