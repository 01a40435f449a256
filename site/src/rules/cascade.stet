// Sorts the declarations that reach one element by property, and holds a contest for each.
import ./contest { Bid, Contest }
import ./document { Element }
import ./holds { Hold }
import ./properties { counterparts_of, is_set_by_all, longhands_of }
import ./sheet { Omission, Place, Rule, Setting, own_settings }
import ./spans { Span }
import ./specificity { Specificity }
import ./yours { Yours }
import ./syntax

// A declaration that may apply. `hold` is the index of its rule's, and `lost` has the longhands in
// which it's a loser.
pub data Entry {
  setting: Setting,
  hold: Size,
  is_yours: Bool,
  longhands: List<Text>,
  lost: List<Text> = [],
}

// An entry in one contest. One that isn't direct sets a property that could stand for this one.
pub data Entrant { entry: Size, is_direct: Bool }

// Longhands share a row if they have the same entrants, which are in the order of the contest's
// bids.
pub data Row { longhands: List<Text>, entrants: List<Entrant>, contest: Contest }

pub data Cascade { holds: List<Hold>, entries: List<Entry>, rows: List<Row> }

// The `style` attribute competes as a rule with no selector.
pub fn read_attribute(element: Element) -> (Hold, List<Omission>) {
  items = syntax.read_declarations(element.attribute("style") else "")
  (settings, omissions) = own_settings(items, Place { source: :attribute }, 0)
  rule = Rule { id: -1, written: [], selectors: [], settings }
  (Hold { rule, is_certain: true, span: Span.exactly(Specificity {}) }, omissions)
}

pub fn settle(take holds: List<Hold>, yours: Yours) -> Cascade {
  var entries = entries_of(holds, yours)
  var rows = List<Row>()
  for entrants, longhands in group(entries) {
    bids = entrants.map(entrant => bid_of(holds, entries[entrant.entry], entrant.is_direct))
    row = Row { longhands, entrants, contest: Contest(bids) }
    for loss in row.contest.losses {
      loser = entrants[loss.index]
      if loser.is_direct { entries[loser.entry].lost.extend(longhands) }
    }

    rows.push(row)
  }

  rows.sort_by(row => rank(row, entries))
  Cascade { holds, entries, rows }
}

fn entries_of(holds: [Hold], yours: Yours) -> List<Entry> {
  var entries = List<Entry>()
  for index, hold in holds {
    is_yours = yours.has(hold.rule)
    for setting in hold.rule.settings {
      longhands = longhands_of(setting.declaration.property)
      entries.push(Entry { setting, hold: index, is_yours, longhands })
    }
  }

  entries.sort_by(entry => (entry.setting.place.source == :attribute, entry.setting.order))
  entries
}

// Gives each list of entrants the longhands that they compete for.
fn group(entries: [Entry]) -> Map<List<Entrant>, List<Text>> {
  var setters = Map<Text, List<Size>>()
  for index, entry in entries {
    for longhand in entry.longhands { setters.get_or_insert(longhand, []).push(index) }
  }

  var groups = Map<List<Entrant>, List<Text>>()
  for longhand, named in setters {
    var direct = Set.of(named), indirect = Set<Size>()
    if is_set_by_all(longhand) {
      for index in setters.get("all") else [] { direct.add(index) }
    }

    for other in counterparts_of(longhand) {
      for index in setters.get(other) else [] { indirect.add(index) }
    }

    entrants = (direct.keys() + indirect.keys()).sorted()
      .map(entry => Entrant { entry, is_direct: direct.has(entry) })
    groups.get_or_insert(entrants, []).push(longhand)
  }

  groups
}

fn bid_of(holds: [Hold], entry: Entry, is_direct: Bool) -> Bid {
  hold = holds[entry.hold]
  Bid {
    is_certain: hold.is_certain and is_direct,
    is_important: entry.setting.declaration.is_important,
    is_attribute: entry.setting.place.source == :attribute,
    layer: hold.rule.layer,
    span: hold.span,
    rule: hold.rule.id,
    order: entry.setting.order,
  }
}

// Your properties come first, as you wrote them. The rest go by name, with custom ones last.
fn rank(row: Row, entries: [Entry]) -> (Int, Bool, Text) {
  yours = row.entrants.first_where(entrant => entrant.is_direct and entries[entrant.entry].is_yours)
  name = row.longhands[0]
  (yours?.entry else entries.size, name.starts_with("--"), name)
}
