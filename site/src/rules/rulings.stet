// Puts the outcome of each contest into words.
import ./cascade { Cascade, Entry, Row }
import ./contest { Bid, Ground, Loss }
import ./english { listed }
import ./layers
import ./properties { longhands_of }
import ./remarks { column_name }
import ./selector { Column }
import ./swallowed { Swallowed }
import ./written { Spot }
import ./yours { Yours }

// More names than this make too long a heading.
const most_names = 4

pub fn entry_at(cascade: Cascade, row: Row, index: Size) -> read Entry {
  cascade.entries[row.entrants[index].entry]
}

// Returns a heading, and the longhands if it doesn't already say which they are.
pub fn title(row: Row) -> (Text, Text) {
  if row.longhands == ["all"] { return ("all", "Whatever else it sets") }
  if row.longhands is [only] { return (only, "") }

  name = row.setters.min_by(setter => (setter == "all", longhands_of(setter).size))
    else panic("something sets each longhand")
  if longhands_of(name).size == row.longhands.size { return (name, "") }
  if row.longhands.size <= most_names { return (row.longhands.join(", "), "") }
  ("part of {name}", row.longhands.join(", "))
}

// `selectors` has the rule's own, and then those of the rules around it. `origin` is where it's
// from, as in "line 3, @layer base".
pub data Card { declaration: Text, selectors: List<Text>, origin: Text, is_yours: Bool }

pub fn card_at(cascade: Cascade, row: Row, index: Size) -> Card {
  card_of(cascade, entry_at(cascade, row, index))
}

pub fn card_of(cascade: Cascade, entry: Entry) -> Card {
  rule = cascade.holds[entry.hold].rule
  place = entry.setting.place.label()
  layer = cascade.screen.layer(rule.layer)
  Card {
    declaration: entry.setting.declaration.text(),
    selectors: rule.written,
    origin: if layer.is_empty() { place } else { "{place}, @layer {layers.label(layer)}" },
    is_yours: entry.is_yours,
  }
}

pub fn dependence(cascade: Cascade, row: Row, threat: Size) -> Text {
  hold = cascade.holds[entry_at(cascade, row, threat).hold]
  var doubts = Set.of(cascade.screen.those(hold.rule.conditions, :undecided) + hold.doubts).keys()
  if row.contest.best is some(best) {
    (mine, theirs) = (row.contest.bids[threat], row.contest.bids[best])
    conditions = Set.of(layers.order_doubts(mine.layer, theirs.layer)).keys()
    if not conditions.is_empty() {
      doubts.push("the order of the layers, which {listed(conditions, last_word: "or")} can change")
    }
  }

  if not row.entrants[threat].is_direct { doubts.push("the text’s direction and writing mode") }
  "Depends on {listed(doubts)}."
}

// Names the conditions that rule an entry out.
pub fn failure(cascade: Cascade, entry: Entry) -> Text {
  failed = Set.of(cascade.screen.those(cascade.holds[entry.hold].rule.conditions, :no)).keys()
  "At this width, {listed(failed)} {if failed.size == 1 { "fails" } else { "fail" }}."
}

pub fn reason(cascade: Cascade, row: Row, loss: Loss) -> Text {
  best = row.contest.best else panic("a loser loses to the best")
  (winner, loser) = (row.contest.bids[best], row.contest.bids[loss.index])
  entrant = row.entrants[loss.index]
  words = why(loss.grounds, winner, loser)
  if not entrant.is_direct {
    return "{words} That’s if it stands for the same property at all."
  }

  entry = cascade.entries[entrant.entry]
  if entry.longhands().all(longhand => entry.lost.has(longhand)) { return words }
  "{words} It loses only {listed(entry.lost)}."
}

fn why(grounds: [Ground], winner: Bid, loser: Bid) -> Text {
  scores = "{winner.span.label()} against {loser.span.label()}"
  [ground] = grounds else {
    names = listed(grounds.map(ground => Text(name_of(ground))), last_word: "or")
    return "Loses on {names}, depending on what’s undecided: {scores}."
  }

  column: Column = match ground {
    :importance => return "Loses to !important."
    :attribute => return "Loses to the style attribute."
    :layer => return "Loses on its layer: {layer_rule(winner, loser)}."
    :order => return "Loses to the later declaration."
    :ids => :ids
    :classes => :classes
    :types => :types
  }

  if not (winner.span.is_exact() and loser.span.is_exact()) {
    return "Loses on {column_name(column)}: {scores}."
  }

  (more, fewer) = (winner.span.least.count(column), loser.span.least.count(column))
  "Loses on {column_name(column)}, {more} to {fewer}: {scores}."
}

fn name_of(ground: Ground) -> Str {
  if ground == :ids { "IDs" } else { ground.name }
}

fn layer_rule(winner: Bid, loser: Bid) -> Str {
  shared = min(winner.layer.size, loser.layer.size)
  is_inside =
    winner.layer[..shared].map(tier => tier.first) == loser.layer[..shared].map(tier => tier.first)
  match (winner.is_important, is_inside) {
    (false, false) => "a later layer beats an earlier one"
    (false, true) => "rules outside a layer beat those inside it"
    (true, false) => "among important declarations, an earlier layer beats a later one"
    (true, true) => "among important declarations, rules inside a layer beat those outside it"
  }
}

// Says where your rule stands, if Selector holds one.
pub fn about_yours(cascade: Cascade, yours: Yours) -> Text? {
  if_idle = if cascade.entries.any(entry => entry.is_yours) {
    ""
  } else {
    " It sets nothing on this element."
  }

  match yours {
    :no_rule(_) => none
    :copies(copies) => {
      spots = copies.map(found => found.spot)
      is_left_out = copies.all(found => found.is_left_out)
      effect = if is_left_out { " That part of the sheet was left out." } else { if_idle }
      "Yours is at {places_of(spots)}.{effect}{open_brace_around(spots)}"
    }
    :swallowed(Swallowed { rule, slip }) => "Yours is at {rule.place.label()}, but a slip on {slip.label()} has swallowed it.{open_brace_around([rule])}"
    :added(_, _) => "Yours isn’t in the style sheets, so it’s taken to come last.{if_idle}"
  }
}

fn places_of(spots: [Spot]) -> Text {
  places = Set.of(spots.map(spot => spot.place.label())).keys()
  if places.size <= most_names { return listed(places) }
  "{places[..most_names].join(", ")} and elsewhere"
}

// A further sentence about the first of them that's inside a brace that's never closed, if any is.
fn open_brace_around(spots: [Spot]) -> Text {
  for spot in spots {
    brace = spot.open_brace else continue
    subject = if spots.size > 1 { "The one at {spot.place.label()} is" } else { "It’s" }
    return " {subject} inside the block whose \{ on {brace.label()} is never closed."
  }

  ""
}
