// Which of two declarations a browser prefers, once all that's undecided has turned out one way.
// None of this runs. It's the yardstick that a contest is proved against.
import ./contest { Bid, Ground }
import ./layers { comes_later }
import ./specificity { Specificity }

// One way in which things could turn out. It gives each rule a score, and each layer a place.
pub data Turnout { scores: Map<Int, Specificity>, places: Map<Size, Size> }

pub spec fn score_of(bid: Bid, turnout: Turnout) -> Specificity {
  turnout.scores.get(bid.rule) else Specificity {}
}

pub spec fn fits(bid: Bid, turnout: Turnout) -> Bool {
  bid.span.allows(score_of(bid, turnout)) and layers.fits(bid.layer, turnout.places)
}

// The first thing in which they differ, and whether that favors `a`.
pub spec fn first_difference(a: Bid, b: Bid, turnout: Turnout) -> (Ground, Bool) {
  (mine, theirs) = (score_of(a, turnout), score_of(b, turnout))
  if a.is_important != b.is_important { return (:importance, a.is_important) }
  if a.is_attribute != b.is_attribute { return (:attribute, a.is_attribute) }
  if comes_later(a.layer, b.layer, turnout.places) { return (:layer, not a.is_important) }
  if comes_later(b.layer, a.layer, turnout.places) { return (:layer, a.is_important) }
  if mine.ids != theirs.ids { return (:ids, mine.ids > theirs.ids) }
  if mine.classes != theirs.classes { return (:classes, mine.classes > theirs.classes) }
  if mine.types != theirs.types { return (:types, mine.types > theirs.types) }
  (:order, a.order > b.order)
}

// However things turn out, `a` beats `b`, and on one of these grounds.
pub spec fn always_wins(a: Bid, b: Bid, grounds: [Ground]) -> Bool {
  every turnout: Turnout {
    (ground, is_won) = first_difference(a, b, turnout)
    if fits(a, turnout) and fits(b, turnout) { is_won and grounds.has(ground) }
  }
}
