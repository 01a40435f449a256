// Settles which of the declarations for one property wins, and why each of the others loses.
import ./layers { Tier, is_later, is_later_by_default }
import ./precedence { Turnout, always_wins, first_difference, fits }
import ./spans { Span }
import ./specificity { Specificity, compare }

// All that the cascade asks about a declaration. `span` has the scores that it may have if it
// applies, and those with the same `rule` always have the same score.
pub data Bid {
  is_certain: Bool = true,
  is_important: Bool = false,
  is_attribute: Bool = false,
  layer: List<Tier> = [],
  span: Span,
  rule: Int,
  order: Int,
}

// What can decide between two declarations, in the order that it's asked.
pub type Ground = importance | attribute | layer | ids | classes | types | order

// `index` is the loser's, among the bids. It only has several grounds if a score is open.
pub data Loss { index: Size, grounds: List<Ground> }

// `best` is the best bid that's certain, and `threats` are those that could beat it.
pub type Contest {
  pub readonly bids: List<Bid>,
  pub readonly best: Size?,
  pub readonly threats: List<Size>,
  pub readonly losses: List<Loss>,
}
  claim if @best is some(best) {
    best < @bids.size and @bids[best].is_certain
  } else {
    every bid in @bids { not bid.is_certain }
  }
  // No bid goes unmentioned.
  claim every index in 0..@bids.size {
    @best == index or @threats.has(index) or any loss in @losses { loss.index == index }
  }
  // A loser loses however things turn out, and for the reason that's given.
  claim every loss in @losses {
    @best is some(best)
      and loss.index < @bids.size
      and always_wins(@bids[best], @bids[loss.index], loss.grounds)
  }

pub fn Contest.new(take bids: List<Bid>) -> Contest {
  claim result.bids == old bids
  claim if result.best is some(best) {
    every index in result.threats {
      sure_grounds(result.bids[best], result.bids[index]).is_empty()
    }
  }

  claim every loss in result.losses {
    result.best is some(best)
      and loss.grounds == sure_grounds(result.bids[best], result.bids[loss.index])
  }

  best = best_certain(bids)
  var threats = List<Size>(), losses = List<Loss>()
  for index, bid in bids {
    if best == index { continue }
    grounds = if best is some(leader) { sure_grounds(bids[leader], bid) } else { [] }
    if grounds.is_empty() { threats.push(index) } else { losses.push(Loss { index, grounds }) }
  }

  Contest { bids, best, threats, losses }
}

// Returns none if the property is undecided.
pub fn Contest.winner(self) -> Size? {
  // It's sure to apply, and nothing that might also apply could ever beat it.
  claim if result is some(winner) {
    @bids[winner].is_certain and every turnout: Turnout {
      every index, other in @bids {
        if index != winner and fits(@bids[winner], turnout) and fits(other, turnout) {
          first_difference(@bids[winner], other, turnout).1
        }
      }
    }
  }

  if @threats.is_empty() { @best } else { none }
}

// This only proposes a bid, and `sure_grounds` then tries it against each of the others.
fn best_certain(bids: [Bid]) -> Size? {
  claim if result is some(best) {
    best < bids.size and bids[best].is_certain
  } else {
    every bid in bids { not bid.is_certain }
  }

  var best: Size? = none
  for index, bid in bids {
    if bid.is_certain and not (best is some(leader) and leads(bids[leader], bid)) { best = index }
  }

  best
}

// Whether `a` wins if nothing that's undecided comes true.
fn leads(a: Bid, b: Bid) -> Bool {
  if a.is_important != b.is_important { return a.is_important }
  if a.is_attribute != b.is_attribute { return a.is_attribute }
  if is_later_by_default(a.layer, b.layer) { return not a.is_important }
  if is_later_by_default(b.layer, a.layer) { return a.is_important }
  winning_ground(a.span.least, b.span.least, a.order > b.order) is not none
}

// The grounds on which `a` may beat `b`, or none of them unless it's sure to.
pub fn sure_grounds(a: Bid, b: Bid) -> List<Ground> {
  claim result.is_empty() or always_wins(a, b, result)

  // Where nothing is open, a win is never missed, and has just its one ground.
  claim every turnout: Turnout {
    (ground, is_won) = first_difference(a, b, turnout)
    if has_exact_rank(a) and has_exact_rank(b) and fits(a, turnout) and fits(b, turnout) {
      if is_won { result == [ground] } else { result.is_empty() }
    }
  }

  if a.is_important != b.is_important {
    return if a.is_important { [:importance] } else { [] }
  }

  if a.is_attribute != b.is_attribute {
    return if a.is_attribute { [:attribute] } else { [] }
  }

  match (is_later(a.layer, b.layer), is_later(b.layer, a.layer)) {
    (:yes, _) => if a.is_important { [] } else { [:layer] }
    (:no, :yes) => if a.is_important { [:layer] } else { [] }
    (:no, :no) if a.rule == b.rule => if a.order > b.order { [:order] } else { [] }
    (:no, :no) => score_grounds(a.span, b.span, a.order > b.order)
    else => []
  }
}

pub spec fn has_exact_rank(bid: Bid) -> Bool {
  bid.span.most == bid.span.least and every tier in bid.layer { tier.first == tier.surest }
}

// The ground lies between those of the closest pair of scores and the farthest.
fn score_grounds(a: Span, b: Span, is_last: Bool) -> List<Ground> {
  closest = winning_ground(a.least, b.most else return [], is_last) else return []
  farthest = if a.most is some(most) {
    winning_ground(most, b.least, is_last) else return []
  } else {
    Ground.ids
  }

  if farthest == closest { return [closest] }
  Ground.all.filter(ground => Int(farthest) <= Int(ground) <= Int(closest))
}

fn winning_ground(mine: Specificity, theirs: Specificity, is_last: Bool) -> Ground? {
  match compare(mine, theirs) {
    :wins(:ids) => :ids
    :wins(:classes) => :classes
    :wins(:types) => :types
    :ties if is_last => :order
    else => none
  }
}
