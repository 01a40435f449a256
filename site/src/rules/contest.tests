fn bid(order: Int, least: Specificity = Specificity {}, most: Specificity? = none) -> Bid {
  Bid { span: Span { least, most: most else least }, rule: order, order }
}

fn in_layer(place: Size, surest: Size? = none) -> List<Tier> {
  [Tier { name: "x", first: place, surest: surest else place }]
}

const an_id = Specificity { ids: 1 }
const a_class = Specificity { classes: 1 }
const a_type = Specificity { types: 1 }

test "each ground outweighs all that come after it" {
  ladder = [
    (Bid { ..bid(0), is_important: true, is_attribute: true }, Ground.attribute),
    (Bid { ..bid(1), is_important: true, layer: in_layer(1) }, Ground.layer),
    (Bid { ..bid(2, a_type), is_important: true, layer: in_layer(2) }, Ground.layer),
    (Bid { ..bid(3, a_class), is_important: true }, Ground.importance),
    (Bid { ..bid(4), is_attribute: true }, Ground.attribute),
    (bid(5, an_id), Ground.ids),
    (bid(6, a_class), Ground.classes),
    (bid(7, a_type), Ground.types),
    (bid(9), Ground.order),
    (bid(8), Ground.layer),
    (Bid { ..bid(10, a_class), layer: in_layer(2) }, Ground.layer),
    (Bid { ..bid(11, an_id), layer: in_layer(1) }, Ground.order),
  ]

  for top in 0..ladder.size - 1 {
    bids = ladder[top..].map(rung => rung.0)
    contest = Contest(bids)
    expect contest.winner() == 0
      and contest.losses[0] == Loss { index: 1, grounds: [ladder[top].1] }
    expect Contest(bids.reversed()).winner() == bids.size - 1
  }
}

test "an undecided bid is a threat only if it could beat the best certain one" {
  contest = Contest([
    Bid { ..bid(0, a_type), is_certain: false },
    bid(1, a_class),
    Bid { ..bid(2, a_class), is_certain: false },
  ])

  expect contest.winner() is none and contest.best == 1 and contest.threats == [2]
  expect contest.losses == [Loss { index: 0, grounds: [:classes] }]
  expect Contest([Bid { ..bid(0), is_certain: false }]).threats == [0]
  expect Contest([]).winner() is none
}

test "a bid that's sure to apply is a threat if its score or its layer's place is open" {
  expect Contest([bid(0, a_type, an_id), bid(1, a_class)]).threats == [0]
  contest = Contest([Bid { ..bid(0), layer: in_layer(2) }, Bid { ..bid(1), layer: in_layer(1, 3) }])
  expect contest.best == 1 and contest.threats == [0]
}

test "an open score gives each ground that may decide, but can't divide one rule" {
  expect sure_grounds(bid(0, a_class, an_id), bid(1, a_type)) == [:ids, :classes]
  open = bid(0, a_type, an_id)
  expect sure_grounds(Bid { ..open, order: 1 }, open) == [:order]
}
