// The three-part score that settles a conflict between two rules.
import ./selector { Column, Selector, Step, Test }

pub data Specificity { ids: Int = 0, classes: Int = 0, types: Int = 0 }

pub fn Specificity.count(self, column: Column) -> Int {
  match column {
    :ids => @ids
    :classes => @classes
    :types => @types
  }
}

pub fn Specificity.label(self) -> Text { "{@ids}-{@classes}-{@types}" }

// A win or a loss names the column that decided it.
pub type Outcome = wins(Column) | loses(Column) | ties

pub fn compare(mine: Specificity, theirs: Specificity) -> Outcome {
  claim (result is :wins(_))
    == ((mine.ids, mine.classes, mine.types) > (theirs.ids, theirs.classes, theirs.types))
  claim (result is :ties) == (mine == theirs)

  // No number of classes or types outweighs an ID, and no number of types outweighs a class.
  claim if mine.ids < theirs.ids { result == :loses(:ids) }
  claim if mine.ids > theirs.ids { result == :wins(:ids) }
  claim if mine.ids == theirs.ids and mine.classes < theirs.classes { result == :loses(:classes) }

  // The column that's named is the first that differs, and the winner has more in it.
  claim every column: Column {
    (result == :wins(column)) == wins_on(column, mine, theirs)
      and (result == :loses(column)) == wins_on(column, theirs, mine)
  }

  for column in Column.all {
    if mine.count(column) > theirs.count(column) { return :wins(column) }
    if mine.count(column) < theirs.count(column) { return :loses(column) }
  }

  :ties
}

pub spec fn wins_on(column: Column, winner: Specificity, loser: Specificity) -> Bool {
  match column {
    :ids => winner.ids > loser.ids
    :classes => winner.ids == loser.ids and winner.classes > loser.classes
    :types =>
      winner.ids == loser.ids and winner.classes == loser.classes and winner.types > loser.types
  }
}

pub spec fn outweighs(a: Specificity, b: Specificity) -> Bool {
  (a.ids, a.classes, a.types) > (b.ids, b.classes, b.types)
}

// One unit of a score, with the part of the selector that earned it.
pub data Point { column: Column, source: Text }

pub fn total(points: [Point]) -> Specificity {
  // However many points a column has, none of them carries over into another.
  claim every column: Column {
    result.count(column) == points.count(point => point.column == column)
  }

  Specificity {
    ids: points.count(point => point.column == :ids),
    classes: points.count(point => point.column == :classes),
    types: points.count(point => point.column == :types),
  }
}

pub fn score(selector: Selector) -> Specificity { total(points_of(selector)) }

// Lists a selector's points in the order that they're written.
pub fn points_of(selector: Selector) -> List<Point> {
  var points = List<Point>()
  for step in selector.steps.sorted_by(step => step.start) {
    if column_of(step.test) is some(column) { points.push(Point { column, source: step.source }) }

    if step.test != :weightless { points.append(heaviest(step.arguments)) }
  }

  points
}

// Of the selectors in a pair of brackets only the most specific counts, whichever one matches.
fn heaviest(selectors: [Selector]) -> List<Point> {
  claim every selector in selectors { not outweighs(total(points_of(selector)), total(result)) }
  claim result.is_empty() or any selector in selectors { result == points_of(selector) }

  var best = List<Point>()
  for selector in selectors {
    points = points_of(selector)
    if compare(total(points), total(best)) is :wins(_) { best = points }
  }

  best
}

// The column that a test adds to by itself, apart from what's in its brackets.
pub table column_of(test: Test) -> Column? {
  :fact(:anything)                           => none
  :fact(:id(_))                              => :ids
  :fact(:tag(_))                             => :types
  :fact(_) or :position_among(_)             => :classes
  :any_of or :weightless or :none_of or :has => none
  :undecided(doubt)                          => doubt.column
}
