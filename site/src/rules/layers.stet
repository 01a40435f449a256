// The order of cascade layers. A layer takes its place when it's first mentioned, and a mention
// under @media or @supports only counts if that holds, so the order itself can be undecided.
import ./components { split_at_commas, tidied }
import ./syntax { split_name }
import ./verdict { Verdict }

// One level of a layer's name. Mentions are numbered, and `first` is this one's first, which also
// tells it from all others. Its place is no later than `surest`, and `doubts` has the conditions on
// the mentions before that. An unnamed layer has an empty name.
pub data Tier { name: Text, first: Size, surest: Size, doubts: List<Text> = [] }

// A layer is a list of tiers, from the outermost. Rules outside any layer have none.
pub fn label(layer: [Tier]) -> Text {
  layer.map(tier => if tier.name.is_empty() { "(unnamed)" } else { tier.name }).join(".")
}

// `places` gives each tier its real place. A layer's own rules come after those of the layers in
// it.
pub spec fn comes_later(a: [Tier], b: [Tier], places: Map<Size, Size>) -> Bool {
  if b.is_empty() { return false }
  if a.is_empty() { return true }
  if a[0].first == b[0].first { return comes_later(a[1..], b[1..], places) }
  (places.get(a[0].first) else 0) > (places.get(b[0].first) else 0)
}

pub spec fn fits(layer: [Tier], places: Map<Size, Size>) -> Bool {
  every tier in layer {
    places.get(tier.first) is some(place) and tier.first <= place <= tier.surest
  }
}

pub spec fn are_sure(layer: [Tier]) -> Bool {
  every tier in layer { tier.first == tier.surest }
}

pub fn is_later(a: [Tier], b: [Tier]) -> Verdict {
  claim every places: Map<Size, Size> {
    if fits(a, places) and fits(b, places) and result != :undecided {
      comes_later(a, b, places) == (result == :yes)
    }
  }

  claim if are_sure(a) and are_sure(b) { result != :undecided }

  if b.is_empty() { return :no }
  if a.is_empty() { return :yes }
  if a[0].first == b[0].first { return is_later(a[1..], b[1..]) }
  if a[0].first > b[0].surest { return :yes }
  if a[0].surest < b[0].first { :no } else { :undecided }
}

// The order if no condition holds that doesn't have to.
pub fn is_later_by_default(a: [Tier], b: [Tier]) -> Bool {
  if b.is_empty() { return false }
  if a.is_empty() { return true }
  if a[0].first == b[0].first {
    is_later_by_default(a[1..], b[1..])
  } else {
    a[0].surest > b[0].surest
  }
}

// The conditions that leave the order of two layers undecided.
pub fn order_doubts(a: [Tier], b: [Tier]) -> List<Text> {
  if is_later(a, b) != :undecided { return [] }
  if a[0].first == b[0].first { order_doubts(a[1..], b[1..]) } else { a[0].doubts + b[0].doubts }
}

// `doubts` has the conditions on the mentions before it.
data Mention { number: Size, conditions: List<Text>, doubts: List<Text> }

// The mentions of each name, by the tier that it's in.
pub type Register { mentions: Map<(Size?, Text), List<Mention>> = Map(), count: Size = 0 }

pub fn Register.new() -> Register { Register {} }

// Notes a mention of `names` inside `outer`, and returns the layer as it is when `conditions` hold.
pub fn Register.mention(edit self, outer: [Tier], names: [Text], conditions: [Text]) -> List<Tier> {
  var layer: List<Tier> = outer
  for name in names { layer.push(@tier(layer.last()?.first, name, conditions)) }
  layer
}

fn Register.tier(edit self, outer: Size?, name: Str, conditions: [Text]) -> Tier {
  @count += 1
  number = @count
  if name.is_empty() { return Tier { name, first: number, surest: number } }

  edit mentions = @mentions.get_or_insert((outer, name), [])
  sure = mentions.find_where(earlier => earlier.conditions.all(needed => conditions.has(needed)))
    else mentions.size
  if sure == mentions.size {
    doubts = if mentions.last() is some(last) { last.doubts + last.conditions } else { [] }
    mentions.push(Mention { number, conditions, doubts })
  }

  Tier {
    name,
    first: mentions[0].number,
    surest: mentions[sure].number,
    doubts: mentions[sure].doubts,
  }
}

// Reads a list such as `a.b, c`. Returns none if it's malformed.
pub fn read_names(text: Str) -> List<List<Text>>? {
  var layers = List<List<Text>>()
  for part in split_at_commas(text) { layers.push(try read_dotted(tidied(part))) }
  layers
}

fn read_dotted(text: Str) -> List<Text>? {
  var names = List<Text>(), rest = text
  loop {
    (name, after) = try split_name(rest)
    names.push(name)
    if after.is_empty() { return names }
    if rest[..rest.size - after.size].ends_with(" ") { return none }
    rest = try after.strip_prefix(".")
  }
}
