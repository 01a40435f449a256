// With scripting on, all that's inside a <noscript> is text. The browser only lends its parser with
// scripting off, but that reads <noframes> in just this way in the head, and <noembed> after it.
import html
import html/scan
import ./frame { Branch, Piece }
import ./stand_ins { Swap, lookalikes, mark_of, unmark }

// `real` has the offsets of the `suspects` that are taken to start an HTML <noscript>. The browser
// doesn't show those in the head or a template, so `unseen` has the tokenizer's word for them.
pub type Guess {
  pub readonly suspects: List<Swap>,
  real: Set<Int> = Set(),
  unseen: List<Int> = [],
  in_head: Size = 0,
}

pub fn first_guess(source: Str, head: Branch) -> Guess {
  suspects = lookalikes(source, ["noscript"])
  if suspects.is_empty() { return Guess { suspects } }

  starts = frame.all_pieces(source)
    .filter(piece => piece.token is :start(html.Tag { name: "noscript", .. }))
  in_head = head.children.count(child => child.element.tag == "noscript")
  unseen = starts.filter(piece => piece.is_in_template)
    + starts.filter(piece => not piece.is_in_template)[..in_head]

  // A piece only knows where it ends.
  offsets = Map.of(suspects.reversed(), swap => (tag_end(source, swap.at), Int(swap.at)))
  Guess {
    suspects,
    real: Set.of(starts.map(piece => offsets[piece.end])),
    unseen: unseen.map(piece => offsets[piece.end]),
    in_head,
  }
}

pub fn Guess.swaps(self, source: Str) -> List<Swap> {
  var swaps = List<Swap>(), end = 0, count = 0
  for start in @suspects {
    if start.at < end or not @real.has(start.at) { continue }
    stand_in = if count < @in_head { "noframes" } else { "noembed" }
    count += 1
    swaps.push(Swap { ..start, stand_in })

    // The text may hold a tag that would end the stand-in too soon.
    from = tag_end(source, start.at)
    end = text_end(source, from)
    for early in lookalikes(source[from..end], ["/{stand_in}"]) {
      swaps.push(Swap { ..early, at: from + early.at, stand_in: "/noscript" })
    }

    if end < source.size {
      swaps.push(Swap { at: end, name: "/noscript", stand_in: "/{stand_in}" })
    }
  }

  swaps
}

// The other suspects are marked too, so that a probe shows any that was passed over. A
// <frameset> could clear the body, so it's swapped for a tag that's ignored.
pub fn Guess.trial_swaps(self, source: Str) -> List<Swap> {
  framesets = lookalikes(source, ["frameset"]).map(swap => Swap { ..swap, stand_in: "frame" })
  @swaps(source) + @suspects.filter(swap => not @real.has(swap.at)) + framesets
}

// `kept` are the trial's swaps that became elements. Returns whether the guess was already right.
pub fn Guess.correct(edit self, kept: [Swap]) -> Bool {
  found = Set.of(@unseen + kept.map(swap => Int(swap.at)))
  replace(edit @real, found) == found
}

// Turns the stand-ins back into what was written.
pub fn Guess.restore(self, edit branch: Branch, source: Str) {
  edit element = branch.element
  if mark_of(element) is some(at) and @real.has(at) {
    unmark(edit element)
    element.tag = "noscript"
    from = tag_end(source, at)
    element.text = source[from..text_end(source, from)]
  }

  for edit child in branch.children { @restore(edit child, source) }
}

fn tag_end(source: Str, at: Size) -> Int {
  var input = html.tokenizer(source[at..])
  _ = input.next()
  at + input.position
}

fn text_end(source: Str, from: Size) -> Size { scan.raw_text_end(source, from, "noscript") }
