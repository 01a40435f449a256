// Which longhands each property sets, and which of them a logical one could stand for.
import ./plain_text { words_of }

// Each line has a shorthand or an old name, and then what it sets, which may be other shorthands. A
// leading * stands for the name itself.
const listed = """
  animation: *-name *-duration *-timing-function *-delay *-iteration-count *-direction *-fill-mode *-play-state *-timeline *-range
  animation-range: *-start *-end
  background: *-color *-image *-position *-size *-repeat *-attachment *-origin *-clip
  background-position: *-x *-y
  border: *-width *-style *-color *-image
  border-image: *-source *-slice *-width *-outset *-repeat
  border-radius: border-top-left-radius border-top-right-radius border-bottom-right-radius border-bottom-left-radius
  border-spacing: -webkit-border-horizontal-spacing -webkit-border-vertical-spacing
  column-rule: *-width *-style *-color
  columns: column-width column-count column-height column-wrap
  contain-intrinsic-size: contain-intrinsic-width contain-intrinsic-height
  container: *-name *-type
  corner-shape: corner-top-shape corner-bottom-shape
  corner-top-shape: corner-top-left-shape corner-top-right-shape
  corner-right-shape: corner-top-right-shape corner-bottom-right-shape
  corner-bottom-shape: corner-bottom-right-shape corner-bottom-left-shape
  corner-left-shape: corner-top-left-shape corner-bottom-left-shape
  corner-block-start-shape: corner-start-start-shape corner-start-end-shape
  corner-block-end-shape: corner-end-start-shape corner-end-end-shape
  corner-inline-start-shape: corner-start-start-shape corner-end-start-shape
  corner-inline-end-shape: corner-start-end-shape corner-end-end-shape
  flex: *-grow *-shrink *-basis
  flex-flow: flex-direction flex-wrap
  font: *-style *-variant *-weight *-stretch *-size line-height *-family *-optical-sizing *-size-adjust *-kerning *-feature-settings *-variation-settings *-language-override
  font-synthesis: *-weight *-style *-small-caps
  font-variant: *-ligatures *-caps *-alternates *-numeric *-east-asian *-position *-emoji
  gap: row-gap column-gap
  grid: *-template *-auto-flow *-auto-rows *-auto-columns
  grid-area: grid-row grid-column
  grid-column: *-start *-end
  grid-row: *-start *-end
  grid-template: *-rows *-columns *-areas
  inset: top right bottom left
  interest-delay: *-start *-end
  list-style: *-type *-position *-image
  marker: *-start *-mid *-end
  mask: *-image *-position *-size *-repeat *-origin *-clip *-composite *-mode
  mask-position: -webkit-mask-position-x -webkit-mask-position-y
  offset: *-position *-path *-distance *-rotate *-anchor
  outline: *-width *-style *-color
  overflow: *-x *-y
  overscroll-behavior: *-x *-y
  place-content: align-content justify-content
  place-items: align-items justify-items
  place-self: align-self justify-self
  position-try: *-order *-fallbacks
  row-rule: *-width *-style *-color
  rule: column-rule row-rule
  scroll-timeline: *-name *-axis
  text-box: *-trim *-edge
  text-decoration: *-line *-thickness *-style *-color
  text-emphasis: *-style *-color
  text-wrap: *-mode *-style
  timeline-trigger: *-name *-source *-activation-range *-active-range
  timeline-trigger-activation-range: *-start *-end
  timeline-trigger-active-range: *-start *-end
  transition: *-property *-duration *-timing-function *-delay *-behavior
  view-timeline: *-name *-axis *-inset
  white-space: *-collapse text-wrap-mode
  -webkit-mask-box-image: *-source *-slice *-width *-outset *-repeat
  -webkit-text-stroke: *-width *-color
  grid-gap: gap
  grid-column-gap: column-gap
  grid-row-gap: row-gap
  word-wrap: overflow-wrap
  """

// Chromium takes each of these with -webkit- before it for the same property.
const prefixed = words_of("""
  align-content align-items align-self animation animation-delay animation-direction
  animation-duration animation-fill-mode animation-iteration-count animation-name
  animation-play-state animation-timing-function app-region appearance backface-visibility
  background-clip background-origin background-size border-bottom-left-radius
  border-bottom-right-radius border-image border-radius border-top-left-radius
  border-top-right-radius box-decoration-break box-shadow box-sizing clip-path column-count
  column-gap column-rule column-rule-color column-rule-style column-rule-width column-span
  column-width columns filter flex flex-basis flex-direction flex-flow flex-grow flex-shrink
  flex-wrap font-feature-settings hyphenate-character justify-content line-break mask mask-clip
  mask-composite mask-image mask-origin mask-position mask-repeat mask-size opacity order
  perspective perspective-origin print-color-adjust ruby-position shape-image-threshold shape-margin
  shape-outside text-emphasis text-emphasis-color text-emphasis-position text-emphasis-style
  text-orientation text-size-adjust transform transform-origin transform-style transition
  transition-delay transition-duration transition-property transition-timing-function user-select
  writing-mode
  """)

const sides = words_of("top right bottom left")
const axes = words_of("block inline")
const line_parts = words_of("width style color")
const spacings = words_of("margin padding scroll-margin scroll-padding")

// `old_name` is WebKit's. In no writing mode do lines follow each other upward.
table Edge     | words: Str     | old_name: Str | never_side: Str {
  block_start  | "block-start"  | "before"      | "bottom"
  block_end    | "block-end"    | "after"       | "top"
  inline_start | "inline-start" | "start"       | ""
  inline_end   | "inline-end"   | "end"         | ""
}

const parts = listed_parts()
const counterparts = paired()

// A name that isn't known to set others is taken for a longhand, and so is `all`.
pub fn longhands_of(property: Str) -> List<Text> {
  inner = parts.get(property) else return [property]
  inner.flat_map(part => longhands_of(part))
}

pub fn is_set_by_all(longhand: Str) -> Bool {
  longhand is not "direction" | "unicode-bidi" and not longhand.starts_with("--")
}

// The physical longhands that a logical one could stand for, or the other way round.
pub fn counterparts_of(longhand: Str) -> List<Text> { counterparts.get(longhand) else [] }

fn listed_parts() -> Map<Text, List<Text>> {
  var found = Map<Text, List<Text>>()
  for line in listed.lines() {
    (name, some(set)) = line.cut(':') else panic("each line has a colon")
    found[name] = words_of(set.replace("*", name))
  }

  for name in prefixed { found["-webkit-{name}"] = [name] }
  for place in ["before", "after", "inside"] {
    for old_name in ["page", "-webkit-column"] {
      found["{old_name}-break-{place}"] = ["break-{place}"]
    }
  }

  for limit in ["", "min-", "max-"] {
    found["-webkit-{limit}logical-width"] = ["{limit}inline-size"]
    found["-webkit-{limit}logical-height"] = ["{limit}block-size"]
  }

  add_spacings(edit found)
  add_borders(edit found)
  add_gap_rules(edit found)
  found
}

fn add_spacings(edit found: Map<Text, List<Text>>) {
  for name in spacings { found[name] = sides.map(side => "{name}-{side}") }
  for name in spacings + ["inset"] {
    for axis in axes {
      found["{name}-{axis}"] = ["{name}-{axis}-start", "{name}-{axis}-end"]
    }
  }

  for name in ["margin", "padding", "border"] {
    for edge in Edge.all {
      found["-webkit-{name}-{edge.old_name}"] = ["{name}-{edge.words}"]
    }
  }
}

fn add_borders(edit found: Map<Text, List<Text>>) {
  for side in sides + axes + Edge.all.map(edge => Text(edge.words)) {
    found["border-{side}"] = line_parts.map(part => "border-{side}-{part}")
  }

  for part in line_parts {
    found["border-{part}"] = sides.map(side => "border-{side}-{part}")
    for axis in axes {
      found["border-{axis}-{part}"] = ["border-{axis}-start-{part}", "border-{axis}-end-{part}"]
    }

    for edge in Edge.all {
      found["-webkit-border-{edge.old_name}-{part}"] = ["border-{edge.words}-{part}"]
    }
  }
}

// These are the lines that are drawn between columns and rows.
fn add_gap_rules(edit found: Map<Text, List<Text>>) {
  insets = words_of("inset inset-cap inset-junction inset-start inset-end")
  for part in line_parts + insets + ["break", "visibility-items"] {
    found["rule-{part}"] = ["column-rule-{part}", "row-rule-{part}"]
  }

  for inset in ["column-rule-inset", "row-rule-inset"] {
    found[inset] = ["{inset}-cap", "{inset}-junction"]
    for kind in ["cap", "junction"] {
      found["{inset}-{kind}"] = ["{inset}-{kind}-start", "{inset}-{kind}-end"]
    }

    for end in ["start", "end"] {
      found["{inset}-{end}"] = ["{inset}-cap-{end}", "{inset}-junction-{end}"]
    }
  }
}

// The writing mode and the direction can be inherited, so each pairing that any of them makes
// counts.
fn paired() -> Map<Text, List<Text>> {
  var found = Map<Text, List<Text>>()
  for edge in Edge.all {
    for side in sides.filter(side => side != edge.never_side) {
      pair(edit found, "inset-{edge.words}", side)
      for name in spacings { pair(edit found, "{name}-{edge.words}", "{name}-{side}") }
      for part in line_parts {
        pair(edit found, "border-{edge.words}-{part}", "border-{side}-{part}")
      }
    }
  }

  for logical in words_of("start-start start-end end-start end-end") {
    for corner in words_of("top-left top-right bottom-right bottom-left") {
      pair(edit found, "border-{logical}-radius", "border-{corner}-radius")
      pair(edit found, "corner-{logical}-shape", "corner-{corner}-shape")
    }
  }

  for axis in axes {
    for limit in ["", "min-", "max-", "contain-intrinsic-"] {
      for size in ["width", "height"] { pair(edit found, "{limit}{axis}-size", "{limit}{size}") }
    }

    for name in ["overflow", "overscroll-behavior"] {
      for letter in ["x", "y"] { pair(edit found, "{name}-{axis}", "{name}-{letter}") }
    }
  }

  found
}

fn pair(edit found: Map<Text, List<Text>>, logical: Str, physical: Str) {
  found.get_or_insert(logical, []).push(physical)
  found.get_or_insert(physical, []).push(logical)
}
