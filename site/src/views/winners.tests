import test_tabs { BrowserTab, css, open_tab }
import ../visits { open_with, pick, set_markup }

with test_tabs

const link = `<a class="nav-link active" href="/">`
const markup = `<nav id="site" class="navbar">` + link + "Home</a></nav>"

fn open_sheet(lines: [Text], selector: Str = "") -> BrowserTab {
  tab = open_with(selector, markup)
  set_sheet(tab, lines)
  pick(tab, link)
  tab
}

fn set_sheet(tab: BrowserTab, lines: [Text]) { tab.type("Style sheet", lines.join("\n")) }

// Every line of every property, from top to bottom.
fn shown(tab: BrowserTab) -> Text {
  tab.texts(css(".property :is(h3, .longhands, .role-label, p)")).join(" | ")
}

fn winners(tab: BrowserTab) -> List<Text> { tab.texts(css("[data-role=winner] .declaration")) }

fn reasons(tab: BrowserTab) -> List<Text> { tab.texts(css("[data-role=loser] .why")) }

test "yours loses one property to !important, and wins another on IDs" {
  set_time_limit(120s)
  tab = open_sheet(
    [`.nav-link { color: white !important; padding: 8px }`, `#site a.active { margin: 0 }`],
    selector: `#site .nav-link { color: red; padding: 0 }`,
  )

  expect shown(tab)
    == [
      "color",
      "Wins | color: white !important | .nav-link line 1",
      "Loses | color: red yours | #site .nav-link Selector | Loses to !important.",
      "padding",
      "Wins | padding: 0 yours | #site .nav-link Selector",
      "Loses | padding: 8px | .nav-link line 1 | Loses on IDs, 1 to 0: 1-1-0 against 0-1-0.",
      "margin",
      "Wins | margin: 0 | #site a.active line 2",
    ].join(" | ")
  expect tab.is_visible(
    "Values aren’t checked. Inherited styles and the browser’s own aren’t counted."
  )
}

test "the style attribute beats any rule that's no more important" {
  set_time_limit(120s)
  tab = open_sheet([`#site a { color: red }`])
  set_markup(tab, markup.replace("href", `style="color: gray" href`))
  expect shown(tab).starts_with("color | Wins | color: gray | the style attribute | Loses")
  expect reasons(tab) == ["Loses to the style attribute."]
  set_sheet(tab, [`#site a { color: red !important }`])
  expect winners(tab) == ["color: red !important"] and reasons(tab) == ["Loses to !important."]
  set_markup(tab, markup.replace("href", `style="color: gray !important" href`))
  expect winners(tab) == ["color: gray !important"]
  expect reasons(tab) == ["Loses to the style attribute."]
}

test "yours keeps its place in the sheet, or else comes last" {
  set_time_limit(120s)
  tab = open_sheet(
    [`.active { color: red }`, `.nav-link { color: blue }`],
    selector: `.active{color:red}`,
  )
  expect shown(tab)
    == [
      "color",
      "Wins | color: blue | .nav-link line 2",
      "Loses | color: red yours | .active line 1 | Loses to the later declaration.",
    ].join(" | ")
  expect tab.texts(css(".about-yours")) == ["Yours is at line 1."]

  set_sheet(tab, [`.nav-link { color: blue }`])
  expect winners(tab) == ["color: red"]
  expect tab.texts(css(".about-yours"))
    == ["Yours isn’t in the style sheets, so it’s taken to come last."]

  tab.type("Selector", "")
  set_markup(tab, `<style>.active { color: green }</style>` + markup)
  pick(tab, link)
  expect shown(tab).starts_with("color | Wins | color: green | .active line 1 of <style> 1 | Loses")
  expect reasons(tab) == ["Loses to the later declaration."] and tab.count(css(".about-yours")) == 0
}

test "layers come before specificity, and are reversed by !important" {
  set_time_limit(120s)
  lines: List<Text> = [
    `@layer base, theme;`,
    `@layer theme { a { color: blue } }`,
    `@layer base { #site a { color: red } }`,
  ]

  tab = open_sheet(lines)
  expect shown(tab).starts_with("color | Wins | color: blue | a line 2, @layer theme | Loses")
  expect reasons(tab) == ["Loses on its layer: a later layer beats an earlier one."]
  more = lines + [`* { color: green }`]
  set_sheet(tab, more)
  expect winners(tab) == ["color: green"]
  expect reasons(tab)[0] == "Loses on its layer: rules outside a layer beat those inside it."
  var important = more.join("\n")
  for name in ["blue", "red", "green"] { important = important.replace(name, "{name} !important") }
  set_sheet(tab, [important])
  expect winners(tab) == ["color: red !important"]
  expect reasons(tab) == [
    "Loses on its layer: among important declarations, an earlier layer beats a later one.",
    "Loses on its layer: among important declarations, rules inside a layer beat those outside it.",
  ]
}

test "a shorthand competes for each longhand" {
  set_time_limit(120s)
  lines: List<Text> = [
    `.nav-link { background-color: red; margin-top: 4px }`,
    `#site a { background: none }`,
    `a { margin: 0 }`,
  ]

  tab = open_sheet(lines)
  expect tab.texts(css(".property h3")) == [
    "background-color",
    "part of background",
    "margin-right, margin-bottom, margin-left",
    "margin-top",
  ]
  expect winners(tab) == ["background: none", "background: none", "margin: 0", "margin-top: 4px"]
  expect reasons(tab) == [
    "Loses on IDs, 1 to 0: 1-0-1 against 0-1-0.",
    "Loses on classes, 1 to 0: 0-1-0 against 0-0-1. It loses only margin-top.",
  ]

  set_sheet(tab, lines + [`#site a { margin-inline-start: 1px }`])
  expect shown(tab).contains(
    [
      "margin-right, margin-bottom, margin-left undecided",
      "Applies | margin: 0 | a line 3 | unless",
      "May win | margin-inline-start: 1px | #site a line 4",
      "Depends on the text’s direction and writing mode.",
    ].join(" | ")
  )
}

test "the best certain declaration applies unless an undecided one beats it" {
  set_time_limit(120s)
  lines: List<Text> = [
    `.nav-link { color: blue }`,
    `a:focus { color: black }`,
    `.nav-link:hover { color: red }`,
    `@media print { .active { color: gray } a { color: tan } }`,
  ]

  tab = open_sheet(lines)
  expect shown(tab)
    == [
      "color undecided",
      "Applies | color: blue | .nav-link line 1 | unless",
      "May win | color: black | a:focus line 2 | Depends on :focus.",
      "May win | color: red | .nav-link:hover line 3 | Depends on :hover.",
      "May win | color: gray | .active line 4 | Depends on @media print.",
      "Loses | color: tan | a line 4 | Loses on classes, 1 to 0: 0-1-0 against 0-0-1.",
    ].join(" | ")

  set_sheet(tab, lines + [`#site a { color: green }`])
  outright = shown(tab)
  expect winners(tab) == ["color: green"] and reasons(tab).size == 5
  set_sheet(tab, lines + [`#site a { color: green }`, `#site a::before { color: pink }`])
  expect shown(tab) == outright

  set_sheet(tab, lines[1..2])
  expect shown(tab)
    .starts_with("color undecided | Nothing is sure to set it, but these may: | May win")
}

test "a nested rule has the score of its heaviest parent" {
  set_time_limit(120s)
  rival = `.navbar a.nav-link.active { color: blue }`
  tab = open_sheet([`.navbar, #other { .active { color: red } }`, rival])
  expect shown(tab)
    .starts_with("color | Wins | color: red | .active nested in .navbar, #other line 1")
  expect reasons(tab) == ["Loses on IDs, 1 to 0: 1-1-0 against 0-3-1."]
  set_sheet(tab, [`.navbar { .active { color: red } }`, rival])
  expect winners(tab) == ["color: blue"]
  expect reasons(tab) == ["Loses on classes, 3 to 2: 0-3-1 against 0-2-0."]
}

test "what's left out is listed and the rest is read, also after a reload and from a link" {
  set_time_limit(120s)
  tab = open_sheet([
    `@import "x.css";`,
    `a..b { color: red !important }`,
    `@keyframes k { to { color: pink } }`,
    `a { content: "}"; COLOR: blue ! IMPORTANT }`,
    `#site a { color: green }`,
  ])

  tab.click("Copy link")
  (_, fragment) = (tab.copied() else "").cut('#')
  before = shown(tab)
  expect before
    == [
      "color",
      "Wins | color: blue !important | a line 4",
      "Loses | color: green | #site a line 5 | Loses to !important.",
      "content",
      `Wins | content: "}" | a line 4`,
    ].join(" | ")
  expect tab.texts(css(".left-out .origin")) == ["line 1", "line 2"]

  tab.reload()
  for other in [tab, open_tab("/#{fragment else ""}", browser: "friend")] {
    pick(other, link)
    expect shown(other) == before and other.texts(css(".left-out .origin")) == ["line 1", "line 2"]
  }
}

test "the page says when yours plays no part" {
  set_time_limit(120s)
  tab = open_sheet([`@scope (nav) { a { top: 0 } }`], selector: `a { top: 0 }`)
  expect tab.texts(css(".about-yours"))
    == ["Yours is at line 1. That part of the sheet was left out."]
  expect tab.is_visible("Nothing that was read sets a property on it.")
  tab.type("Selector", `b { top: 0 }`)
  expect tab.has_text(css(".about-yours"), "It sets nothing on this element.")
}

test "a long list of losers is cut short, but never of yours" {
  set_time_limit(120s)
  lines = List.filled_by(20, number => "a \{ top: {number} }") + [`#site a { top: auto }`]
  tab = open_sheet(lines, selector: `a { top: 15 }`)
  expect tab.texts(css("[data-role=loser] .declaration"))[5..] == ["top: 5", "top: 15"]
  tab.click("Show more of the 20 that lose")
  expect reasons(tab).size == 20
}

test "the example shows several ways to lose, and fits a phone" {
  set_time_limit(120s)
  tab = open_tab("/")
  tab.resize(360, 740)
  tab.click("Examples")
  tab.click("It matches, and still loses")
  expect reasons(tab) == [
    "Loses to !important.",
    "Loses to the style attribute. It loses only padding-top.",
    "Loses on its layer: rules outside a layer beat those inside it.",
    "Loses to the later declaration.",
  ]
  expect tab.count(css("[data-role=threat]")) == 2 and tab.count(css(".left-out li")) == 1

  long = "x".repeat(90)
  set_sheet(tab, ["@import '{long}'; @layer {long} \{ a, .{long} \{ --{long}: {long} } }"])
  expect not tab.overflows_horizontally(css("html"))
    and not tab.overflows_horizontally(css("#winners"))
}

test "the notice says where each thing is, in the markup too" {
  set_time_limit(120s)
  tab = open_sheet([`a { top: 0 }`], selector: `a..b { top: 1 }`)
  set_markup(tab, "<style>\n\n@import 'a';</style>\n<link rel=stylesheet href=b><a style='top 2'>")
  pick(tab, `<a style="top 2">`)
  expect tab.texts(css(".left-out .origin"))
    == ["Selector", "line 3 of <style> 1", "line 4 of the markup", "the style attribute"]
  expect winners(tab) == ["top: 0"]
}

const column = `<div class="col md lg">`

const grid: List<Text> = [
  `.col { width: 100% }`,
  `@media (min-width: 768px) { .md { width: 50% } }`,
  `@media (min-width: 992px) { .lg { width: 25% } }`,
]

fn open_column(lines: [Text], selector: Str = "", before: Str = "") -> BrowserTab {
  tab = open_with(selector, "{before}{column}Tea</div>")
  set_sheet(tab, lines)
  pick(tab, column)
  tab
}

fn winners_at(tab: BrowserTab, width: Int) -> List<Text> {
  tab.type("Screen width", "{width}")
  winners(tab)
}

fn failures(tab: BrowserTab) -> List<Text> { tab.texts(css("[data-role=ruled_out] .why")) }

fn about_width(tab: BrowserTab) -> Text { tab.texts(css("#about-width")).join("") }

test "a width settles the breakpoints" {
  set_time_limit(120s)
  tab = open_column(grid)
  undecided = shown(tab)
  expect tab.value("Screen width") == "" and undecided.starts_with("width undecided | Applies")
  expect about_width(tab) == "Give one in CSS pixels to settle @media."

  expect winners_at(tab, 767) == ["width: 100%"] and reasons(tab).is_empty()
  expect tab.texts(css("[data-role=ruled_out] .origin")) == ["line 2", "line 3"]
  expect about_width(tab) == "The sample is taken to be on a screen 767 pixels wide."

  tab.type("Screen width", "768")
  expect shown(tab)
    == [
      "width",
      "Wins | width: 50% | .md line 2",
      "Loses | width: 100% | .col line 1 | Loses to the later declaration.",
      "Doesn’t apply | width: 25% | .lg line 3 | At this width, @media (min-width: 992px) fails.",
    ].join(" | ")

  expect winners_at(tab, 992) == ["width: 25%"] and failures(tab).is_empty()
  expect reasons(tab) == ["Loses to the later declaration.", "Loses to the later declaration."]
  tab.type("Screen width", "")
  expect shown(tab) == undecided
}

test "yours is listed where it doesn't apply, though nothing else sets its property" {
  set_time_limit(120s)
  tab = open_column(
    [`@media (max-width: 767.98px) { .col { color: red } }`],
    selector: `.col { color: red }`,
  )

  tab.type("Screen width", "767")
  expect shown(tab) == "color | Wins | color: red yours | .col line 1"
  tab.type("Screen width", "768")
  expect shown(tab)
    == [
      "color | No declaration of it applies at this width.",
      "Doesn’t apply | color: red yours | .col line 1",
      "At this width, @media (max-width: 767.98px) fails.",
    ].join(" | ")
}

test "a width settles an @media that's nested in a rule, in rems" {
  set_time_limit(120s)
  tab = open_column([`.col { display: none; @media (width >= 48rem) { display: flex } }`])
  expect winners_at(tab, 767) == ["display: none"]
  expect winners_at(tab, 768) == ["display: flex"]
}

test "print never applies, however important, and a range has two ends" {
  set_time_limit(120s)
  tab = open_column([
    `.col { color: black }`,
    `@media print { .col { color: gray !important } }`,
    `@media only screen and (400px <= width < 800px) { .col { color: blue } }`,
  ])

  for (width, color) in [(399, "black"), (400, "blue"), (799, "blue"), (800, "black")] {
    expect winners_at(tab, width) == ["color: {color}"]
    expect shown(tab).contains(
      "Doesn’t apply | color: gray !important | .col line 2 | At this width, @media print fails."
    )
  }
}

test "not, or and commas are read as in a browser" {
  set_time_limit(120s)
  tab = open_column([
    `.col { color: black }`,
    `@media not all and (min-width: 640px) { .col { color: red } }`,
    `@media print, (min-width: 1200px) { .col { color: green } }`,
    `@media (width: 700px) or (width: 50em) { .col { color: tan } }`,
  ])

  for (width, color) in [
    (639, "red"), (640, "black"), (700, "tan"), (800, "tan"), (1200, "green"),
  ] {
    expect winners_at(tab, width) == ["color: {color}"]
  }
}

test "a <style>'s media counts too, and the condition that fails is the one that's named" {
  set_time_limit(120s)
  tab = open_column(
    [`.col { color: black }`],
    before: `<style media="(min-width: 600px)">@media (max-width: 900px) { .col { color: red } }</style>`,
  )

  expect winners_at(tab, 600) == ["color: red"] and winners_at(tab, 900) == ["color: red"]
  expect winners_at(tab, 599) == ["color: black"]
  expect failures(tab) == [`At this width, <style media="(min-width: 600px)"> fails.`]
  expect winners_at(tab, 901) == ["color: black"]
  expect failures(tab) == ["At this width, @media (max-width: 900px) fails."]
}

test "anything but a whole number from 1 to 100,000 counts as empty, and the page says so" {
  set_time_limit(120s)
  tab = open_column(grid)
  undecided = shown(tab)
  for typed in ["0", "768.5", "100001", "wide"] {
    expect winners_at(tab, 100_000) == ["width: 25%"]
    tab.type("Screen width", typed)
    expect shown(tab) == undecided and tab.value("Screen width") == typed
    expect about_width(tab).starts_with("The screen’s width isn’t being used.")
  }
}

test "a long list of what doesn't apply is cut short, but never of yours, and fits a phone" {
  set_time_limit(480s)
  lines = List.filled_by(20, n => "@media {"x".repeat(90)} \{ @layer l \{ div \{ top: {n} } } }")
  tab = open_column(lines, selector: `div { top: 15 }`)
  tab.resize(360, 740)
  tab.type("Screen width", "375")
  expect tab.texts(css("[data-role=ruled_out] .origin"))[5..]
    == ["line 6, @layer l", "line 16, @layer l"]
  tab.click("Show more of the 20 that don’t apply")
  expect failures(tab).size == 20 and not tab.overflows_horizontally(css("#winners"))
}

test "the width outlasts a reload, and goes with a link and with Undo" {
  set_time_limit(120s)
  tab = open_column(grid)
  tab.type("Screen width", "768")
  tab.click("Copy link")
  (_, fragment) = (tab.copied() else "").cut('#')
  tab.reload()
  for other in [tab, open_tab("/#{fragment else ""}", browser: "friend")] {
    pick(other, column)
    expect other.value("Screen width") == "768" and winners(other) == ["width: 50%"]
  }

  tab.click("Examples")
  tab.click("It matches, and still loses")
  expect tab.value("Screen width") == "" and tab.count(css("[data-role=threat]")) == 2
  tab.click("Undo")
  pick(tab, column)
  expect tab.value("Screen width") == "768" and winners(tab) == ["width: 50%"]
}

const blue = `.col { color: blue }`
const red = `.col { color: red }`
const only_blue = "color | Wins | color: blue | .col line 1"

fn about_yours(tab: BrowserTab) -> Text { tab.texts(css(".about-yours")).join("") }

test "yours is in no contest if a slip has swallowed it" {
  set_time_limit(120s)
  tab = open_column(["{blue};", red], selector: red)
  expect shown(tab) == only_blue
  expect about_yours(tab) == "Yours is at line 2, but a slip on line 1 has swallowed it."
  set_sheet(tab, [blue, "\u{feff}{red}"])
  expect shown(tab) == only_blue
  expect about_yours(tab) == "Yours is at line 2, but a slip on line 2 has swallowed it."
}

test "each common slip is named when it has swallowed yours" {
  set_time_limit(120s)
  tab = open_column([], selector: red)
  for slip in [
    `// note`,
    `}`,
    `/* note`,
    `@import "a.css"`,
    `.a { content: 'x }`,
    `.a { color: rgb(0,0,0 }`,
  ] {
    set_sheet(tab, [blue, slip, red])
    expect shown(tab) == only_blue
    expect about_yours(tab)
      .starts_with("Yours is at line 3, but a slip on line 2 has swallowed it.")
  }
}

test "a comment or a longer selector isn't a swallowed copy, and a sound copy still competes" {
  set_time_limit(120s)
  comes_last = "Yours isn’t in the style sheets, so it’s taken to come last."
  tab = open_column([blue, "/* {red} */"], selector: red)
  expect about_yours(tab) == comes_last and winners(tab) == ["color: red"]
  set_sheet(tab, [blue, "// note", ".nav {red}"])
  expect about_yours(tab) == comes_last and winners(tab) == ["color: red"]

  set_sheet(tab, ["{blue};", red, red])
  expect shown(tab).starts_with("color | Wins | color: red yours | .col line 3 | Loses")
  expect about_yours(tab) == "Yours is at line 3."
  set_sheet(tab, ["\u{feff}{red}", blue])
  expect winners(tab) == ["color: blue"] and reasons(tab) == ["Loses to the later declaration."]
  expect about_yours(tab) == "Yours is at line 1."
}

fn left_out(tab: BrowserTab) -> List<Text> { tab.texts(css(".left-out li")) }

fn still_read(tab: BrowserTab) -> List<Text> { tab.texts(css(".still-read li")) }

test "a declaration with a stray colon or ! is dropped, with a notice" {
  set_time_limit(120s)
  tab = open_column([blue, ".col \{ color: red", "background: tan; top: 0 }"])
  expect shown(tab) == "{only_blue} | top | Wins | top: 0 | .col line 3"
  expect tab.texts(css(".left-out .origin")) == ["line 2"]
  expect tab.has_text(css(".left-out"), "a semicolon is probably missing")

  set_sheet(tab, [blue])
  tab.type("Selector", `.col { color: red !importnat }`)
  expect shown(tab) == only_blue and tab.texts(css(".left-out .origin")) == ["Selector"]
  expect tab.has_text(css(".left-out"), "misspelled")

  tab.type("Selector", "")
  set_markup(tab, `<div class="col" style="color: red background: tan">Tea</div>`)
  expect shown(tab) == only_blue and tab.texts(css(".left-out .origin")) == ["the style attribute"]
}

test "a stray colon or ! gets a notice even where a browser keeps the declaration" {
  set_time_limit(120s)
  tab = open_column([`.col { --gap: 4px color: red; top: var(--x) left: 0 }`])
  expect tab.texts(css(".property h3")) == ["top", "--gap"]
  expect winners(tab) == ["top: var(--x) left: 0", "--gap: 4px color: red"]
  expect tab.texts(css(".still-read code")) == ["--gap: 4px color: red", "top: var(--x) left: 0"]
  expect left_out(tab).is_empty()

  set_sheet(tab, [`.col { --a: 1 !importnat; top: var(--x) !importnat; left: 0 }`])
  expect tab.texts(css(".property h3")) == ["left"] and still_read(tab).is_empty()
  expect tab.texts(css(".left-out code")) == ["--a: 1 !importnat", "top: var(--x) !importnat"]

  set_sheet(tab, [`.col { content: "a: b!"; background: url(data:x); color: red ! IMPORTANT }`])
  expect winners(tab) == ["background: url(data:x)", "color: red !important", `content: "a: b!"`]
  expect left_out(tab).is_empty() and still_read(tab).is_empty()
}

test "a brace that's never closed gets a notice, and yours is said to be inside it" {
  set_time_limit(120s)
  tab = open_column([blue, ".nav \{ margin: 0;", red])
  expect shown(tab) == only_blue and tab.texts(css(".still-read .origin")) == ["line 2"]
  expect tab.texts(css(".still-read code")) == [".nav \{"]

  tab.type("Selector", red)
  expect shown(tab) == only_blue
  expect about_yours(tab)
    == "Yours is at line 3. It sets nothing on this element. It’s inside the block whose \{ on line 2 is never closed."

  set_sheet(tab, [blue, ".col \{ color: red"])
  expect winners(tab) == ["color: red"] and about_yours(tab) == "Yours is at line 2."
  tab.type("Selector", "")
  expect winners(tab) == ["color: red"] and tab.texts(css(".still-read .origin")) == ["line 2"]
}

test "the places of four copies of yours are named, and any others are marked all the same" {
  tab = open_column(List.filled(4, Text(red)), selector: red)
  expect about_yours(tab) == "Yours is at line 1, line 2, line 3 and line 4."
  set_sheet(tab, List.filled(5, Text(red)))
  expect about_yours(tab) == "Yours is at line 1, line 2, line 3, line 4 and elsewhere."
  expect tab.texts(css("[data-role=winner] .origin")) == ["line 5"]
  expect tab.texts(css(".contender .badge")) == List.filled(5, Text("yours"))
}

test "what's nested in yours is left out if yours is in no sheet" {
  tab = open_column(
    [],
    selector: `.col { color: red; b { top: 0 } @media print { top: 1px } left: 0 }`,
  )
  expect winners(tab) == ["color: red", "left: 0"]
  expect tab.texts(css(".property h3")) == ["color", "left"]
  expect tab.texts(css(".left-out li > *")) == [
    "b",
    "Selector",
    "A nested rule is only read in a style sheet.",
    "@media print",
    "Selector",
    "An at-rule is only read in a style sheet.",
  ]
}

test "each thing that's left out has its own reason" {
  tab = open_column([
    blue,
    `.col { color:: red }`,
    `.col { color: red !important top: 0 }`,
    `.col { --a: 1 .b { top: 0 } }`,
    `@layer a b { .col { color: red } }`,
  ])

  expect shown(tab) == only_blue + ` | --a | Wins | --a: 1 .b { top: 0 } | .col line 4`
  expect tab.texts(css(".left-out .origin")) == ["line 2", "line 3", "line 4", "line 5"]
  expect tab.texts(css(".left-out small")) == [
    "Its value starts with a colon, which is probably one too many.",
    "Something follows !important, so a semicolon is probably missing.",
    "It’s read as the value of --a.",
    "It doesn’t name its layer as a browser requires.",
  ]
}

test "a quote that's never closed in Selector gets a notice there, and another among the winners" {
  unclosed = `.col { content: "x } p { top: 0 }`
  tab = open_column([], selector: unclosed)
  expect tab.texts(css(".blueprint .notice"))
    == ["Only .col was read. This field also holds a later or a nested rule, which was left out."]
  expect tab.count(css(".property")) == 0
  expect tab.texts(css(".left-out li > *")) == [
    `content: "x } p { top: 0 }`,
    "Selector",
    "A bracket, a quote or a comment in it is unmatched, and may swallow what follows.",
  ]

  tab.type("Selector", unclosed + `" }`)
  expect tab.count(css(".blueprint .notice")) == 0 and left_out(tab).is_empty()
  expect winners(tab) == [`content: "x } p { top: 0 }"`]
}

test "long lists of what could win and of properties are cut short, but never of yours" {
  lines = List.filled_by(8, number => ".col:hover \{ top: {number + 1}px }")
  tab = open_column(lines, selector: lines[7])
  threats = css("[data-role=threat] .declaration")
  expect tab.texts(threats) == [1, 2, 3, 4, 5, 6, 8].map(pixels => "top: {pixels}px")
  tab.click("Show more of the 8 that could win")
  expect tab.texts(threats) == [1, 2, 3, 4, 5, 6, 7, 8].map(pixels => "top: {pixels}px")

  tab.type("Selector", "")
  set_sheet(tab, [".col \{ {List.filled_by(31, number => "--p{number}: 0;").join(" ")} }"])
  expect tab.count(css(".property")) == 30
  tab.click("Show more of the 31 properties")
  expect tab.count(css(".property")) == 31
}

test "each long list of notices is cut short by itself" {
  imports = List.filled_by(7, number => "@import \"{number + 1}.css\";")
  tab = open_column(imports + List.filled(7, Text("@layer \{")) + [blue])
  expect winners(tab) == ["color: blue"]
  expect tab.texts(css(".contender .origin"))[0].starts_with("line 15, @layer")
  expect tab.texts(css(".left-out :is(b, .origin, button)"))
    == ["Left out of the contest"]
      + [1, 2, 3, 4, 5, 6].map(line => "line {line}")
      + ["Show more of the 7 left out"]
  expect tab.texts(css(".still-read :is(b, .origin, button)"))
    == ["Still read, but likely a slip"]
      + [8, 9, 10, 11, 12, 13].map(line => "line {line}")
      + ["Show more of the 7 likely slips"]

  tab.click("Show more of the 7 left out")
  expect left_out(tab).size == 7 and still_read(tab).size == 6
}

test "a slip in a <style> can swallow yours too" {
  tab = open_column([blue], selector: red, before: "<style>\n// note\n{red}\n</style>")
  expect shown(tab) == only_blue
  expect about_yours(tab)
    == "Yours is at line 3 of <style> 1, but a slip on line 2 of <style> 1 has swallowed it."
}

test "a doubt about a custom element is traced both in the inspector and among the winners" {
  tab = open_with("p:is(:disabled ~ *)", "<x-a></x-a><x-b></x-b><p>Tea</p>")
  set_sheet(tab, [`p { color: blue }`, `:disabled ~ p { color: red }`])
  pick(tab, "<p>")
  expect tab.texts(css("#inspector h2")) == ["<p> undecided"]
  expect tab.texts(css("#inspector .reason")) == [
    "A script could make the custom element <x-b> or <x-a> a form control, so :disabled and :enabled are undecided on it.",
  ]
  expect shown(tab)
    == [
      "color undecided",
      "Applies | color: blue | p line 1 | unless",
      "May win | color: red | :disabled ~ p line 2 | Depends on :disabled.",
    ].join(" | ")
}
