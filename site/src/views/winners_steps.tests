// The samples and the steps that the tests of What wins share.
import test_tabs { BrowserTab, css, open_tab, role }
import ../visits { pick }

pub const column = `<div class="col md lg">Tea</div>`

pub const navbar =
  `<nav id="site" class="navbar"><a class="nav-link active" href="/">Home</a></nav>`

pub const blue = `.col { color: blue }`
pub const red = `.col { color: red }`

// What's `shown` if blue is on the first line, and has no rival.
pub const only_blue = "color | Wins | color: blue | .col line 1"

// The markup's last element is picked.
pub fn open_sheet(lines: [Text], selector: Str = "", markup: Str = column) -> BrowserTab {
  tab = open_tab("/")
  paste_over(tab, "Selector", selector)
  tab.click(role(:tab, "Edit markup"))
  paste_over(tab, "Sample markup", markup)
  tab.click(role(:tab, "Elements"))
  set_sheet(tab, lines)
  pick_last(tab)
  tab
}

pub fn set_sheet(tab: BrowserTab, lines: [Text]) {
  paste_over(tab, "Style sheet", lines.join("\n"))
}

// Typing goes a key at a time, which is too slow for a sheet.
fn paste_over(tab: BrowserTab, field: Str, text: Str) {
  tab.type(field, "")
  if not text.is_empty() { tab.paste(field, text) }
}

pub fn pick_last(tab: BrowserTab) {
  pick(tab, tab.texts(css(".start-tag code")).last() else panic("the sample has an element"))
}

// Every line of every property, from top to bottom.
pub fn shown(tab: BrowserTab) -> Text {
  tab.texts(css(".property :is(h3, .longhands, .role-label, p)")).join(" | ")
}

pub fn winners(tab: BrowserTab) -> List<Text> { tab.texts(css("[data-role=winner] .declaration")) }

pub fn reasons(tab: BrowserTab) -> List<Text> { tab.texts(css("[data-role=loser] .why")) }

pub fn about_yours(tab: BrowserTab) -> Text { tab.texts(css(".about-yours")).join("") }
