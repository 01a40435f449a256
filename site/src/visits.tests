// Steps that many page tests share.
import test_tabs { BrowserTab, css, open_tab, role }

pub fn open_with(selector: Str, markup: Str) -> BrowserTab {
  tab = open_tab("/")
  tab.type("Selector", selector)
  set_markup(tab, markup)
  tab
}

pub fn set_markup(tab: BrowserTab, markup: Str) {
  tab.click(role(:tab, "Edit markup"))
  tab.type("Sample markup", markup)
  tab.click(role(:tab, "Elements"))
}

pub fn pick(tab: BrowserTab, start_tag: Str) { tab.click(css(".start-tag code", text: start_tag)) }

// Presses Copy link, and opens that link in another browser.
pub fn open_copied_link(tab: BrowserTab) -> BrowserTab {
  tab.click("Copy link")
  (_, fragment) = (tab.copied() else "").cut('#')
  open_tab("/#{fragment else ""}", browser: "friend")
}
