import test_tabs { BrowserTab, css, role, wait }
import ../visits { open_with }

with test_tabs

const links = `<nav><a class="on"></a><a></a></nav><a class="on"></a><p class="on">`

fn tally(tab: BrowserTab) -> Text { tab.texts(css(".tally")).join("") }

test "moving from right to left narrows the candidates" {
  tab = open_with("nav a.on", links)
  expect tab.texts(css(".left")) == ["1 left", "2 left", "3 left", "8 left"]
  heights = tab.bounding_boxes(css(".bar .sure")).map(box => box.height)
  expect heights.map(height => (height / heights[3] * 8.0).round()) == [1.0, 2.0, 3.0, 8.0]

  tab.click("Start")
  expect tally(tab) == "8 of 8 still in" and tab.is_disabled("Back")
  tab.click("Next")
  expect tally(tab) == "3 of 8 still in"
  tab.press("left")
  expect tab.texts(css(".element[data-standing=just-out] code")) == [`<p class="on">`]
  tab.click(css(".part code", text: "nav"))
  expect tab.texts(css(".narration"))
    == ["Step 3 of 3 needs an ancestor that is a <nav>. 1 drops out."]
  tab.press("left")
  tab.press("right")
  expect tally(tab) == "2 of 8 still in"
}

test "arrow keys in a field, the tabs or the tree don't take a step" {
  tab = open_with("nav a.on", links)
  tab.press_in("Selector", "right")
  tab.press_in(css("[role=tree]"), "right")
  tab.press_in(role(:tab, "Elements"), "right")
  expect tally(tab) == "1 of 8 matches"
}

test "playing takes the steps by itself, until something else is done" {
  tab = open_with("nav a.on", links)
  tab.click("Play the steps")
  wait(1300ms)
  tab.click("Stop")
  wait(2s)
  expect tally(tab) == "3 of 8 still in"

  tab.click("Play the steps")
  tab.type("Selector", "nav a:hover")
  expect tally(tab) == "0 of 8 match, 2 undecided" and tab.is_visible("Play the steps")
  expect tab.texts(css(".left")) == ["2 undecided", "3 undecided", "8 undecided", "8 left"]
  tab.click("Back")
  expect tally(tab) == "3 of 8 still in (3 undecided)"
}
