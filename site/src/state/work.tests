import test_tabs { css, open_tab, wait }
import ../visits { open_copied_link, open_with, set_markup }

with test_tabs

test "each example opens on the element that it's about" {
  tab = open_tab("/")
  expect tab.texts(css("#inspector h2")) == ["a.active out at step 4"]
  expect tab.texts(css(".instead")) == ["But <ul> has no classes."]
  expect tab.texts(css(".narration"))
    == ["Nothing reaches step 5. Step 4 rejected all that was left."]

  var headings = List<Text>()
  for example in examples.all[1..] {
    tab.click("Examples")
    tab.click(example.title)
    headings.append(tab.texts(css("#inspector h2")))
  }

  expect headings == [
    "td.price out at step 4", "<p> out at step 1", "<h2> out at step 3", "a.deep matches",
    "button.button.large.pay matches", "<a> undecided", "a.nav-link.active matches",
  ]
  expect not tab.is_visible("Undo")
}

test "work outlasts a reload, and can be brought back after an example replaces it" {
  tab = open_with("b", "<b></b><b>")
  tab.reload()
  tab.click("Examples")
  tab.click("One space too many")
  tab.click("Undo")
  expect tab.value("Selector") == "b" and tab.texts(css(".tally")) == ["2 of 5 match"]
}

test "work can be brought back after studying an example, without losing edits to that" {
  tab = open_with("b", "<b>")
  tab.click("Examples")
  tab.click("One space too many")
  tab.type("Selector", ".card h2")
  wait(1m)
  tab.click("Undo")
  expect tab.value("Selector") == "b"
  tab.click("Undo")
  expect tab.value("Selector") == ".card h2"
}

type Replacer = example | link | undo

test "whatever replaces the work, all of it can be brought back later" {
  set_time_limit(120s)
  replacer = each(Replacer.example, Replacer.link, Replacer.undo)
  tab = open_with("i", "<i>")
  if replacer == :undo {
    tab.click("Examples")
    tab.click("One space too many")
  }

  tab.type("Selector", "b")
  tab.type("Rival", "#x")
  set_markup(tab, "<b></b><b>")
  match replacer {
    :example => {
      tab.click("Examples")
      tab.click("One space too many")
    }
    :link => tab.visit("/#{link_prefix}{codec.base64(json.encode(work_of(examples.all[1])))}")
    :undo => tab.click("Undo")
  }

  wait(10m)
  expect tab.value("Selector") != "b"
  tab.click("Undo")
  expect tab.value("Selector") == "b" and tab.value("Rival") == "#x"
  expect tab.texts(css(".tally")) == ["2 of 5 match"]
}

test "a link opens the same work elsewhere, and doesn't undo later edits" {
  tab = open_with(".thé", `<b class="thé">`)
  tab.type("Rival", "#x")

  friend = open_copied_link(tab)
  friend.reload()
  expect friend.value("Selector") == ".thé" and friend.texts(css(".tally")) == ["1 of 4 matches"]
  friend.type("Selector", "i")
  friend.reload()
  expect friend.value("Selector") == "i" and friend.value("Rival") == "#x"
}

test "a damaged link is reported" {
  tab = open_tab("/#work=e30")
  expect tab.is_visible("That link is damaged, so it couldn’t be opened.")
  expect tab.value("Selector") == examples.all[0].selector
}

test "a branch that was closed in one sample doesn't hide the next one's elements" {
  tab = open_tab("/")
  tab.press_in(css("[role=tree]"), "home")
  tab.press("left")
  expect tab.count(css(".element")) == 1
  tab.click("Examples")
  tab.click("One space too many")
  expect tab.count(css(".element")) == 7
}

test "the sheet outlasts a reload, and goes with a link and with Undo" {
  set_time_limit(120s)
  text = "a \{\n  content: 'é' }"
  tab = open_tab("/")
  tab.type("Rival", "")
  tab.type("Selector", "")
  set_markup(tab, "")
  tab.type("Style sheet", text)
  tab.reload()
  expect tab.value("Style sheet") == text
  expect open_copied_link(tab).value("Style sheet") == text

  tab.click("Examples")
  tab.click("One space too many")
  expect tab.value("Style sheet") == ""
  tab.click("Undo")
  expect tab.value("Style sheet") == text
}

test "a link from before there were sheets opens with an empty one" {
  tab = open_tab("/")
  tab.type("Style sheet", "a \{ top: 0 }")
  tab.visit("/#{link_prefix}{codec.base64(`{"selector":"b","rival":"","markup":"<b>"}`)}")
  expect tab.value("Selector") == "b" and tab.value("Style sheet") == ""
}

test "a link from before there were widths opens with none" {
  old_work = `{"selector":"b","rival":"","markup":"<b>","sheet":"b {}"}`
  tab = open_tab("/")
  tab.type("Screen width", "375")
  tab.visit("/#{link_prefix}{codec.base64(old_work)}")
  expect tab.value("Style sheet") == `b {}` and tab.value("Screen width") == ""

  // The width was all that had been typed.
  tab.click("Undo")
  expect tab.value("Screen width") == "375"
}
