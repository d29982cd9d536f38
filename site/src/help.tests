import test_tabs { css, open_tab }
import ./playing { draft, pick }

with test_tabs

test "reading the instructions leaves the draft alone" {
  tab = open_tab("/")
  pick(tab, "O Crow")
  tab.click("How to play")
  expect tab.is_visible("Work the tiles")
  tab.press("escape")
  expect not tab.is_visible("Work the tiles") and draft(tab) == "O Crow"
}

test "How to play explains the mumble" {
  tab = open_tab("/")
  tab.click("How to play")
  expect tab.is_visible("Mumble a word")
  expect tab.has_text(css(".help"), "never counts as one of her three words")
}
