import test_tabs { BrowserTab, TabStorageArea, open_tab }
import ./playing { win_first_crow }

with test_tabs

// A killed browser can lose its latest saves in every area but `:unsent`. This loses them all.
fn kill_and_reopen(tab: BrowserTab) {
  for area in TabStorageArea.all {
    if area == :unsent { continue }
    for key in tab.stored_keys(area) { tab.store(area, key, none, is_heard: false) }
  }

  tab.reload()
}

test "a win outlasts a browser that's killed just after it" {
  tab = open_tab("/")
  win_first_crow(tab)
  kill_and_reopen(tab)
  expect tab.is_visible("The Cheddar is yours!")
}
