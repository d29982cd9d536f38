import test_tabs { BrowserTab, TabStorageArea, css, open_blank_tab, open_tab, wait }
import ./playing { say, win_first_crow }
import ./rules/words { write }

with test_tabs

// A killed browser can lose its latest saves in every area but `:unsent`. This loses them all.
fn kill_and_reopen(tab: BrowserTab) {
  for area in TabStorageArea.all {
    if area == :unsent { continue }
    for key in tab.stored_keys(area) { tab.store(area, key, none, is_heard: false) }
  }

  tab.reload()
}

test "a win outlasts a browser that's killed just after it" {
  tab = open_tab("/")
  win_first_crow(tab)
  kill_and_reopen(tab)
  expect tab.is_visible("The Cheddar is yours!")
}

test "whatever the fox has done, a killed browser gives back the same notebook and hints" {
  set_time_limit(3m)
  crow = Crow.numbered(each(1, 4242))
  moves = each(1..=3)
  tab = open_tab("/?crow={crow.number}")
  say(tab, "O Crow honey")
  if moves >= 2 { tab.click("Ask for a hint") }
  if moves >= 3 { say(tab, write(crow.puzzle().solution)) }

  record = css(".notebook, .told, .reward")
  before = tab.texts(record)
  kill_and_reopen(tab)
  expect tab.texts(record) == before
}

test "the first version's notes are carried on, and one that's given back doesn't return" {
  set_time_limit(2m)
  winning = `["o","elegant","peerless","crow","duchess","empress",`
    + `"your","gaze","be","darker","than","midnight"]`
  notes = `[1,{"speeches":[` + winning + `],"hints":0}],[2,{"speeches":[["o"]],"hints":1}]`
  tab = open_blank_tab()
  tab.store(:local, "flatter-a-crow", `{"notes":[` + notes + `]}`)
  tab.visit("/?crow=1")
  tab.click("Start this crow over")
  tab.click("Give it back")
  tab.reload()
  expect tab.count(css(".entry")) == 0

  tab.visit("/?crow=2")
  say(tab, "O Crow")
  kill_and_reopen(tab)
  expect tab.texts(css(".entry .words")) == ["O Crow", "O"] and tab.count(css(".told p")) == 1
}

const slot_key = "flatter-a-crow"
const notice = "Your saved games couldn’t be read. Their text has been kept in this browser."

const save_with_unknown_word = `{"notes":[[1,{"speeches":[["o","elegant","peerless","crow",`
  + `"duchess","empress","your","gaze","be","darker","than","midnight"]],"hints":0}],`
  + `[2,{"speeches":[["zzz"]],"hints":0}]]}`

// Screen readers announce what's in a live region.
fn has_notice(tab: BrowserTab) -> Bool { tab.count(css("[aria-live]", showing: notice)) == 1 }

fn has_kept(tab: BrowserTab, area: TabStorageArea, text: Str) -> Bool {
  tab.stored_keys(area).any(key => tab.stored(area, key) == text)
}

// Only an open page can store in `:unsent`, so this opens one and then loads it afresh.
fn open_with_save(text: Str?) -> BrowserTab {
  tab = open_tab("/")
  tab.store(:unsent, slot_key, text, is_heard: false)
  tab.reload()
  tab
}

test "a save that can't be read is kept, and the page says so until it's left" {
  tab = open_with_save(save_with_unknown_word)
  expect has_notice(tab)
  say(tab, "O Crow")
  wait(1m)
  expect has_notice(tab) and has_kept(tab, :unsent, save_with_unknown_word)
  tab.reload()
  expect not has_notice(tab) and tab.texts(css(".entry .words")) == ["O Crow"]
}
