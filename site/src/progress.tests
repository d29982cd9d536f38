import test_tabs { BrowserTab, TabStorageArea, css, open_blank_tab, open_tab, wait }
import ./playing {
  crow_name, field, go_to, make_call, open_dare, posed, say, slot_key, start_over, win_first_crow,
}
import ./rules/speeches { first_win }
import ./rules/words { write }

with test_tabs

// A killed browser can lose its latest saves in every area but `:unsent`. This loses them all.
fn kill_and_reopen(tab: BrowserTab) {
  for area in TabStorageArea.all {
    if area == :unsent { continue }
    for key in tab.stored_keys(area) { tab.store(area, key, none, is_heard: false) }
  }

  tab.reload()
}

test "a win outlasts a browser that's killed just after it" {
  tab = open_tab("/")
  win_first_crow(tab)
  kill_and_reopen(tab)
  expect tab.is_visible("The Cheddar is yours!")
}

test "whatever the fox has done, a killed browser gives back the same notebook and hints" {
  set_time_limit(3m)
  crow = Crow.numbered(each(1, 4242))
  moves = each(1..=3)
  tab = open_tab("/?crow={crow.number}")
  say(tab, "O Crow honey")
  if moves >= 2 { tab.click("Ask for a hint") }
  if moves >= 3 { say(tab, write(crow.puzzle().solution)) }

  record = css(".notebook, .told, .reward")
  before = tab.texts(record)
  kill_and_reopen(tab)
  expect tab.texts(record) == before
}

test "a dare and its calls outlast a browser that's killed" {
  set_time_limit(2m)
  tab = open_dare(1, first_win)
  make_call(tab, :interrupted(1))
  before = (posed(tab), tab.texts(css(".rounds")))
  kill_and_reopen(tab)
  expect (posed(tab), tab.texts(css(".rounds"))) == before
}

test "the first version's notes are carried on, and one that's given back doesn't return" {
  set_time_limit(2m)
  winning = `["o","elegant","peerless","crow","duchess","empress",`
    + `"your","gaze","be","darker","than","midnight"]`
  notes = `[1,{"speeches":[` + winning + `],"hints":0}],[2,{"speeches":[["o"]],"hints":1}]`
  tab = open_blank_tab()
  tab.store(:local, slot_key, `{"notes":[` + notes + `]}`)
  tab.visit("/?crow=1")
  start_over(tab)
  tab.reload()
  expect tab.count(css(".entry")) == 0

  tab.visit("/?crow=2")
  say(tab, "O Crow")
  kill_and_reopen(tab)
  expect tab.texts(css(".entry .words")) == ["O Crow", "O"] and tab.count(css(".told p")) == 1
}

// The other pins run as native code, so this one holds the page's JavaScript to the same crow.
test "a wild crow's game that the first version saved gets the same answers" {
  winning = `"o","dazzling","crow","empress","truly","your","gaze","which","larks","whom","kings",`
    + `"praise","covet","be","sweeter","than","midnight","yet","darker","than","starlight","forever"`
  speeches = `["o","dazzling","crow","duchess"],["o","crow"],["truly"],[` + winning + "]"
  tab = open_tab("/")
  tab.store(:local, slot_key, `{"notes":[[4242,{"speeches":[` + speeches + `],"hints":1}]]}`)
  tab.visit("/?crow=4242")
  expect crow_name(tab) == "Baroness Sootbeak"
  expect tab.texts(css(".plaque .tile")) == ["dazzling", "larks", "kings"]
  expect tab.texts(css(".entry small"))
    == ["She dropped the cheese", "She waited for more", "A whole compliment", "Cut off"]
  expect tab.texts(css(".reward"))
    == ["You took 4 speeches, and the wren takes two wedges for her gossip."]
}

test "two tabs write in the same notebook" {
  (one, other) = (open_tab("/"), open_tab("/"))
  say(one, "O")
  say(other, "your")
  say(one, "O Crow")
  expect other.texts(css(".entry .words")) == ["O Crow", "your", "O"]
}

test "speeches that overlap in two tabs are both kept, and a win in one reaches the other" {
  (one, other) = (open_tab("/"), open_tab("/"))
  opening = "O elegant peerless Crow Duchess Empress your"
  one.type(field, "{opening} gaze is darker than midnight ")
  other.type(field, "{opening} voice is darker than honey ")
  other.click("Speak")
  one.click("Speak")
  one.click("Skip")
  expect one.count(css(".victory")) == 1 and other.count(css(".victory")) == 0
  other.click("Skip")
  for tab in [one, other] {
    expect tab.texts(css(".entry small")) == ["She dropped the cheese", "A whole compliment"]
    expect tab.texts(css(".reward"))
      == ["You took 2 speeches and no hints, and par was 8. That earns every wedge."]
  }
}

test "the game starts afresh if what's saved can't be read" {
  tab = open_tab("/")
  say(tab, "O")
  tab.store(:unsent, slot_key, "rubbish")
  tab.reload()
  say(tab, "O Crow")
  expect tab.texts(css(".entry .words")) == ["O Crow"]
}

const notice = "Your saved games couldn’t be read. Their text has been kept in this browser."

const save_with_unknown_word = `{"notes":[[1,{"speeches":[["o","elegant","peerless","crow",`
  + `"duchess","empress","your","gaze","be","darker","than","midnight"]],"hints":0}],`
  + `[2,{"speeches":[["zzz"]],"hints":0}]]}`

// Screen readers announce what's in a live region.
fn has_notice(tab: BrowserTab) -> Bool { tab.count(css("[aria-live]", showing: notice)) == 1 }

fn has_kept(tab: BrowserTab, area: TabStorageArea, text: Str) -> Bool {
  tab.stored_keys(area).any(key => tab.stored(area, key) == text)
}

// Only an open page can store in `:unsent`, so this opens one and then loads it afresh.
fn open_with_save(text: Str?) -> BrowserTab {
  tab = open_tab("/")
  tab.store(:unsent, slot_key, text, is_heard: false)
  tab.reload()
  tab
}

test "a save that can't be read is kept, and the page says so until it's left" {
  tab = open_with_save(save_with_unknown_word)
  expect has_notice(tab)
  say(tab, "O Crow")
  wait(1m)
  expect has_notice(tab) and has_kept(tab, :unsent, save_with_unknown_word)
  tab.reload()
  expect not has_notice(tab) and tab.texts(css(".entry .words")) == ["O Crow"]
}

type Save = absent | readable | unreadable

fn text_of(save: Save) -> Text? {
  match save {
    :absent => none
    :readable => `{"notes":[[1,{"speeches":[["o"]],"hints":0}]]}`
    :unreadable => save_with_unknown_word
  }
}

test "the notice shows exactly if the save that's in use can't be read" {
  set_time_limit(2m)
  (current, first_version) = (each(Save.all), each(Save.all))
  tab = open_with_save(text_of(current))
  tab.store(:local, slot_key, text_of(first_version))
  tab.store(:local, "flatter-a-crow-drafts", "zzz")
  tab.reload()
  in_use = if current == :absent { first_version } else { current }
  expect has_notice(tab) == (in_use == :unreadable)

  tab.click("Ask for a hint")
  tab.reload()
  expect not has_notice(tab)
  expect has_kept(tab, :unsent, save_with_unknown_word) == (current == :unreadable)
  expect tab.stored(:local, slot_key) == text_of(first_version)
}

test "any kind of damage gets the notice" {
  damaged = each("", "null", `{"notes":[[1,{"speeches":[["o"`, `{"notes":[[1,{"hints":-1}]]}`)
  expect has_notice(open_with_save(damaged))
}

type Move = speech | hint | starting_over

test "no move sets aside a save in silence, even one that was spoiled behind the page's back" {
  set_time_limit(3m)
  (move, is_heard) = (each(Move.all), each(true, false))
  tab = open_tab("/")
  if move == :starting_over { win_first_crow(tab) } else { say(tab, "O") }
  tab.store(:unsent, slot_key, save_with_unknown_word, is_heard: is_heard)
  expect has_notice(tab) == is_heard
  match move {
    :speech => say(tab, "O Crow")
    :hint => tab.click("Ask for a hint")
    :starting_over => start_over(tab)
  }

  expect tab.stored(:unsent, slot_key) != save_with_unknown_word
  expect has_notice(tab) and has_kept(tab, :unsent, save_with_unknown_word)
}

test "the notice follows the fox until it's dismissed, and comes back only for another loss" {
  tab = open_with_save(save_with_unknown_word)
  go_to(tab, "Mrs. Twopenny")
  expect has_notice(tab)
  tab.click("Dismiss")
  tab.click("Ask for a hint")
  expect not has_notice(tab)

  tab.store(:unsent, slot_key, "zzz")
  tab.click("Ask for a hint")
  expect has_notice(tab)
  expect has_kept(tab, :unsent, save_with_unknown_word) and has_kept(tab, :unsent, "zzz")
}

test "the notice is in view however the page is scrolled, and every control can still be used" {
  set_time_limit(2m)
  (width, height) = each((340, 560), (390, 800), (1280, 700))
  tab = open_with_save(save_with_unknown_word)
  tab.resize(width, height)
  for control in ["Ask for a hint", "O", "midnight", "Speak", "Crows", "Close"] {
    box = tab.bounding_box(css("*", text: notice))
    expect box.x >= 0.0 and box.x + box.width <= F64(width)
    expect box.y >= 0.0 and box.y + box.height <= F64(height)
    tab.click(control)
  }
}

test "the game goes on when storage is full" {
  tab = open_tab("/")
  tab.set_storage_full(true)
  say(tab, "O")
  say(tab, "O Crow")
  expect tab.texts(css(".entry .words")) == ["O Crow", "O"]
}

test "play goes on in a browser that has no room to keep the text, and it's left where it is" {
  tab = open_with_save(save_with_unknown_word)
  tab.set_storage_full(true)
  for text in ["O", "O Crow"] { say(tab, text) }
  expect tab.texts(css(".entry .words")) == ["O Crow", "O"]
  expect has_notice(tab) and tab.stored(:unsent, slot_key) == save_with_unknown_word
}
