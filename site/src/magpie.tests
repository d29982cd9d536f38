import test_tabs { BrowserTab, css, open_tab }
import ./playing { first_win, narration, say, win_first_crow }

with test_tabs

const first_quirk = "Boasts go before “Crow” and titles after, one title for every boast."

fn has_offer(tab: BrowserTab) -> Bool { tab.count(css(".offer")) == 1 }

// This also sees text that's hidden from the eye.
fn shows_rules(tab: BrowserTab) -> Bool {
  tab.count(css(".secrets")) > 0 or tab.has_text(css("body"), "one title for every boast")
}

test "a win brings the magpie's offer, and keeps her rules hidden" {
  set_time_limit(2m)
  tab = open_tab("/")
  say(tab, "O Crow Duchess")
  expect not has_offer(tab)
  win_first_crow(tab)
  for _ in 0..2 {
    expect tab.name_of(css(".wedges")) == "3 of 3 wedges"
    expect tab.has_text(css(".reward"), "You took 2 speeches ")
    expect tab.texts(css(".diagram .word")).join(" ") == first_win and tab.is_visible("Next crow")
    expect has_offer(tab) and not shows_rules(tab)
    expect tab.has_text(css(".offer"), "Get all seven right to win a feather.")
    tab.reload()
  }
}

test "an older save gets the offer, which is given up by asking for her rules and confirming" {
  set_time_limit(2m)
  winning = `["o","elegant","peerless","crow","duchess","empress",`
    + `"your","gaze","be","darker","than","midnight"]`
  tab = open_tab("/?crow=1")
  saved = `{"notes":[[1,{"speeches":[["o","crow","duchess"],` + winning + `],"hints":0}]]}`
  tab.store(each(:unsent, :local), "flatter-a-crow", saved)
  tab.reload()
  expect tab.texts(css(".entry .words")) == [first_win, "O Crow Duchess"]
  expect tab.name_of(css(".wedges")) == "3 of 3 wedges" and has_offer(tab)

  for control in ["See her rules", "Cancel"] { tab.click(control) }
  expect has_offer(tab) and not shows_rules(tab)
  for control in ["See her rules", "Give up the dare"] { tab.click(control) }
  for _ in 0..2 {
    expect shows_rules(tab) and tab.texts(css(".quirk")) == [first_quirk] and not has_offer(tab)
    tab.reload()
  }

  say(tab, "O Crow")
  expect narration(tab).starts_with("A proper compliment!")
  expect tab.texts(css(".entry small"))[0] == "A whole compliment"
  expect tab.name_of(css(".wedges")) == "3 of 3 wedges"
}

test "a question that's left open can't give up the dare of a later game" {
  set_time_limit(2m)
  (tab, other) = (open_tab("/"), open_tab("/"))
  win_first_crow(tab)
  tab.click("See her rules")
  for control in ["Start this crow over", "Give it back"] { other.click(control) }
  win_first_crow(other)
  expect not tab.is_visible("Give up the dare") and has_offer(tab)
}
