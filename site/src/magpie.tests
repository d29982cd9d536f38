import test_tabs { BrowserTab, css, open_tab, wait }
import ./playing {
  call_by, has_offer, narration, pick_call, picture, posed, say, see_her_rules, slot_key,
  start_over, win_first_crow,
}
import ./rules/plain_crow { plain_verdict }
import ./rules/speeches { eighth_win, first_win }

with test_tabs

const first_quirk = "Boasts go before “Crow” and titles after, one title for every boast."

// This also sees text that's hidden from the eye.
fn shows_rules(tab: BrowserTab) -> Bool {
  tab.count(css(".secrets")) > 0 or tab.has_text(css("body"), "one title for every boast")
}

test "a win brings the magpie's offer, and keeps her rules hidden" {
  set_time_limit(2m)
  tab = open_tab("/")
  say(tab, "O Crow Duchess")
  expect not has_offer(tab)
  win_first_crow(tab)
  for _ in 0..2 {
    expect tab.name_of(css(".wedges")) == "3 of 3 wedges"
    expect tab.has_text(css(".reward"), "You took 2 speeches ")
    expect tab.texts(css(".diagram .word")).join(" ") == first_win and tab.is_visible("Next crow")
    expect has_offer(tab) and not shows_rules(tab)
    expect tab.has_text(css(".offer"), "Get all seven right to win a feather.")
    tab.reload()
  }
}

test "an older save gets the offer, which is given up by asking for her rules and confirming" {
  set_time_limit(2m)
  winning = `["o","elegant","peerless","crow","duchess","empress",`
    + `"your","gaze","be","darker","than","midnight"]`
  tab = open_tab("/?crow=1")
  saved = `{"notes":[[1,{"speeches":[["o","crow","duchess"],` + winning + `],"hints":0}]]}`
  tab.store(each(:unsent, :local), slot_key, saved)
  tab.reload()
  expect tab.texts(css(".entry .words")) == [first_win, "O Crow Duchess"]
  expect tab.name_of(css(".wedges")) == "3 of 3 wedges" and has_offer(tab)

  for control in ["See her rules", "Cancel"] { tab.click(control) }
  expect has_offer(tab) and not shows_rules(tab)
  see_her_rules(tab)
  for _ in 0..2 {
    expect shows_rules(tab) and tab.texts(css(".quirk")) == [first_quirk] and not has_offer(tab)
    tab.reload()
  }

  say(tab, "O Crow")
  expect narration(tab).starts_with("A proper compliment!")
  expect tab.texts(css(".entry small"))[0] == "A whole compliment"
  expect tab.name_of(css(".wedges")) == "3 of 3 wedges"
}

const feather_in_list = ".residents li:nth-child(8) .feather"

test "seven right calls earn the feather, but not until she has answered the last" {
  set_time_limit(3m)
  taste = Crow.numbered(8).taste
  tab = open_tab("/?crow=8")
  tab.set_frame_rate(4)
  say(tab, eighth_win)
  tab.click("Accept the dare")
  call_by(tab, taste, 6)
  pick_call(tab, plain_verdict(taste, posed(tab)))
  tab.click("Confirm my call")
  tab.click("Crows")
  expect tab.name_of(css(".residents li:nth-child(8) .wedges")) == "3 of 3 wedges"
  expect tab.count(css(".feather, .score, .secrets")) == 0
  wait(11s)
  expect tab.name_of(css(feather_in_list)) == "The magpie’s feather"
  expect tab.count(css(".residents .feather")) == 1
  tab.click("Close")
  for _ in 0..2 {
    expect tab.texts(css(".score")) == ["7 of 7"] and tab.count(css(".victory .feather")) == 1
    expect tab.count(css(".secrets li")) == 6 and tab.count(css(".entry")) == 1
    tab.reload()
  }

  start_over(tab)
  tab.click("Crows")
  expect tab.count(css(".feather")) == 0
}

test "there's no feather for a fox who asked the wren, and starting over brings a fresh offer" {
  set_time_limit(3m)
  tab = open_tab("/")
  tab.click("Ask for a hint")
  win_first_crow(tab)
  expect tab.name_of(css(".wedges")) == "1 of 3 wedges" and tab.count(css(".gossip button")) == 0
  expect tab.has_text(css(".offer"), "there’s no feather to win")
  tab.click("Accept the dare")
  expect tab.texts(css(".told p")) == [first_quirk]
  call_by(tab, Crow.numbered(1).taste, 7)
  expect tab.texts(css(".score")) == ["7 of 7"] and tab.count(css(".feather")) == 0

  start_over(tab)
  expect picture(tab) == "Miss Pinfeather holds her cheese and eyes the fox."
  win_first_crow(tab)
  expect tab.has_text(css(".offer"), "to win a feather") and tab.count(css(".rounds")) == 0
  expect not shows_rules(tab)
}

test "the magpie comes into the picture with the win, and How to play tells of her" {
  set_time_limit(2m)
  tab = open_tab("/")
  expect tab.count(css(".scene .pied")) == 0
  win_first_crow(tab)
  expect tab.count(css(".scene .pied")) == 1 and tab.count(css(".talking")) == 0
  expect tab.attribute(css(".scene"), "aria-describedby") == "onlooker"
  tab.click("Accept the dare")
  pick_call(tab, :complete)
  tab.click("Confirm my call")
  expect tab.count(css(".talking")) == 1 and tab.count(css(".fox.preening")) == 0
  tab.click("How to play")
  expect tab.is_visible("Take the magpie’s dare")
}
