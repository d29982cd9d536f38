import test_tabs { BrowserTab, css, open_blank_tab, open_tab, wait }
import ./playing { draft, field, go_to, narration, pick, say, slot_key, win_first_crow }

with test_tabs

fn crow_name(tab: BrowserTab) -> Text { tab.texts(css(".plaque h2")).join("") }

test "each resident falls for a speech that was worked out by hand" {
  set_time_limit(3m)
  (number, speech) = each(
    (
      2,
      "your gaze is sweeter than honey yet darker than midnight and brighter than starlight yet sweeter than honey",
    ),
    (3, "O elegant dazzling Crow Duchess Empress your plumage is darker than midnight"),
    (
      4,
      "O elegant peerless Crow Duchess truly surely your voice is sweeter than honey forever indeed",
    ),
    (5, "your gaze is darker and brighter than starlight and midnight O Crow Empress"),
    (6, "O elegant Crow your voice which larks whom kings praise envy is darker than honey"),
    (
      7,
      "O peerless elegant Crow Duchess Empress Princess Duchess your voice is far sweeter than honey yet far far darker than midnight",
    ),
    (
      8,
      "O elegant Crow Princess truly your voice which poets whom kings envy covet is sweeter than starlight yet darker than honey amen",
    ),
  )

  tab = open_tab("/?crow={number}")
  say(tab, speech)
  expect tab.name_of(css(".victory .wedges")) == "3 of 3 wedges"
  expect tab.attribute("Next crow", "href") == "?crow={number % 8 + 1}"
}

test "a win leads on to the next crow, who has a notebook of her own" {
  tab = open_tab("/")
  win_first_crow(tab)
  expect crow_name(tab) == "Miss Pinfeather"
  tab.click("Next crow")
  expect crow_name(tab) == "Mrs. Twopenny" and draft(tab) == ""
  expect tab.texts(css(".tally")) == ["0 speeches · par 12"]
  tab.back()
  expect tab.is_visible("The Cheddar is yours!")
  expect crow_name(open_tab("/")) == "Mrs. Twopenny"
}

test "the list of crows shows the wedges won from each, and goes to the one that's chosen" {
  tab = open_tab("/")
  tab.click("Ask for a hint")
  win_first_crow(tab)
  tab.click("Crows")
  expect tab.name_of(css(".residents li:nth-child(1) .wedges")) == "1 of 3 wedges"
  expect tab.name_of(css(".residents li:nth-child(2) .wedges")) == "0 of 3 wedges"
  tab.click(css(".residents .name", text: "Professor Quill"))
  expect crow_name(tab) == "Professor Quill" and tab.count(css(".residents")) == 0
}

test "a wild crow's address gives a friend the same crow" {
  tab = open_tab("/")
  tab.click("Crows")
  tab.click(each("A wild crow", "Today’s crow"))
  expect tab.has_text(css(".rumor"), "stranger")
  friend = open_tab(tab.address(), browser: "friend")
  expect friend.texts(css(".plaque")) == tab.texts(css(".plaque"))
}

test "today’s crow is the one for the player’s own date" {
  // The tests' clock starts at 09:00 UTC on March 1, when it's still February in Honolulu.
  (zone, number) = each(("Europe/London", 20270301), ("Pacific/Honolulu", 20270228))
  tab = open_blank_tab()
  tab.set_time_zone(zone)
  tab.visit("/")
  tab.click("Crows")
  expect tab.attribute("Today’s crow", "href") == "?crow={number}"
}

// The other pins run as native code, so this one holds the page's JavaScript to the same crow.
test "a wild crow's game that the first version saved gets the same answers" {
  winning = `"o","dazzling","crow","empress","truly","your","gaze","which","larks","whom","kings",`
    + `"praise","covet","be","sweeter","than","midnight","yet","darker","than","starlight","forever"`
  speeches = `["o","dazzling","crow","duchess"],["o","crow"],["truly"],[` + winning + "]"
  tab = open_tab("/")
  tab.store(:local, slot_key, `{"notes":[[4242,{"speeches":[` + speeches + `],"hints":1}]]}`)
  tab.visit("/?crow=4242")
  expect crow_name(tab) == "Baroness Sootbeak"
  expect tab.texts(css(".plaque .tile")) == ["dazzling", "larks", "kings"]
  expect tab.texts(css(".entry small"))
    == ["She dropped the cheese", "She waited for more", "A whole compliment", "Cut off"]
  expect tab.texts(css(".reward"))
    == ["You took 4 speeches, and the wren takes two wedges for her gossip."]
}

test "an address with no such crow opens the first" {
  tab = open_tab("/?crow={each("0", "-3", "raven", "100000000", "99999999999999999999999")}")
  expect crow_name(tab) == "Miss Pinfeather"
}

test "a speech that's left halfway doesn't reach the next crow" {
  tab = open_tab("/")
  pick(tab, "O Crow Duchess")
  tab.click("Speak")
  go_to(tab, "Mrs. Twopenny")
  wait(3s)
  expect narration(tab).starts_with("She’ll listen") and tab.count(css(".entry")) == 0
  tab.back()
  expect tab.texts(css(".entry del")) == ["Duchess"]
}

test "reading the instructions leaves the draft alone" {
  tab = open_tab("/")
  pick(tab, "O Crow")
  tab.click("How to play")
  expect tab.is_visible("Work the tiles")
  tab.press("escape")
  expect not tab.is_visible("Work the tiles") and draft(tab) == "O Crow"
}

test "sound is off at first, stays on once it's chosen, and doesn't upset a long recital" {
  tab = open_tab("/")
  tab.click("Turn sound on")
  tab.reload()
  expect tab.is_visible("Turn sound off")
  tab.set_frame_rate(4)
  tab.type(field, "O {"elegant ".repeat(22)}")
  tab.click("Speak")
  wait(11s)
  expect narration(tab).starts_with("So far, so good.")
}

test "random clicking and typing never breaks the page" {
  set_time_limit(3m)
  tab = open_tab("/?crow={each(1, 8, 4242)}")
  tab.set_frame_rate(4)
  tab.run_random_steps(60)
  expect tab.count(css(".scene")) == 1
}
