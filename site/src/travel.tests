import test_tabs { css, open_blank_tab, open_tab }
import ./playing { crow_name, draft, go_to, say, win_first_crow }
import ./rules/speeches { resident_wins }

with test_tabs

test "a win leads on to the next crow, who has a notebook of her own" {
  tab = open_tab("/")
  win_first_crow(tab)
  expect crow_name(tab) == "Miss Pinfeather"
  tab.click("Next crow")
  expect crow_name(tab) == "Mrs. Twopenny" and draft(tab) == ""
  expect tab.texts(css(".tally")) == ["0 speeches · par 12"]
  tab.back()
  expect tab.is_visible("The Cheddar is yours!")
  expect crow_name(open_tab("/")) == "Mrs. Twopenny"
}

test "Next crow passes over a crow that's been won" {
  set_time_limit(2m)
  tab = open_tab("/?crow=2")
  say(tab, resident_wins[1])
  go_to(tab, "Miss Pinfeather")
  win_first_crow(tab)
  tab.click("Next crow")
  expect tab.address() == "/?crow=3" and crow_name(tab) == "Lady Lavinia Larchleigh"
}

test "the last resident to be won leads to a wild crow, and a bare address then opens the first" {
  set_time_limit(3m)
  tab = open_tab("/")
  tab.set_frame_rate(4)
  for at, speech in resident_wins {
    say(tab, speech)
    is_last = at == 7
    expect tab.is_visible("Find a wild crow") == is_last and tab.is_visible("Next crow") != is_last
    tab.click(if is_last { "Find a wild crow" } else { "Next crow" })
  }

  expect tab.has_text(css(".rumor"), "a stranger here")
  tab.visit("/")
  expect crow_name(tab) == "Miss Pinfeather" and tab.is_visible("The Cheddar is yours!")
}

test "the list of crows shows the wedges won from each, and goes to the one that's chosen" {
  tab = open_tab("/")
  tab.click("Ask for a hint")
  win_first_crow(tab)
  tab.click("Crows")
  expect tab.name_of(css(".residents li:nth-child(1) .wedges")) == "1 of 3 wedges"
  expect tab.name_of(css(".residents li:nth-child(2) .wedges")) == "0 of 3 wedges"
  tab.click(css(".residents .name", text: "Professor Quill"))
  expect crow_name(tab) == "Professor Quill" and tab.count(css(".residents")) == 0
}

test "a wild crow's address gives a friend the same crow" {
  tab = open_tab("/")
  tab.click("Crows")
  tab.click(each("A wild crow", "Today’s crow"))
  expect tab.has_text(css(".rumor"), "stranger")
  friend = open_tab(tab.address(), browser: "friend")
  expect friend.texts(css(".plaque")) == tab.texts(css(".plaque"))
}

test "today’s crow is the one for the player’s own date" {
  // The tests' clock starts at 09:00 UTC on March 1, when it's still February in Honolulu.
  (zone, number) = each(("Europe/London", 20270301), ("Pacific/Honolulu", 20270228))
  tab = open_blank_tab()
  tab.set_time_zone(zone)
  tab.visit("/")
  tab.click("Crows")
  expect tab.attribute("Today’s crow", "href") == "?crow={number}"
}

test "an address with no such crow opens the first" {
  tab = open_tab("/?crow={each("0", "-3", "raven", "100000000", "99999999999999999999999")}")
  expect crow_name(tab) == "Miss Pinfeather"
}
