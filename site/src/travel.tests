import test_tabs { css, open_blank_tab, open_tab }
import ./playing { crow_name, draft, win_first_crow }

with test_tabs

test "a win leads on to the next crow, who has a notebook of her own" {
  tab = open_tab("/")
  win_first_crow(tab)
  expect crow_name(tab) == "Miss Pinfeather"
  tab.click("Next crow")
  expect crow_name(tab) == "Mrs. Twopenny" and draft(tab) == ""
  expect tab.texts(css(".tally")) == ["0 speeches · par 12"]
  tab.back()
  expect tab.is_visible("The Cheddar is yours!")
  expect crow_name(open_tab("/")) == "Mrs. Twopenny"
}

test "the list of crows shows the wedges won from each, and goes to the one that's chosen" {
  tab = open_tab("/")
  tab.click("Ask for a hint")
  win_first_crow(tab)
  tab.click("Crows")
  expect tab.name_of(css(".residents li:nth-child(1) .wedges")) == "1 of 3 wedges"
  expect tab.name_of(css(".residents li:nth-child(2) .wedges")) == "0 of 3 wedges"
  tab.click(css(".residents .name", text: "Professor Quill"))
  expect crow_name(tab) == "Professor Quill" and tab.count(css(".residents")) == 0
}

test "a wild crow's address gives a friend the same crow" {
  tab = open_tab("/")
  tab.click("Crows")
  tab.click(each("A wild crow", "Today’s crow"))
  expect tab.has_text(css(".rumor"), "stranger")
  friend = open_tab(tab.address(), browser: "friend")
  expect friend.texts(css(".plaque")) == tab.texts(css(".plaque"))
}

test "today’s crow is the one for the player’s own date" {
  // The tests' clock starts at 09:00 UTC on March 1, when it's still February in Honolulu.
  (zone, number) = each(("Europe/London", 20270301), ("Pacific/Honolulu", 20270228))
  tab = open_blank_tab()
  tab.set_time_zone(zone)
  tab.visit("/")
  tab.click("Crows")
  expect tab.attribute("Today’s crow", "href") == "?crow={number}"
}

test "an address with no such crow opens the first" {
  tab = open_tab("/?crow={each("0", "-3", "raven", "100000000", "99999999999999999999999")}")
  expect crow_name(tab) == "Miss Pinfeather"
}
