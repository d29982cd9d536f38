import test_tabs { css, open_tab }
import ./playing { has_offer, picture, say, start_over, win_first_crow }

with test_tabs

test "starting over asks first, and then erases only this crow's notes, in every tab" {
  set_time_limit(2m)
  tab = open_tab("/?crow=2")
  say(tab, "O Crow")
  tab.visit("/?crow=1")
  win_first_crow(tab)
  other = open_tab("/?crow=1")
  other.click("Start this crow over")
  other.click("Cancel")
  expect other.is_visible("The Cheddar is yours!")
  start_over(other)
  expect other.count(css(".entry")) == 0
  expect picture(tab) == "Miss Pinfeather holds her cheese and eyes the fox."
  tab.visit("/?crow=2")
  expect tab.count(css(".entry")) == 1
}

test "a yes to an old question doesn't erase the game that has begun since" {
  set_time_limit(2m)
  (tab, other) = (open_tab("/"), open_tab("/"))
  win_first_crow(tab)
  tab.click("Start this crow over")
  start_over(other)
  say(other, "O Crow")
  tab.click("Give it back")
  expect other.texts(css(".entry .words")) == ["O Crow"]
}

test "a yes erases nothing that was made after the question was asked" {
  set_time_limit(3m)
  (tab, other) = (open_tab("/"), open_tab("/"))
  win_first_crow(tab)
  tab.click("Start this crow over")
  start_over(other)

  moves = each(1..=4)
  other.click("O")
  if moves >= 2 { other.click("Ask for a hint") }
  if moves >= 3 { say(other, "O Crow") }
  if moves >= 4 { win_first_crow(other) }

  game = css(".speech-line .tile, .told, .notebook, .reward")
  before = other.texts(game)
  tab.click("Give it back")
  other.reload()
  expect other.texts(game) == before
}

test "a question that's left open can't give up the dare of a later game" {
  set_time_limit(2m)
  (tab, other) = (open_tab("/"), open_tab("/"))
  win_first_crow(tab)
  tab.click("See her rules")
  start_over(other)
  win_first_crow(other)
  expect not tab.is_visible("Give up the dare") and has_offer(tab)
}
