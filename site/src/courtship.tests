import test_tabs { css, open_tab, wait }
import ./playing { draft, narration, pick, picture, say, win_first_crow }

with test_tabs

test "she tells an unfinished speech, a whole one and a winning one apart" {
  tab = open_tab("/")
  expect tab.is_disabled("Speak")
  say(tab, "O elegant Crow")
  expect narration(tab) == "So far, so good. She leans in and waits for the rest."
  say(tab, "O elegant Crow Duchess")
  expect narration(tab)
    == "A proper compliment! But she still longs to hear “peerless” and “midnight”."
  say(tab, "O elegant peerless Crow Duchess Duchess your gaze is sweeter than midnight")
  expect narration(tab) == "Overcome, she opens her beak to sing, and down comes the cheese."
}

test "the next tile replaces the word that she interrupted" {
  tab = open_tab("/")
  say(tab, "O Crow Duchess voice")
  expect narration(tab) == "She cuts you off at word 3, “Duchess”. No ending could save that."
  expect tab.texts(css(".selected")) == ["Duchess"]
  pick(tab, "your")
  expect draft(tab) == "O Crow your voice"
}

test "a draft can be edited in the middle" {
  tab = open_tab("/")
  pick(tab, "O Crow honey Duchess")
  tab.click("Insert after word 1")
  pick(tab, "elegant peerless")
  tab.click("Erase")
  tab.click("Remove word 4, honey")
  expect draft(tab) == "O elegant Crow Duchess"
  tab.click("Clear")
  expect draft(tab) == "" and tab.is_disabled("Erase")
}

test "dragging a tile moves it, and doesn't remove it" {
  tab = open_tab("/")
  pick(tab, "Crow elegant O")
  tab.drag("Remove word 3, O", "Remove word 1, Crow")
  expect draft(tab) == "O Crow elegant"
}

test "the picture shows how she took the speech, until the draft is changed" {
  tab = open_tab("/")
  say(tab, "Crow")
  expect picture(tab) == "Miss Pinfeather is offended." and tab.texts(css(".murmur")) == ["Mmph!"]
  say(tab, "O")
  expect picture(tab) == "Miss Pinfeather waits for more."
  say(tab, "O Crow")
  expect picture(tab) == "Miss Pinfeather is pleased, but keeps her beak shut."
  pick(tab, "your")
  expect picture(tab) == "Miss Pinfeather holds her cheese and eyes the fox."
}

test "the required words are shown, marked in the tray, and ticked while they're in the draft" {
  tab = open_tab("/")
  expect tab.texts(css(".plaque .tile")) == ["peerless", "elegant", "midnight"]
  expect tab.texts(css(".tray .required")) == ["elegant", "peerless", "midnight"]
  pick(tab, "O elegant dazzling midnight")
  expect tab.texts(css(".plaque .used")) == ["elegant", "midnight"]
  tab.click("Erase")
  expect tab.texts(css(".plaque .used")) == ["elegant"]
}

test "on a small phone, nothing spills sideways, and the page scrolls to what has just changed" {
  tab = open_tab("/")
  tab.resize(340, 560)
  tab.click("“O Crow”")
  wait(1s)
  expect tab.bounding_box(css("#speech")).y >= -1.0
  expect not tab.overflows_horizontally(css("html"))
  win_first_crow(tab)
  wait(1s)
  expect tab.bounding_box(css("#scene")).y >= -1.0
  expect not tab.overflows_horizontally(css("html"))
}
