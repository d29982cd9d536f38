import test_tabs { css, open_tab, wait }
import ./playing { narration, pick, say }

with test_tabs

test "every crow's tray ends with one mumble" {
  tiles = open_tab("/?crow={each(1, 7, 8, 4242)}").texts(css(".tray .tile"))
  expect tiles.find("mumble") == tiles.size - 1
}

test "the tray strikes out the words that were refused at the caret, wherever that is" {
  tab = open_tab("/")
  for text in ["honey", "O your", "O gaze", "O Crow Duchess"] { say(tab, text) }
  tab.click("Insert at the start")
  expect tab.texts(css(".tray .refused")) == ["honey"]
  tab.click("Insert after word 1")
  expect tab.texts(css(".tray .refused")) == ["gaze", "your"]
  tab.click("Insert after word 2")
  expect tab.texts(css(".tray .refused")) == ["Duchess"]
  tab.click("Insert after word 3")
  expect tab.texts(css(".tray .refused")) == []
}

test "a struck-out tile says why" {
  tab = open_tab("/")
  say(tab, "honey")
  tab.hover(css(".tray .refused"))
  wait(1s)
  expect tab.is_visible("She has already refused this word here")
}

test "what she refused after a mumble is struck out only after a mumble" {
  tab = open_tab("/")
  say(tab, "your mumble than honey")
  expect narration(tab) == "She cuts you off at word 3, “than”. No ending could save that."
  tab.click("Clear")
  pick(tab, "your mumble")
  expect tab.texts(css(".tray .refused")) == ["than"]
  expect tab.texts(css(".speech-line .heard")) == ["your", "mumble"]
  tab.click("Clear")
  pick(tab, "your voice")
  expect tab.texts(css(".tray .refused")) == []
    and tab.texts(css(".speech-line .heard")) == ["your"]
}
