import test_tabs { css, open_tab, role, wait }
import ./playing { draft, narration, say }

with test_tabs

const field = "Type a word"

test "Enter finishes a word that's begun, and otherwise makes the speech" {
  tab = open_tab("/")
  tab.type(field, "o e")
  expect draft(tab) == "O" and tab.value(field) == "e"
  expect tab.texts(role(:option)) == ["elegant", "Empress"]
  tab.press("enter")
  expect draft(tab) == "O elegant" and tab.value(field) == ""
  tab.press("enter")
  wait(1s)
  expect tab.texts(css(".entry .words")) == ["O elegant"]
}

test "Backspace and the arrows work on the tiles only while the field is empty" {
  tab = open_tab("/")
  tab.type(field, "o honey crow ")
  expect tab.value(field) == ""
  tab.press("left")
  tab.press("backspace")
  tab.type(field, "peer d")
  tab.press("backspace")
  expect draft(tab) == "O peerless Crow"
}

test "a word that's left in the field is part of the speech" {
  tab = open_tab("/")
  tab.type(field, "O Crow")
  tab.click("Speak")
  wait(1s)
  expect tab.texts(css(".entry .words")) == ["O Crow"]
}

test "a word that has no tile is pointed out, and doesn't cost a speech" {
  tab = open_tab("/")
  tab.type(field, "O truly Crow")
  tab.click("Speak")
  wait(1s)
  expect narration(tab) == "The fox has no tile for “truly”."
  expect tab.count(css(".entry")) == 0
  tab.click("Clear")
  expect tab.value(field) == "" and draft(tab) == ""
}

test "a word that's left in the field comes before the tile that's clicked next" {
  tab = open_tab("/")
  tab.type(field, "O Crow")
  tab.click("Empress")
  expect draft(tab) == "O Crow Empress" and tab.value(field) == ""
}

test "no control of the speech but Clear loses what's been typed" {
  set_time_limit(3m)
  text = each("Crow", "vioce is sweeter")
  tab = open_tab("/")
  for control in ["Empress", "Erase", "Remove word 1, O", "Insert at the start", "Speak"] {
    tab.type(field, "O {text}")
    tab.click(control)
    expect "{draft(tab)} {tab.value(field)}".contains(text)
    tab.click("Clear")
  }
}

test "a tile can finish the word that's begun, and only such a tile is struck out meanwhile" {
  tab = open_tab("/")
  for text in ["O Duchess", "O your"] { say(tab, text) }
  expect tab.texts(css(".tray .refused")) == ["Duchess", "your"]
  tab.type(field, "d")
  expect tab.texts(css(".tray .refused")) == ["Duchess"]
  tab.click(css(".tray .tile", text: "darker"))
  expect draft(tab) == "O darker" and tab.value(field) == ""
}

test "Speak takes the suggestion that's highlighted" {
  tab = open_tab("/")
  tab.type(field, "O elegant Crow d")
  tab.press("down")
  tab.click("Speak")
  wait(3s)
  expect tab.texts(css(".entry .words")) == ["O elegant Crow Duchess"]
  expect narration(tab)
    == "A proper compliment! But she still longs to hear “peerless” and “midnight”."
}
