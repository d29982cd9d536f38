// The ticket's cases for the mumble, and the ways in which a fox might try for a second.
import test_tabs { css, open_tab, role }
import ./playing { draft, make_call, narration, notebook_lines, pick, posed, say }

with test_tabs

test "every crow's tray ends with one mumble" {
  tiles = open_tab("/?crow={each(1, 7, 8, 4242)}").texts(css(".tray .tile"))
  expect tiles.find("mumble") == tiles.size - 1
}

test "the notebook keeps a mumble as it was said, and counts its speech once" {
  tab = open_tab("/")
  say(tab, "your mumble is sweeter than honey")
  expect narration(tab).starts_with("A proper compliment!")
  say(tab, "your mumble is")
  expect narration(tab) == "So far, so good. She leans in and waits for the rest."
  listed: List<Text> = [
    "your mumble is",
    "She waited for more",
    "your mumble is sweeter than honey",
    "A whole compliment",
  ]

  expect notebook_lines(tab) == listed
  tab.reload()
  expect notebook_lines(tab) == listed
    and draft(tab) == "your mumble is"
    and tab.is_disabled("mumble")
  say(tab, "your mumble is sweeter than honey")
  expect notebook_lines(tab) == listed and tab.texts(css(".tally")) == ["2 speeches · par 8"]
}

test "what she refused after a mumble is struck out only after a mumble" {
  tab = open_tab("/")
  say(tab, "your mumble than honey")
  expect narration(tab) == "She cuts you off at word 3, “than”. No ending could save that."
  tab.click("Clear")
  pick(tab, "your mumble")
  expect tab.texts(css(".tray .refused")) == ["than"]
  expect tab.texts(css(".speech-line .heard")) == ["your", "mumble"]
  tab.click("Clear")
  pick(tab, "your voice")
  expect tab.texts(css(".tray .refused")) == []
    and tab.texts(css(".speech-line .heard")) == ["your"]
}

test "the page doesn't name the word, even if only one fits" {
  text = "O dazzling Crow mumble your voice is sweeter than honey"
  tab = open_tab("/?crow=3")
  say(tab, text)
  expect narration(tab)
    == "A proper compliment! But she still longs to hear “elegant” and “midnight”."
  expect notebook_lines(tab) == [text, "A whole compliment"]
}

test "a mumble isn't one of her three words, even if nothing else would fit" {
  (number, text) = each(
    (1, "O elegant peerless Crow Duchess Empress your gaze is darker than mumble"),
    (3, "O elegant dazzling Crow Duchess Empress your gaze is darker than mumble"),
  )

  tab = open_tab("/?crow={number}")
  say(tab, text)
  expect narration(tab) == "A proper compliment! But she still longs to hear “midnight”."
  expect tab.texts(css(".plaque .tile:not(.used)")) == ["midnight"]
  expect tab.count(css(".prize.held")) == 1 and tab.count(css(".victory")) == 0
}

test "a speech with a mumble wins and is drawn, and the fox can mumble on, but the magpie doesn't" {
  set_time_limit(3m)
  text = "O elegant Crow Princess truly your voice which kings whom poets covet envy "
    + "is sweeter than mumble yet darker than honey amen"
  tab = open_tab("/?crow=8")
  tab.set_frame_rate(4)
  say(tab, text)
  expect tab.name_of(css(".victory .wedges")) == "3 of 3 wedges"
  drawn = tab.texts(css(".diagram .word"))
  expect drawn[16] == "mumble" and drawn.join(" ") == text and tab.count(css(".arch")) == 5

  say(tab, "O mumble")
  expect notebook_lines(tab)[..2] == ["O mumble", "A whole compliment"]
  tab.click("Accept the dare")
  for _ in 0..7 {
    expect not posed(tab).has(:mumble)
    make_call(tab, :complete)
  }
}

test "a mumble can be moved, and the keyboard keeps its place when the tile is disabled" {
  tab = open_tab("/")
  pick(tab, "Crow Duchess")
  tab.press_in("mumble", "enter")
  expect tab.is_focused(role(:group, "Blank"))
  tab.drag("Remove word 3, mumble", "Remove word 1, Crow")
  expect draft(tab) == "mumble Crow Duchess" and tab.is_disabled("mumble")
}

test "How to play explains the mumble" {
  tab = open_tab("/")
  tab.click("How to play")
  expect tab.is_visible("Mumble a word")
  expect tab.has_text(css(".help"), "never counts as one of her three words")
}
