// What she makes of a speech, from its first tile to her answer.
import test_tabs { css, open_tab, wait }
import ./playing { make_call, narration, notebook_lines, posed, say, win_first_crow }
import ./rules/speeches { resident_wins }

with test_tabs

test "she tells an unfinished speech, a whole one and a winning one apart" {
  tab = open_tab("/")
  expect tab.is_disabled("Speak")
  say(tab, "O elegant Crow")
  expect narration(tab) == "So far, so good. She leans in and waits for the rest."
  say(tab, "O elegant Crow Duchess")
  expect narration(tab)
    == "A proper compliment! But she still longs to hear “peerless” and “midnight”."
  say(tab, "O elegant peerless Crow Duchess Duchess your gaze is sweeter than midnight")
  expect narration(tab) == "Overcome, she opens her beak to sing, and down comes the cheese."
}

test "each resident falls for a speech that was worked out by hand" {
  set_time_limit(3m)
  number = each(2..=8)
  tab = open_tab("/?crow={number}")
  say(tab, resident_wins[number - 1])
  expect tab.name_of(css(".victory .wedges")) == "3 of 3 wedges"
  expect tab.attribute("Next crow", "href") == "?crow={number % 8 + 1}"
}

test "the page doesn't name the word, even if only one fits" {
  text = "O dazzling Crow mumble your voice is sweeter than honey"
  tab = open_tab("/?crow=3")
  say(tab, text)
  expect narration(tab)
    == "A proper compliment! But she still longs to hear “elegant” and “midnight”."
  expect notebook_lines(tab) == [text, "A whole compliment"]
}

test "a mumble isn't one of her three words, even if nothing else would fit" {
  (number, text) = each(
    (1, "O elegant peerless Crow Duchess Empress your gaze is darker than mumble"),
    (3, "O elegant dazzling Crow Duchess Empress your gaze is darker than mumble"),
  )

  tab = open_tab("/?crow={number}")
  say(tab, text)
  expect narration(tab) == "A proper compliment! But she still longs to hear “midnight”."
  expect tab.texts(css(".plaque .tile:not(.used)")) == ["midnight"]
  expect tab.count(css(".prize.held")) == 1 and tab.count(css(".victory")) == 0
}

test "a speech with a mumble wins and is drawn, and the fox can mumble on, but the magpie doesn't" {
  set_time_limit(3m)
  text = "O elegant Crow Princess truly your voice which kings whom poets covet envy "
    + "is sweeter than mumble yet darker than honey amen"
  tab = open_tab("/?crow=8")
  tab.set_frame_rate(4)
  say(tab, text)
  expect tab.name_of(css(".victory .wedges")) == "3 of 3 wedges"
  drawn = tab.texts(css(".diagram .word"))
  expect drawn[16] == "mumble" and drawn.join(" ") == text and tab.count(css(".arch")) == 5

  say(tab, "O mumble")
  expect notebook_lines(tab)[..2] == ["O mumble", "A whole compliment"]
  tab.click("Accept the dare")
  for _ in 0..7 {
    expect not posed(tab).has(:mumble)
    make_call(tab, :complete)
  }
}

test "on a small phone, nothing spills sideways, and the page scrolls to what has just changed" {
  tab = open_tab("/")
  tab.resize(340, 560)
  tab.click("“O Crow”")
  wait(1s)
  expect tab.bounding_box(css("#speech")).y >= -1.0
  expect not tab.overflows_horizontally(css("html"))
  win_first_crow(tab)
  wait(1s)
  expect tab.bounding_box(css("#scene")).y >= -1.0
  expect not tab.overflows_horizontally(css("html"))
}
