import test_tabs { css, open_tab }
import ./playing { draft, narration, notebook_lines, say, win_first_crow }
import ./rules/speeches { first_win }

with test_tabs

test "the notebook lists each speech once, newest first, as far as it got" {
  tab = open_tab("/")
  for text in ["O Crow", "O elegant", "O Crow Duchess your voice", "O Crow", "O Crow Duchess"] {
    say(tab, text)
  }

  tab.reload()
  expect tab.texts(css(".entry .words")) == ["O Crow Duchess", "O elegant", "O Crow"]
  expect tab.texts(css(".entry del")) == ["Duchess"]
  expect tab.texts(css(".entry small")) == ["Cut off", "She waited for more", "A whole compliment"]
  expect tab.texts(css(".tally")) == ["3 speeches · par 8"]
}

test "the notebook keeps a mumble as it was said, and counts its speech once" {
  tab = open_tab("/")
  say(tab, "your mumble is sweeter than honey")
  expect narration(tab).starts_with("A proper compliment!")
  say(tab, "your mumble is")
  expect narration(tab) == "So far, so good. She leans in and waits for the rest."
  listed: List<Text> = [
    "your mumble is",
    "She waited for more",
    "your mumble is sweeter than honey",
    "A whole compliment",
  ]

  expect notebook_lines(tab) == listed
  tab.reload()
  expect notebook_lines(tab) == listed
    and draft(tab) == "your mumble is"
    and tab.is_disabled("mumble")
  say(tab, "your mumble is sweeter than honey")
  expect notebook_lines(tab) == listed and tab.texts(css(".tally")) == ["2 speeches · par 8"]
}

test "an empty notebook suggests openers, and an entry gives back the words that she liked" {
  tab = open_tab("/")
  tab.click("“O dazzling Crow”")
  expect draft(tab) == "O dazzling Crow"
  say(tab, "your gaze is honey than")
  tab.click(css(".entry"))
  expect draft(tab) == "your gaze is"
  say(tab, "O Crow")
  expect tab.texts(css(".opener")) == ["“O dazzling Crow”", "“your voice is sweeter than honey”"]
}

test "a winning speech with one word too many is saved as cut off, and not as a win" {
  tab = open_tab("/")
  say(tab, "{first_win} honey and")
  tab.reload()
  expect tab.texts(css(".entry .words")) == ["{first_win} honey"]
  expect tab.texts(css(".entry small")) == ["Cut off"] and tab.count(css(".victory")) == 0
  win_first_crow(tab)
  expect tab.count(css(".victory")) == 1
}

test "an opener that she has cut off isn't suggested again" {
  tab = open_tab("/?crow=4")
  say(tab, "your voice is sweeter than honey")
  expect tab.texts(css(".opener")) == ["“O Crow”", "“O dazzling Crow”"]
}

test "a suggestion always adds to the notebook, and none is left once they've all been tried" {
  set_time_limit(3m)
  tab = open_tab("/?crow={each(1..=8)}")
  for tried in 1..=3 {
    tab.click(css(".opener:last-child"))
    tab.click("Speak")
    tab.click("Skip")
    expect (tab.count(css(".entry")), tab.count(css(".opener"))) == (tried, 3 - tried)
  }
}

test "the openers are suggested until the fourth speech, and a repeated one doesn't count" {
  tab = open_tab("/")
  for text in ["O", "your", "honey", "O"] { say(tab, text) }
  expect tab.texts(css(".opener"))
    == ["“O Crow”", "“O dazzling Crow”", "“your voice is sweeter than honey”"]
  say(tab, "voice")
  expect tab.count(css(".opener")) == 0
}
