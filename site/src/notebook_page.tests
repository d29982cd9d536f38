import test_tabs { css, open_tab, wait }
import ./playing { draft, field, narration, pick, say, slot_key, win_first_crow }
import ./rules/speeches { first_win }

with test_tabs

test "the notebook lists each speech once, newest first, as far as it got" {
  tab = open_tab("/")
  for text in ["O Crow", "O elegant", "O Crow Duchess your voice", "O Crow", "O Crow Duchess"] {
    say(tab, text)
  }

  tab.reload()
  expect tab.texts(css(".entry .words")) == ["O Crow Duchess", "O elegant", "O Crow"]
  expect tab.texts(css(".entry del")) == ["Duchess"]
  expect tab.texts(css(".entry small")) == ["Cut off", "She waited for more", "A whole compliment"]
  expect tab.texts(css(".tally")) == ["3 speeches · par 8"]
}

test "an empty notebook suggests openers, and an entry gives back the words that she liked" {
  tab = open_tab("/")
  tab.click("“O dazzling Crow”")
  expect draft(tab) == "O dazzling Crow"
  say(tab, "your gaze is honey than")
  tab.click(css(".entry"))
  expect draft(tab) == "your gaze is"
  say(tab, "O Crow")
  expect tab.texts(css(".opener")) == ["“O dazzling Crow”", "“your voice is sweeter than honey”"]
}

test "the draft and the tray are marked with what the notebook knows" {
  tab = open_tab("/")
  say(tab, "O Crow Duchess")
  expect tab.texts(css(".tray .refused")) == ["Duchess"]
  tab.click("Clear")
  expect tab.texts(css(".tray .refused")) == []
  pick(tab, "O Crow Duchess your")
  expect tab.texts(css(".speech-line .heard")) == ["O", "Crow"]
  expect tab.texts(css(".speech-line .refused")) == ["Duchess"]
  expect tab.texts(css(".speech-line .wasted")) == ["your"]
  expect narration(tab) == "You’ve begun this way before, and she stopped you at “Duchess”."
}

test "the tray strikes out the words that were refused at the caret, wherever that is" {
  tab = open_tab("/")
  for text in ["honey", "O your", "O gaze", "O Crow Duchess"] { say(tab, text) }
  tab.click("Insert at the start")
  expect tab.texts(css(".tray .refused")) == ["honey"]
  tab.click("Insert after word 1")
  expect tab.texts(css(".tray .refused")) == ["gaze", "your"]
  tab.click("Insert after word 2")
  expect tab.texts(css(".tray .refused")) == ["Duchess"]
  tab.click("Insert after word 3")
  expect tab.texts(css(".tray .refused")) == []
}

test "a mistake that hasn't been tried isn't given away" {
  tab = open_tab("/")
  say(tab, "O Crow Duchess")
  pick(tab, "Empress")
  expect tab.texts(css(".speech-line .untried")) == ["Empress"]
}

test "two tabs write in the same notebook" {
  (one, other) = (open_tab("/"), open_tab("/"))
  say(one, "O")
  say(other, "your")
  say(one, "O Crow")
  expect other.texts(css(".entry .words")) == ["O Crow", "your", "O"]
}

test "speeches that overlap in two tabs are both kept, and a win in one reaches the other" {
  (one, other) = (open_tab("/"), open_tab("/"))
  opening = "O elegant peerless Crow Duchess Empress your"
  one.type(field, "{opening} gaze is darker than midnight ")
  other.type(field, "{opening} voice is darker than honey ")
  other.click("Speak")
  one.click("Speak")
  one.click("Skip")
  expect one.count(css(".victory")) == 1 and other.count(css(".victory")) == 0
  other.click("Skip")
  for tab in [one, other] {
    expect tab.texts(css(".entry small")) == ["She dropped the cheese", "A whole compliment"]
    expect tab.texts(css(".reward"))
      == ["You took 2 speeches and no hints, and par was 8. That earns every wedge."]
  }
}

test "the game starts afresh if what's saved can't be read" {
  tab = open_tab("/")
  say(tab, "O")
  tab.store(:unsent, slot_key, "rubbish")
  tab.reload()
  say(tab, "O Crow")
  expect tab.texts(css(".entry .words")) == ["O Crow"]
}

test "the game goes on when storage is full" {
  tab = open_tab("/")
  tab.set_storage_full(true)
  say(tab, "O")
  say(tab, "O Crow")
  expect tab.texts(css(".entry .words")) == ["O Crow", "O"]
}

test "a struck-out tile says why" {
  tab = open_tab("/")
  say(tab, "honey")
  tab.hover(css(".tray .refused"))
  wait(1s)
  expect tab.is_visible("She has already refused this word here")
}

test "a winning speech with one word too many is saved as cut off, and not as a win" {
  tab = open_tab("/")
  say(tab, "{first_win} honey and")
  tab.reload()
  expect tab.texts(css(".entry .words")) == ["{first_win} honey"]
  expect tab.texts(css(".entry small")) == ["Cut off"] and tab.count(css(".victory")) == 0
  win_first_crow(tab)
  expect tab.count(css(".victory")) == 1
}

test "an opener that she has cut off isn't suggested again" {
  tab = open_tab("/?crow=4")
  say(tab, "your voice is sweeter than honey")
  expect tab.texts(css(".opener")) == ["“O Crow”", "“O dazzling Crow”"]
}

test "a suggestion always adds to the notebook, and none is left once they've all been tried" {
  set_time_limit(3m)
  tab = open_tab("/?crow={each(1..=8)}")
  for tried in 1..=3 {
    tab.click(css(".opener:last-child"))
    tab.click("Speak")
    tab.click("Skip")
    expect (tab.count(css(".entry")), tab.count(css(".opener"))) == (tried, 3 - tried)
  }
}
