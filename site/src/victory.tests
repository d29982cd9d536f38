import test_tabs { css, open_tab, wait }
import ./playing {
  draft, narration, open_after_speech, pick, picture, say, see_her_rules, win_first_crow,
}
import ./rules/speeches { first_win }

with test_tabs

test "a win within par earns three wedges and lasts, even once the dare is given up" {
  set_time_limit(2m)
  tab = open_tab("/")
  for boasts in 0..7 { say(tab, "O {"elegant ".repeat(boasts)}") }
  win_first_crow(tab)
  tab.reload()
  expect picture(tab) == "Miss Pinfeather sings, and has dropped her cheese."
  expect tab.is_visible("The Cheddar is yours!")
  expect tab.name_of(css(".wedges")) == "3 of 3 wedges"
  expect tab.texts(css(".reward"))
    == ["You took 8 speeches and no hints, and par was 8. That earns every wedge."]
  see_her_rules(tab)
  expect tab.texts(css(".quirk"))
    == ["Boasts go before “Crow” and titles after, one title for every boast."]
  expect tab.count(css(".plaque .used")) == 3 and tab.count(css(".gossip")) == 0
  tab.click("Crows")
  expect tab.name_of(css(".residents li:first-child .wedges")) == "3 of 3 wedges"
}

test "one speech over par costs a wedge" {
  set_time_limit(2m)
  tab = open_tab("/")
  for boasts in 0..8 { say(tab, "O {"elegant ".repeat(boasts)}") }
  win_first_crow(tab)
  expect tab.name_of(css(".wedges")) == "2 of 3 wedges" and tab.count(css(".missed")) == 1
  expect tab.texts(css(".reward"))
    == ["You took 9 speeches and no hints. The last wedge needed 8 or fewer."]
  tab.click("Crows")
  expect tab.name_of(css(".residents li:first-child .wedges")) == "2 of 3 wedges"
}

test "a hint costs two wedges, however quick the win" {
  tab = open_tab("/")
  tab.click("Ask for a hint")
  win_first_crow(tab)
  expect tab.name_of(css(".wedges")) == "1 of 3 wedges"
  expect tab.texts(css(".reward"))
    == ["You took 1 speech, and the wren takes two wedges for her gossip."]
  expect tab.count(css(".opener")) == 0
}

test "a speech with two thousand boasts gets its reward" {
  set_time_limit(2m)
  greeting = "O {"elegant peerless ".repeat(1000)} Crow {"Duchess ".repeat(2000)}"
  tab = open_after_speech(1, "{greeting} your gaze is darker than midnight")
  expect tab.is_visible("The Cheddar is yours!")
}

// Repeats every part of the text that's between a pair of bars.
fn pumped(text: Str, times: Int) -> Text {
  var speech = ""
  for at, part in text.split('|').list() {
    speech.add(part.repeat(if at % 2 == 1 { times } else { 1 }))
  }

  speech
}

test "a win is rewarded however far any habit is drawn out" {
  set_time_limit(4m)
  (number, text) = each(
    (
      1,
      "O elegant peerless Crow Duchess Duchess your gaze is |sweeter than honey and |darker than midnight",
    ),
    (
      2,
      "your gaze is |sweeter than honey yet darker than midnight and |sweeter than honey yet brighter than starlight",
    ),
    (
      4,
      "O elegant elegant Crow Duchess |truly |surely your gaze is darker than honey forever |indeed |",
    ),
    (5, "your gaze is |darker and |brighter than starlight |and midnight |O Crow Empress"),
    (5, "your gaze is darker and brighter than starlight and midnight O Crow |Empress |"),
    (6, "O elegant Crow your gaze which |larks whom |kings praise |envy |is darker than honey"),
    (
      7,
      "O peerless elegant Crow Duchess Duchess Duchess Duchess your gaze is |far |darker than honey yet |far far |darker than honey",
    ),
  )

  tab = open_after_speech(number, pumped(text, each(20, 1500)))
  expect tab.name_of(css(".wedges")) == "3 of 3 wedges" and tab.is_visible("Start this crow over")
}

test "a speech is drawn up to 250 words, even if nearly every one nests" {
  opening = "your gaze is darker and brighter than starlight and midnight O Crow"
  longest = open_after_speech(5, opening + " Empress".repeat(238))
  expect longest.count(css(".diagram .word")) == 250
  too_long = open_after_speech(5, opening + " Empress".repeat(239))
  expect too_long.is_visible("Your speech is too long to draw.")
}

test "the fox can study a crow that he has won, and his first win stands" {
  set_time_limit(3m)
  tab = open_tab("/")
  say(tab, "O Crow Duchess")
  win_first_crow(tab)
  say(tab, "O dazzling Crow")
  expect narration(tab) == "So far, so good. She leans in and waits for the rest."
  expect picture(tab) == "Miss Pinfeather waits for more." and tab.count(css(".dropped")) == 1
  for boasts in 0..6 { say(tab, "O {"elegant ".repeat(boasts)}") }
  say(tab, "O elegant peerless Crow Empress Duchess your voice is sweeter than midnight")
  expect narration(tab) == "She sings again, but has no more cheese to drop."
  for _ in 0..2 {
    verdicts = tab.texts(css(".entry small"))
    expect verdicts.size == 10 and verdicts[0] == "She sang again"
    expect verdicts[8] == "She dropped the cheese"
    expect tab.name_of(css(".wedges")) == "3 of 3 wedges"
    expect tab.has_text(css(".reward"), "You took 2 speeches ")
    expect tab.texts(css(".diagram .word")).join(" ") == first_win
    tab.reload()
  }
}

test "studying has the same marks and notebook, and her answer waits for the last word" {
  set_time_limit(2m)
  tab = open_tab("/")
  tab.set_frame_rate(4)
  say(tab, "O Crow Duchess")
  win_first_crow(tab)
  tab.click(css("li:last-child > .entry"))
  expect draft(tab) == "O Crow" and tab.texts(css(".tray .refused")) == ["Duchess"]
  expect picture(tab) == "Miss Pinfeather eyes the fox, who has her cheese."
  expect tab.count(css(".plaque .used")) == 0
  pick(tab, "Empress")
  tab.click("Speak")
  expect picture(tab) == "Miss Pinfeather preens." and tab.count(css(".entry")) == 2
  expect tab.is_disabled("Start this crow over")
  wait(1s)
  expect picture(tab) == "Miss Pinfeather is offended." and tab.count(css(".entry")) == 3
}
