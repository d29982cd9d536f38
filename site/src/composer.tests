import test_tabs { BrowserTab, css, open_tab, role, wait }
import ./playing {
  draft, field, make_call, narration, say, see_her_rules, store_notes, win_first_crow,
}
import ./rules/notebook { Notes }
import ./rules/speeches { first_win, speech_of }

with test_tabs

test "Enter finishes a word that's begun, and otherwise makes the speech" {
  tab = open_tab("/")
  tab.type(field, "o e")
  expect draft(tab) == "O" and tab.value(field) == "e"
  expect tab.texts(role(:option)) == ["elegant", "Empress"]
  tab.press("enter")
  expect draft(tab) == "O elegant" and tab.value(field) == ""
  tab.press("enter")
  wait(1s)
  expect tab.texts(css(".entry .words")) == ["O elegant"]
}

test "Backspace and the arrows work on the tiles only while the field is empty" {
  tab = open_tab("/")
  tab.type(field, "o honey crow ")
  expect tab.value(field) == ""
  tab.press("left")
  tab.press("backspace")
  tab.type(field, "peer d")
  tab.press("backspace")
  expect draft(tab) == "O peerless Crow"
}

test "a word that's left in the field is part of the speech" {
  tab = open_tab("/")
  tab.type(field, "O Crow")
  tab.click("Speak")
  wait(1s)
  expect tab.texts(css(".entry .words")) == ["O Crow"]
}

test "a word that has no tile is pointed out, and doesn't cost a speech" {
  tab = open_tab("/")
  tab.type(field, "O truly Crow")
  tab.click("Speak")
  wait(1s)
  expect narration(tab) == "The fox has no tile for “truly”."
  expect tab.count(css(".entry")) == 0
  tab.click("Clear")
  expect tab.value(field) == "" and draft(tab) == ""
}

test "a word that's left in the field comes before the tile that's clicked next" {
  tab = open_tab("/")
  tab.type(field, "O Crow")
  tab.click("Empress")
  expect draft(tab) == "O Crow Empress" and tab.value(field) == ""
}

test "no control of the speech but Clear loses what's been typed" {
  set_time_limit(3m)
  text = each("Crow", "vioce is sweeter")
  tab = open_tab("/")
  for control in ["Empress", "Erase", "Remove word 1, O", "Insert at the start", "Speak"] {
    tab.type(field, "O {text}")
    tab.click(control)
    expect "{draft(tab)} {tab.value(field)}".contains(text)
    tab.click("Clear")
  }
}

test "a tile can finish the word that's begun, and only such a tile is struck out meanwhile" {
  tab = open_tab("/")
  for text in ["O Duchess", "O your"] { say(tab, text) }
  expect tab.texts(css(".tray .refused")) == ["Duchess", "your"]
  tab.type(field, "d")
  expect tab.texts(css(".tray .refused")) == ["Duchess"]
  tab.click(css(".tray .tile", text: "darker"))
  expect draft(tab) == "O darker" and tab.value(field) == ""
}

test "Speak takes the suggestion that's highlighted" {
  tab = open_tab("/")
  tab.type(field, "O elegant Crow d")
  tab.press("down")
  tab.click("Speak")
  wait(3s)
  expect tab.texts(css(".entry .words")) == ["O elegant Crow Duchess"]
  expect narration(tab)
    == "A proper compliment! But she still longs to hear “peerless” and “midnight”."
}

fn highlighted(tab: BrowserTab) -> Text {
  tab.texts(css("[role=option][aria-selected=true]")).join("")
}

type WayToFinish =
  | enter
  | space
  | comma
  | exclamation
  | pasted_words
  | another_tile
  | speak
  | speak_by_keyboard

fn finish_word(tab: BrowserTab, finish: WayToFinish) {
  match finish {
    :enter => tab.press("enter")
    :space => tab.press("space")
    :comma => tab.press(",")
    :exclamation => tab.press("!")
    :pasted_words => tab.paste(field, " d ")
    :another_tile => tab.click(css(".tray .tile", text: "your"))
    :speak => tab.click("Speak")
    :speak_by_keyboard => tab.press_in("Speak", "enter")
  }
}

test "whatever finishes a typed word takes the suggestion that's highlighted" {
  set_time_limit(4m)
  (finish, then) = each(
    (WayToFinish.enter, ""),
    (WayToFinish.space, ""),
    (WayToFinish.comma, ""),
    (WayToFinish.exclamation, ""),
    (WayToFinish.pasted_words, " dazzling"),
    (WayToFinish.another_tile, " your"),
    (WayToFinish.speak, ""),
    (WayToFinish.speak_by_keyboard, ""),
  )

  tab = open_tab("/")
  for (keys, word) in [
    ("", "dazzling"),
    ("down", "Duchess"),
    ("down down", "darker"),
    ("up", "darker"),
    ("down down a", "dazzling"),
    ("a down backspace", "dazzling"),
    ("down escape", "dazzling"),
    ("down escape up", "darker"),
  ] {
    tab.type(field, "d")
    for key in keys.words() { tab.press(key) }
    expect highlighted(tab) == if keys.ends_with("escape") { "" } else { word }
    finish_word(tab, finish)
    expect draft(tab) == word + then and tab.value(field) == ""
    tab.click("Clear")
  }
}

test "a highlight is kept while the fox is away from the field, but not for his next word" {
  tab = open_tab("/")
  tab.type(field, "O d")
  tab.press("down")
  tab.click("Erase")
  expect tab.count(role(:option)) == 0
  tab.click(field)
  expect highlighted(tab) == "Duchess"
  for key in ["space", "d", "space"] { tab.press(key) }
  expect draft(tab) == "Duchess dazzling"
}

test "a click on a tile or a suggestion that finishes the word beats the highlight" {
  tab = open_tab("/")
  tab.type(field, "d")
  for _ in 0..2 { tab.press("down") }
  tab.click(each(css(".tray .tile", text: "Duchess"), role(:option, "Duchess")))
  expect draft(tab) == "Duchess" and tab.value(field) == ""
}

test "a sentence can be pasted with its punctuation and its quotation marks" {
  tab = open_tab("/")
  tab.paste(field, "“O Crow! Your voice is sweeter than honey.”")
  expect draft(tab) == "O Crow your voice is sweeter than honey" and tab.value(field) == ""
}

test "a typed mark leaves nothing in the field, but a stray character stays and costs no speech" {
  tab = open_tab("/")
  tab.type(field, "\"O... Crow?!\"")
  expect draft(tab) == "O Crow" and tab.value(field) == ""
  tab.click("Clear")
  tab.type(field, "O Crow# ")
  tab.click("Speak")
  wait(1s)
  expect draft(tab) == "O" and tab.value(field) == "Crow# "
  expect narration(tab) == "The fox has no tile for “Crow#”." and tab.count(css(".entry")) == 0
}

test "from the tile that she refused, Left and Right go to the gaps beside it" {
  set_time_limit(2m)
  (keys, edited) = each(
    ("right", "O Crow honey is your voice"),
    ("right right", "O Crow honey your is voice"),
    ("left", "O Crow is honey your voice"),
  )

  tab = open_tab("/")
  say(tab, "O Crow honey your voice")
  for key in keys.words() { tab.press_in(field, key) }
  tab.type(field, "is ")
  expect draft(tab) == edited
}

test "back at a crow that's been won, Speak and Enter say why the field's text stops a speech" {
  set_time_limit(3m)
  (text, reason) = each(
    ("your mumble is mumble than honey ", "A speech can have only one mumble."),
    ("your voice is darkr than honey ", "The fox has no tile for “darkr”."),
  )

  tab = open_tab("/")
  win_first_crow(tab)
  tab.click("Clear")
  tab.paste(field, text)
  for (is_reloading, is_by_key) in [(true, false), (true, true), (false, false), (false, true)] {
    expect narration(tab) == reason
    if is_reloading {
      tab.reload()
    } else {
      tab.click("Next crow")
      tab.back()
    }

    expect narration(tab).starts_with("Overcome")
    if is_by_key { tab.press_in(field, "enter") } else { tab.click("Speak") }
  }

  expect narration(tab) == reason
  expect tab.name_of(css(".victory .wedges")) == "3 of 3 wedges" and tab.count(css(".entry")) == 1
}

// What can happen to the game while text is waiting in the field.
type Interlude = nothing | win_elsewhere | finished_dare | surrender | fresh_start_elsewhere

fn go_through(tab: BrowserTab, interlude: Interlude) {
  if interlude == :nothing { return }
  store_notes(tab, 1, Notes { speeches: [speech_of(first_win)] })
  match interlude {
    :nothing | :win_elsewhere => {}
    :finished_dare => {
      tab.click("Accept the dare")
      for _ in 0..7 { make_call(tab, :complete) }
    }
    :surrender => see_her_rules(tab)
    :fresh_start_elsewhere => store_notes(tab, 1, Notes {})
  }
}

test "whatever has happened since the text was typed, Speak either speaks or says why not" {
  set_time_limit(4m)
  (interlude, is_reloading) = (each(Interlude.all), each(false, true))
  (text, line) = each(
    ("O Crow", "She closes her eyes and preens…"),
    ("x", "The fox has no tile for “x”."),
    ("mumble mu Crow ", "A speech can have only one mumble."),
  )

  tab = open_tab("/?crow=1")
  tab.set_frame_rate(4)
  tab.paste(field, text)
  go_through(tab, interlude)
  if is_reloading { tab.reload() }
  tab.click("Speak")
  expect narration(tab) == line
}
