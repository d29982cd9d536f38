// Typing a speech on the page. rules/typing.tests has how text is read, and test/composing.mjs has
// text from an input method.
import random { Rng }
import test_tabs { BrowserTab, css, open_tab, role, wait }
import ./playing {
  draft, draft_and_field, field, make_call, narration, notebook_lines, say, see_her_rules,
  store_notes, win_first_crow,
}
import ./rules/crows { Crow }
import ./rules/notebook { Notes }
import ./rules/speeches { first_win, speech_of }

with test_tabs

const only_one = "A speech can have only one mumble."

// Finishing a word.

test "Enter finishes a word that's begun, and otherwise makes the speech" {
  tab = open_tab("/")
  tab.type(field, "o e")
  expect draft(tab) == "O" and tab.value(field) == "e"
  expect tab.texts(role(:option)) == ["elegant", "Empress"]
  tab.press("enter")
  expect draft(tab) == "O elegant" and tab.value(field) == ""
  tab.press("enter")
  wait(1s)
  expect tab.texts(css(".entry .words")) == ["O elegant"]
}

test "typing or pasting straight on finishes each word" {
  tab = open_tab("/")
  if each(true, false) {
    tab.type(field, "y v i sw t h ")
  } else {
    tab.paste(field, "y v i sw t h ")
  }

  expect draft_and_field(tab) == ("your voice is sweeter than honey", "")
}

test "a sentence can be pasted with its punctuation and its quotation marks" {
  tab = open_tab("/")
  tab.paste(field, "“O Crow! Your voice is sweeter than honey.”")
  expect draft(tab) == "O Crow your voice is sweeter than honey" and tab.value(field) == ""
}

test "a typed mark leaves nothing in the field, but a stray character stays and costs no speech" {
  tab = open_tab("/")
  tab.type(field, "\"O... Crow?!\"")
  expect draft(tab) == "O Crow" and tab.value(field) == ""
  tab.click("Clear")
  tab.type(field, "O Crow# ")
  tab.click("Speak")
  wait(1s)
  expect draft(tab) == "O" and tab.value(field) == "Crow# "
  expect narration(tab) == "The fox has no tile for “Crow#”." and tab.count(css(".entry")) == 0
}

test "a word that's left in the field is part of the speech" {
  tab = open_tab("/")
  tab.type(field, "O Crow")
  tab.click("Speak")
  wait(1s)
  expect tab.texts(css(".entry .words")) == ["O Crow"]
}

test "a word that's left in the field comes before the tile that's clicked next" {
  tab = open_tab("/")
  tab.type(field, "O Crow")
  tab.click("Empress")
  expect draft(tab) == "O Crow Empress" and tab.value(field) == ""
}

test "a tile can finish the word that's begun, and only such a tile is struck out meanwhile" {
  tab = open_tab("/")
  for text in ["O Duchess", "O your"] { say(tab, text) }
  expect tab.texts(css(".tray .refused")) == ["Duchess", "your"]
  tab.type(field, "d")
  expect tab.texts(css(".tray .refused")) == ["Duchess"]
  tab.click(css(".tray .tile", text: "darker"))
  expect draft(tab) == "O darker" and tab.value(field) == ""
}

test "no control of the speech but Clear loses what's been typed" {
  set_time_limit(3m)
  text = each("Crow", "vioce is sweeter")
  tab = open_tab("/")
  for control in ["Empress", "Erase", "Remove word 1, O", "Insert at the start", "Speak"] {
    tab.type(field, "O {text}")
    tab.click(control)
    expect "{draft(tab)} {tab.value(field)}".contains(text)
    tab.click("Clear")
  }
}

// The highlighted suggestion.

test "Speak takes the suggestion that's highlighted" {
  tab = open_tab("/")
  tab.type(field, "O elegant Crow d")
  tab.press("down")
  tab.click("Speak")
  wait(3s)
  expect tab.texts(css(".entry .words")) == ["O elegant Crow Duchess"]
  expect narration(tab)
    == "A proper compliment! But she still longs to hear “peerless” and “midnight”."
}

fn highlighted(tab: BrowserTab) -> Text {
  tab.texts(css("[role=option][aria-selected=true]")).join("")
}

type WayToFinish =
  | enter
  | space
  | comma
  | exclamation
  | pasted_words
  | another_tile
  | speak
  | speak_by_keyboard

fn finish_word(tab: BrowserTab, finish: WayToFinish) {
  match finish {
    :enter => tab.press("enter")
    :space => tab.press("space")
    :comma => tab.press(",")
    :exclamation => tab.press("!")
    :pasted_words => tab.paste(field, " d ")
    :another_tile => tab.click(css(".tray .tile", text: "your"))
    :speak => tab.click("Speak")
    :speak_by_keyboard => tab.press_in("Speak", "enter")
  }
}

test "whatever finishes a typed word takes the suggestion that's highlighted" {
  set_time_limit(4m)
  (finish, then) = each(
    (WayToFinish.enter, ""),
    (WayToFinish.space, ""),
    (WayToFinish.comma, ""),
    (WayToFinish.exclamation, ""),
    (WayToFinish.pasted_words, " dazzling"),
    (WayToFinish.another_tile, " your"),
    (WayToFinish.speak, ""),
    (WayToFinish.speak_by_keyboard, ""),
  )

  tab = open_tab("/")
  for (keys, word) in [
    ("", "dazzling"),
    ("down", "Duchess"),
    ("down down", "darker"),
    ("up", "darker"),
    ("down down a", "dazzling"),
    ("a down backspace", "dazzling"),
    ("down escape", "dazzling"),
    ("down escape up", "darker"),
  ] {
    tab.type(field, "d")
    for key in keys.words() { tab.press(key) }
    expect highlighted(tab) == if keys.ends_with("escape") { "" } else { word }
    finish_word(tab, finish)
    expect draft(tab) == word + then and tab.value(field) == ""
    tab.click("Clear")
  }
}

test "a highlight is kept while the fox is away from the field, but not for his next word" {
  tab = open_tab("/")
  tab.type(field, "O d")
  tab.press("down")
  tab.click("Erase")
  expect tab.count(role(:option)) == 0
  tab.click(field)
  expect highlighted(tab) == "Duchess"
  for key in ["space", "d", "space"] { tab.press(key) }
  expect draft(tab) == "Duchess dazzling"
}

test "a click on a tile or a suggestion that finishes the word beats the highlight" {
  tab = open_tab("/")
  tab.type(field, "d")
  for _ in 0..2 { tab.press("down") }
  tab.click(each(css(".tray .tile", text: "Duchess"), role(:option, "Duchess")))
  expect draft(tab) == "Duchess" and tab.value(field) == ""
}

// The keys that work on the tiles.

test "Backspace and the arrows work on the tiles only while the field is empty" {
  tab = open_tab("/")
  tab.type(field, "o honey crow ")
  expect tab.value(field) == ""
  tab.press("left")
  tab.press("backspace")
  tab.type(field, "peer d")
  tab.press("backspace")
  expect draft(tab) == "O peerless Crow"
}

test "from the tile that she refused, Left and Right go to the gaps beside it" {
  set_time_limit(2m)
  (keys, edited) = each(
    ("right", "O Crow honey is your voice"),
    ("right right", "O Crow honey your is voice"),
    ("left", "O Crow is honey your voice"),
  )

  tab = open_tab("/")
  say(tab, "O Crow honey your voice")
  for key in keys.words() { tab.press_in(field, key) }
  tab.type(field, "is ")
  expect draft(tab) == edited
}

// Text that stops a speech.

test "a word that has no tile is pointed out, and doesn't cost a speech" {
  tab = open_tab("/")
  tab.type(field, "O truly Crow")
  tab.click("Speak")
  wait(1s)
  expect narration(tab) == "The fox has no tile for “truly”."
  expect tab.count(css(".entry")) == 0
  tab.click("Clear")
  expect tab.value(field) == "" and draft(tab) == ""
}

test "back at a crow that's been won, Speak and Enter say why the field's text stops a speech" {
  set_time_limit(3m)
  (text, reason) = each(
    ("your mumble is mumble than honey ", only_one),
    ("your voice is darkr than honey ", "The fox has no tile for “darkr”."),
  )

  tab = open_tab("/")
  win_first_crow(tab)
  tab.click("Clear")
  tab.paste(field, text)
  for (is_reloading, is_by_key) in [(true, false), (true, true), (false, false), (false, true)] {
    expect narration(tab) == reason
    if is_reloading {
      tab.reload()
    } else {
      tab.click("Next crow")
      tab.back()
    }

    expect narration(tab).starts_with("Overcome")
    if is_by_key { tab.press_in(field, "enter") } else { tab.click("Speak") }
  }

  expect narration(tab) == reason
  expect tab.name_of(css(".victory .wedges")) == "3 of 3 wedges" and tab.count(css(".entry")) == 1
}

// What can happen to the game while text is waiting in the field.
type Interlude = nothing | win_elsewhere | finished_dare | surrender | fresh_start_elsewhere

fn go_through(tab: BrowserTab, interlude: Interlude) {
  if interlude == :nothing { return }
  store_notes(tab, 1, Notes { speeches: [speech_of(first_win)] })
  match interlude {
    :nothing | :win_elsewhere => {}
    :finished_dare => {
      tab.click("Accept the dare")
      for _ in 0..7 { make_call(tab, :complete) }
    }
    :surrender => see_her_rules(tab)
    :fresh_start_elsewhere => store_notes(tab, 1, Notes {})
  }
}

test "whatever has happened since the text was typed, Speak either speaks or says why not" {
  set_time_limit(4m)
  (interlude, is_reloading) = (each(Interlude.all), each(false, true))
  (text, line) = each(
    ("O Crow", "She closes her eyes and preens…"),
    ("x", "The fox has no tile for “x”."),
    ("mumble mu Crow ", only_one),
  )

  tab = open_tab("/?crow=1")
  tab.set_frame_rate(4)
  tab.paste(field, text)
  go_through(tab, interlude)
  if is_reloading { tab.reload() }
  tab.click("Speak")
  expect narration(tab) == line
}

// A second mumble.

test "a second mumble stays in the field, and the tile works again once the first is removed" {
  tab = open_tab("/")
  tab.paste(field, "your mumble is mumble than honey ")
  for _ in 0..2 {
    expect draft(tab) == "your mumble is" and tab.value(field) == "mumble than honey "
    expect narration(tab) == only_one and tab.is_disabled("mumble")
    tab.click("Speak")
  }

  expect notebook_lines(tab) == [] and not tab.is_visible("Skip")
  tab.type(field, "")
  tab.click("Remove word 2, mumble")
  expect not tab.is_disabled("mumble") and narration(tab) != only_one
  for key in ["m", "space", "m", "u", "space"] { tab.press_in(field, key) }
  expect draft(tab) == "your is midnight mumble"
}

test "nothing that finishes a typed word makes a second mumble" {
  set_time_limit(2m)
  tab = open_tab("/")
  tab.type(field, "m")
  expect tab.texts(role(:option)) == ["midnight", "mumble"]
  for key in ["down", "space", "m"] { tab.press(key) }
  expect draft(tab) == "mumble" and tab.texts(role(:option)) == ["midnight"]
  tab.press("u")
  for key in ["enter", "space", "enter"] {
    tab.press(key)
    expect draft(tab) == "mumble" and narration(tab) == only_one
  }

  tab.click("Crow")
  expect draft(tab) == "mumble Crow" and tab.value(field) == "mu " and notebook_lines(tab) == []
}

test "text that a mumble held up is taken like any typed word, once that mumble has gone" {
  set_time_limit(2m)
  (control, speech) = each(
    ("Speak", "your mumble is sweeter"),
    ("than", "your mumble is sweeter than"),
    ("mumble", "your mumble is sweeter"),
  )

  tab = open_tab("/")
  say(tab, "your than")
  tab.click("Clear")
  tab.paste(field, "your mumble mumble is sweeter ")
  tab.click("Remove word 2, mumble")
  expect tab.value(field) == "mumble is sweeter " and tab.texts(css(".tray .refused")) == []
  tab.click(control)
  expect draft(tab) == speech and tab.value(field) == ""
  expect tab.is_visible("Skip") == (control == "Speak")
}

test "a mumble that she refused is replaced by the next word, which frees it" {
  tab = open_tab("/?crow=7")
  say(tab, "your gaze is darker than honey yet darker than honey mumble")
  expect narration(tab) == "She cuts you off at word 11, “mumble”. No ending could save that."
  expect tab.is_disabled("mumble")

  // The list loses its highlighted word here, since the mumble is no longer picked out.
  tab.type(field, "m")
  tab.press("down")
  if each(true, false) {
    tab.click("Insert at the start")
    tab.press_in(field, "space")
    expect draft(tab).starts_with("midnight your") and draft(tab).ends_with("honey mumble")
  } else {
    tab.type(field, "")
    tab.paste(field, "far mumble ")
    expect draft(tab).ends_with("honey far mumble") and tab.value(field) == ""
  }
}

// Correcting text that's waiting in the field.

// Selects `size` characters of the field, after the first `from`.
fn select(tab: BrowserTab, from: Int, size: Int) {
  tab.press_in(field, "home")
  for _ in 0..from { tab.press("right") }
  for _ in 0..size { tab.press("shift+right") }
}

fn press_each(tab: BrowserTab, letters: Str) {
  for letter in letters.chars { tab.press("{letter}") }
}

test "a typo can be typed over, and the text waits for Speak" {
  tab = open_tab("/")
  tab.paste(field, "your voice is darkr than honey ")
  select(tab, 0, 5)
  var typed = ""
  for letter in "darker".chars {
    tab.press("{letter}")
    typed.push_char(letter)
    expect draft_and_field(tab) == ("your voice is", "{typed} than honey ")
  }

  tab.click("Speak")
  tab.click("Skip")
  expect notebook_lines(tab) == ["your voice is darker than honey", "A whole compliment"]
}

test "a second mumble can be deleted or typed over, and the text waits for a space" {
  set_time_limit(2m)
  (from, size, key) = each((6, 0, "backspace"), (0, 0, "delete"), (0, 6, ""))
  tab = open_tab("/")
  tab.paste(field, "your mumble is mumble than honey ")
  select(tab, from, size)
  if not key.is_empty() {
    for _ in 0..6 { tab.press(key) }
    expect draft_and_field(tab) == ("your mumble is", " than honey ")
  }

  press_each(tab, "darker")
  expect draft_and_field(tab) == ("your mumble is", "darker than honey ")
  tab.press("space")
  expect draft_and_field(tab) == ("your mumble is darker than honey", "")
}

test "spaces that a correction leaves behind don't stop a speech" {
  tab = open_tab("/")
  tab.paste(field, "O Crow x ")
  select(tab, 0, 1)
  tab.press("delete")
  expect draft_and_field(tab) == ("O Crow", " ")
  tab.press("enter")
  expect draft_and_field(tab) == ("O Crow", "") and tab.is_visible("Skip")
}

test "a word that has spaces around it has suggestions, and a tile finishes it" {
  tab = open_tab("/")
  tab.paste(field, "O x d ")
  select(tab, 0, 1)
  tab.press("delete")
  expect tab.texts(role(:option)) == ["dazzling", "Duchess", "darker"]
  if each(true, false) {
    for key in ["down", "space"] { tab.press(key) }
  } else {
    tab.press_in(css(".tray .tile", text: "Duchess"), "enter")
  }

  expect draft_and_field(tab) == ("O Duchess", "")
}

test "a tile finishes a word that's begun after waiting text, and otherwise comes after it all" {
  (tile, ending) = each(("honey", "honey"), ("and", "honey and"))
  tab = open_tab("/")
  tab.paste(field, "your voice is darkr than hon")
  select(tab, 4, 0)
  tab.press("e")
  tab.click(tile)
  expect draft_and_field(tab) == ("your voice is darker than {ending}", "")
}

test "once one typo is corrected, the page points out the next, until there's none" {
  tab = open_tab("/")
  tab.paste(field, "your voice is darkr thn honey ")
  select(tab, 4, 0)
  tab.press("e")
  expect narration(tab) == "The fox has no tile for “thn”." and tab.is_visible("No matches")
  select(tab, 9, 0)
  tab.press("a")
  expect narration(tab).starts_with("She’ll listen") and not tab.is_visible("No matches")
  expect draft_and_field(tab) == ("your voice is", "darker than honey ")
}

type Change = typing | pasting | backspace | delete
type WayToTake = space | mark | speak | tile

const scraps: List<Text> = ["d", "er", "gaze", "mu", "#"]

// Makes a random edit in the tab, and returns what a plain field would then hold.
fn edit_at_random(tab: BrowserTab, text: Str, edit rng: Rng) -> Text {
  var from = rng.below(text.size + 1)
  var to = min(from + rng.below(4), text.size), letters = ""
  select(tab, from, to - from)
  match Change.all[rng.below(Change.all.size)] {
    :typing => {
      letters = scraps[rng.below(scraps.size)]
      press_each(tab, letters)
    }
    :pasting => {
      letters = scraps[rng.below(scraps.size)]
      tab.paste(field, letters)
    }
    :backspace => {
      tab.press("backspace")
      if from == to { from = max(from - 1, 0) }
    }
    :delete => {
      tab.press("delete")
      if from == to { to = min(to + 1, text.size) }
    }
  }

  "{text[..from]}{letters}{text[to..]}"
}

// The tiles that the first crow has for these words once they're finished, as far as they go, if
// the speech has its mumble already.
fn plain_tiles(words: [Str]) -> List<Text> {
  tiles = Crow.numbered(1).puzzle().tiles().map(tile => Text(tile.text))
  var found = List<Text>()
  for word in words {
    found.push(tiles.first_where(tile => tile.lower_ascii().starts_with(word)) else break)
  }

  found
}

test "letters are edited as in a plain field, and then each word is taken once" {
  set_time_limit(4m)
  (finish, round) = (each(WayToTake.all), each(0..5))
  var rng = random.stream(round, Int(finish)), text = "mu is th x ho "
  tab = open_tab("/")
  tab.set_frame_rate(4)
  tab.paste(field, "mumble {text}")

  // Half the time the word that holds up the rest goes first, so that the rest could be taken.
  if rng.chance(0.5) {
    select(tab, 0, 2)
    tab.press("delete")
    text = " is th x ho "
  }

  for _ in 0..3 {
    text = edit_at_random(tab, text, edit rng)
    expect draft_and_field(tab) == ("mumble", text)
  }

  tab.press("end")
  match finish {
    :space => tab.press("space")
    :mark => tab.press("!")
    :speak => tab.click("Speak")
    :tile => tab.press_in(css(".tray .tile", text: "O"), "enter")
  }

  words = text.words().list()
  taken = plain_tiles(words)
  expect draft(tab) == (["mumble"] + taken + if finish == :tile { ["O"] } else { [] }).join(" ")
  expect tab.value(field).words().list() == words[taken.size..]
}
