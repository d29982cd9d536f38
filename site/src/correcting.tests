// Changing text that's waiting in the field.
import random { Rng }
import test_tabs { BrowserTab, css, open_tab, role }
import ./playing { draft, draft_and_field, field, narration }
import ./rules/crows { Crow }

with test_tabs

// Selects `size` characters of the field, after the first `from`.
fn select(tab: BrowserTab, from: Int, size: Int) {
  tab.press_in(field, "home")
  for _ in 0..from { tab.press("right") }
  for _ in 0..size { tab.press("shift+right") }
}

fn press_each(tab: BrowserTab, letters: Str) {
  for letter in letters.chars { tab.press("{letter}") }
}

test "a typo can be typed over, and the text waits for Speak" {
  tab = open_tab("/")
  tab.paste(field, "your voice is darkr than honey ")
  select(tab, 0, 5)
  var typed = ""
  for letter in "darker".chars {
    tab.press("{letter}")
    typed.push_char(letter)
    expect draft_and_field(tab) == ("your voice is", "{typed} than honey ")
  }

  tab.click("Speak")
  tab.click("Skip")
  expect tab.texts(css(".entry :is(.words, small)"))
    == ["your voice is darker than honey", "A whole compliment"]
}

test "a second mumble can be deleted or typed over, and the text waits for a space" {
  set_time_limit(2m)
  (from, size, key) = each((6, 0, "backspace"), (0, 0, "delete"), (0, 6, ""))
  tab = open_tab("/")
  tab.paste(field, "your mumble is mumble than honey ")
  select(tab, from, size)
  if not key.is_empty() {
    for _ in 0..6 { tab.press(key) }
    expect draft_and_field(tab) == ("your mumble is", " than honey ")
  }

  press_each(tab, "darker")
  expect draft_and_field(tab) == ("your mumble is", "darker than honey ")
  tab.press("space")
  expect draft_and_field(tab) == ("your mumble is darker than honey", "")
}

test "typing or pasting straight on finishes each word" {
  tab = open_tab("/")
  if each(true, false) {
    tab.type(field, "y v i sw t h ")
  } else {
    tab.paste(field, "y v i sw t h ")
  }

  expect draft_and_field(tab) == ("your voice is sweeter than honey", "")
}

test "spaces that a correction leaves behind don't stop a speech" {
  tab = open_tab("/")
  tab.paste(field, "O Crow x ")
  select(tab, 0, 1)
  tab.press("delete")
  expect draft_and_field(tab) == ("O Crow", " ")
  tab.press("enter")
  expect draft_and_field(tab) == ("O Crow", "") and tab.is_visible("Skip")
}

test "a word that has spaces around it has suggestions, and a tile finishes it" {
  tab = open_tab("/")
  tab.paste(field, "O x d ")
  select(tab, 0, 1)
  tab.press("delete")
  expect tab.texts(role(:option)) == ["dazzling", "Duchess", "darker"]
  if each(true, false) {
    for key in ["down", "space"] { tab.press(key) }
  } else {
    tab.press_in(css(".tray .tile", text: "Duchess"), "enter")
  }

  expect draft_and_field(tab) == ("O Duchess", "")
}

test "a tile finishes a word that's begun after waiting text, and otherwise comes after it all" {
  (tile, ending) = each(("honey", "honey"), ("and", "honey and"))
  tab = open_tab("/")
  tab.paste(field, "your voice is darkr than hon")
  select(tab, 4, 0)
  tab.press("e")
  tab.click(tile)
  expect draft_and_field(tab) == ("your voice is darker than {ending}", "")
}

test "once one typo is corrected, the page points out the next, until there's none" {
  tab = open_tab("/")
  tab.paste(field, "your voice is darkr thn honey ")
  select(tab, 4, 0)
  tab.press("e")
  expect narration(tab) == "The fox has no tile for “thn”." and tab.is_visible("No matches")
  select(tab, 9, 0)
  tab.press("a")
  expect narration(tab).starts_with("She’ll listen") and not tab.is_visible("No matches")
  expect draft_and_field(tab) == ("your voice is", "darker than honey ")
}

type Change = typing | pasting | backspace | delete
type WayToTake = space | mark | speak | tile

const scraps: List<Text> = ["d", "er", "gaze", "mu", "#"]

// Makes a random edit in the tab, and returns what a plain field would then hold.
fn edit_at_random(tab: BrowserTab, text: Str, edit rng: Rng) -> Text {
  var from = rng.below(text.size + 1)
  var to = min(from + rng.below(4), text.size), letters = ""
  select(tab, from, to - from)
  match Change.all[rng.below(Change.all.size)] {
    :typing => {
      letters = scraps[rng.below(scraps.size)]
      press_each(tab, letters)
    }
    :pasting => {
      letters = scraps[rng.below(scraps.size)]
      tab.paste(field, letters)
    }
    :backspace => {
      tab.press("backspace")
      if from == to { from = max(from - 1, 0) }
    }
    :delete => {
      tab.press("delete")
      if from == to { to = min(to + 1, text.size) }
    }
  }

  "{text[..from]}{letters}{text[to..]}"
}

// The tiles that the first crow has for these words once they're finished, as far as they go, if
// the speech has its mumble already.
fn plain_tiles(words: [Str]) -> List<Text> {
  tiles = Crow.numbered(1).puzzle().tiles().map(tile => Text(tile.text))
  var found = List<Text>()
  for word in words {
    found.push(tiles.first_where(tile => tile.lower_ascii().starts_with(word)) else break)
  }

  found
}

test "letters are edited as in a plain field, and then each word is taken once" {
  set_time_limit(4m)
  (finish, round) = (each(WayToTake.all), each(0..5))
  var rng = random.stream(round, Int(finish)), text = "mu is th x ho "
  tab = open_tab("/")
  tab.set_frame_rate(4)
  tab.paste(field, "mumble {text}")

  // Half the time the word that holds up the rest goes first, so that the rest could be taken.
  if rng.chance(0.5) {
    select(tab, 0, 2)
    tab.press("delete")
    text = " is th x ho "
  }

  for _ in 0..3 {
    text = edit_at_random(tab, text, edit rng)
    expect draft_and_field(tab) == ("mumble", text)
  }

  tab.press("end")
  match finish {
    :space => tab.press("space")
    :mark => tab.press("!")
    :speak => tab.click("Speak")
    :tile => tab.press_in(css(".tray .tile", text: "O"), "enter")
  }

  words = text.words().list()
  taken = plain_tiles(words)
  expect draft(tab) == (["mumble"] + taken + if finish == :tile { ["O"] } else { [] }).join(" ")
  expect tab.value(field).words().list() == words[taken.size..]
}
