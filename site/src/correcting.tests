// Changing text that's waiting in the field.
import test_tabs { BrowserTab, css, open_tab }
import ./playing { draft, narration }

with test_tabs

const field = "Type a word"

fn desk(tab: BrowserTab) -> (Text, Text) { (draft(tab), tab.value(field)) }

// Selects `size` characters of the field, after the first `from`.
fn select(tab: BrowserTab, from: Int, size: Int) {
  tab.press_in(field, "home")
  for _ in 0..from { tab.press("right") }
  for _ in 0..size { tab.press("shift+right") }
}

fn press_each(tab: BrowserTab, letters: Str) {
  for letter in letters.chars { tab.press("{letter}") }
}

test "a typo can be typed over, and the text waits for Speak" {
  tab = open_tab("/")
  tab.paste(field, "your voice is darkr than honey ")
  select(tab, 0, 5)
  var typed = ""
  for letter in "darker".chars {
    tab.press("{letter}")
    typed.push_char(letter)
    expect desk(tab) == ("your voice is", "{typed} than honey ")
  }

  tab.click("Speak")
  tab.click("Skip")
  expect tab.texts(css(".entry :is(.words, small)"))
    == ["your voice is darker than honey", "A whole compliment"]
}

test "a second mumble can be deleted or typed over, and the text waits for a space" {
  set_time_limit(2m)
  (from, size, key) = each((6, 0, "backspace"), (0, 0, "delete"), (0, 6, ""))
  tab = open_tab("/")
  tab.paste(field, "your mumble is mumble than honey ")
  select(tab, from, size)
  if not key.is_empty() {
    for _ in 0..6 { tab.press(key) }
    expect desk(tab) == ("your mumble is", " than honey ")
  }

  press_each(tab, "darker")
  expect desk(tab) == ("your mumble is", "darker than honey ")
  tab.press("space")
  expect desk(tab) == ("your mumble is darker than honey", "")
}

test "typing or pasting straight on finishes each word" {
  tab = open_tab("/")
  if each(true, false) {
    tab.type(field, "y v i sw t h ")
  } else {
    tab.paste(field, "y v i sw t h ")
  }

  expect desk(tab) == ("your voice is sweeter than honey", "")
}
