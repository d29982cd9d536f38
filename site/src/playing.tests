// What the page tests do and read most often.
import json
import test_tabs { BrowserTab, css }
import ./rules/notebook { Notes }
import ./rules/words { Word }

pub fn pick(tab: BrowserTab, text: Str) {
  for word in text.words() { tab.click(word) }
}

// Makes this speech in place of the draft, and skips to her answer.
pub fn say(tab: BrowserTab, text: Str) {
  if not tab.is_disabled("Clear") { tab.click("Clear") }
  tab.type("Type a word", "{text} ")
  tab.click("Speak")
  tab.click("Skip")
}

pub fn draft(tab: BrowserTab) -> Text { tab.texts(css(".speech-line .tile")).join(" ") }
pub fn narration(tab: BrowserTab) -> Text { tab.texts(css(".narration")).join("") }
pub fn picture(tab: BrowserTab) -> Text { tab.name_of(css(".scene")) }

pub const first_win = "O elegant peerless Crow Duchess Empress your gaze is darker than midnight"

pub fn win_first_crow(tab: BrowserTab) { say(tab, first_win) }

pub fn spoken(text: Str) -> List<Word> { words.parse(text) else panic("a typo") }

// Saves one crow's notes, as another tab would.
pub fn store_notes(tab: BrowserTab, number: Int, notes: Notes, is_heard: Bool = true) {
  text = "\{\"notes\":[[{number},{json.encode(notes)}]]}"
  tab.store(:unsent, "flatter-a-crow", text, is_heard: is_heard)
}
