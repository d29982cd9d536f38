// What the page tests do and read most often.
import test_tabs { BrowserTab, css }

pub fn pick(tab: BrowserTab, text: Str) {
  for word in text.words() { tab.click(word) }
}

// Makes this speech in place of the draft, and skips to her answer.
pub fn say(tab: BrowserTab, text: Str) {
  if not tab.is_disabled("Clear") { tab.click("Clear") }
  tab.type("Type a word", "{text} ")
  tab.click("Speak")
  tab.click("Skip")
}

pub fn draft(tab: BrowserTab) -> Text { tab.texts(css(".speech-line .tile")).join(" ") }
pub fn narration(tab: BrowserTab) -> Text { tab.texts(css(".narration")).join("") }
pub fn picture(tab: BrowserTab) -> Text { tab.name_of(css(".scene")) }

pub const first_win = "O elegant peerless Crow Duchess Empress your gaze is darker than midnight"

pub fn win_first_crow(tab: BrowserTab) { say(tab, first_win) }
