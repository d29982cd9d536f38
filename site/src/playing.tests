// What the page tests do and read most often.
import json
import test_tabs { BrowserTab, css, open_tab, role }
import ./rules/listening { Verdict }
import ./rules/notebook { Notes }
import ./rules/plain_crow { plain_verdict }
import ./rules/taste { Taste }
import ./rules/words { Word }

pub fn pick(tab: BrowserTab, text: Str) {
  for word in text.words() { tab.click(word) }
}

// Makes this speech in place of the draft, and skips to her answer.
pub fn say(tab: BrowserTab, text: Str) {
  if not tab.is_disabled("Clear") { tab.click("Clear") }
  tab.type("Type a word", "{text} ")
  tab.click("Speak")
  tab.click("Skip")
}

pub fn draft(tab: BrowserTab) -> Text { tab.texts(css(".speech-line .tile")).join(" ") }
pub fn narration(tab: BrowserTab) -> Text { tab.texts(css(".narration")).join("") }
pub fn picture(tab: BrowserTab) -> Text { tab.name_of(css(".scene")) }

// Tests can't read styles, so these classes are from courtship.css.
pub fn narration_color(tab: BrowserTab) -> Text {
  is_red = tab.count(css(".narration.offended, .narration.wrong-call")) == 1
  is_green = tab.count(css(".narration.pleased, .narration.singing, .narration.right-call")) == 1
  match (is_red, is_green) {
    (true, true) => "both"
    (true, false) => "red"
    (false, true) => "green"
    (false, false) => "plain"
  }
}

pub const first_win = "O elegant peerless Crow Duchess Empress your gaze is darker than midnight"

pub fn win_first_crow(tab: BrowserTab) { say(tab, first_win) }

pub fn spoken(text: Str) -> List<Word> { words.parse(text) else panic("a typo") }

// Saves one crow's notes, as another tab would.
pub fn store_notes(tab: BrowserTab, number: Int, notes: Notes, is_heard: Bool = true) {
  text = "\{\"notes\":[[{number},{json.encode(notes)}]]}"
  tab.store(:unsent, "flatter-a-crow", text, is_heard: is_heard)
}

pub const eighth_win = "O elegant Crow Princess truly your voice which kings whom poets covet envy "
  + "is sweeter than starlight yet darker than honey amen"

// Opens a crow that one speech has won, and accepts the magpie's dare.
pub fn open_dare(number: Int, winning: Str) -> BrowserTab {
  tab = open_tab("/?crow={number}")
  tab.set_frame_rate(4)
  store_notes(tab, number, Notes { speeches: [spoken(winning)] })
  tab.click("Accept the dare")
  tab
}

// The magpie's speech that's on show.
pub fn posed(tab: BrowserTab) -> List<Word> { spoken(tab.texts(css(".posed label")).join(" ")) }

pub fn pick_call(tab: BrowserTab, call: Verdict) {
  tab.click(match call {
    :interrupted(at) => "She’ll cut in at word {at + 1}, “{posed(tab)[at].text}”"
    :unfinished => role(:radio, "She’ll wait for more")
    :complete => role(:radio, "It’s a whole compliment")
  })
}

// Confirms this call, and skips to her answer.
pub fn make_call(tab: BrowserTab, call: Verdict) {
  pick_call(tab, call)
  tab.click("Confirm my call")
  tab.click("Skip")
}

// Makes this many calls, as a fox who believes that she has this taste.
pub fn call_by(tab: BrowserTab, taste: Taste, count: Int) {
  for _ in 0..count { make_call(tab, plain_verdict(taste, posed(tab))) }
}
