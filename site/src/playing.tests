// What the page tests do and read most often.
import json
import test_tabs { BrowserTab, css, open_tab, role }
import ./rules/listening { Verdict }
import ./rules/notebook { Notes }
import ./rules/plain_crow { plain_verdict }
import ./rules/speeches { first_win, speech_of }
import ./rules/taste { Taste }
import ./rules/words { Word }

pub const field = "Type a word"
pub const slot_key = "flatter-a-crow"

pub fn pick(tab: BrowserTab, text: Str) {
  for word in text.words() { tab.click(word) }
}

// Makes this speech in place of the draft, and skips to her answer.
pub fn say(tab: BrowserTab, text: Str) {
  if not tab.is_disabled("Clear") { tab.click("Clear") }
  tab.type(field, "{text} ")
  tab.click("Speak")
  tab.click("Skip")
}

pub fn draft(tab: BrowserTab) -> Text { tab.texts(css(".speech-line .tile")).join(" ") }
pub fn draft_and_field(tab: BrowserTab) -> (Text, Text) { (draft(tab), tab.value(field)) }
pub fn narration(tab: BrowserTab) -> Text { tab.texts(css(".narration")).join("") }
pub fn notebook_lines(tab: BrowserTab) -> List<Text> { tab.texts(css(".entry :is(.words, small)")) }
pub fn crow_name(tab: BrowserTab) -> Text { tab.texts(css(".plaque h2")).join("") }
pub fn has_offer(tab: BrowserTab) -> Bool { tab.count(css(".offer")) == 1 }
pub fn picture(tab: BrowserTab) -> Text { tab.name_of(css(".scene")) }

// Tests can't read styles, so these classes are from courtship.css.
pub fn narration_color(tab: BrowserTab) -> Text {
  is_red = tab.count(css(".narration.offended, .narration.wrong-call")) == 1
  is_green = tab.count(css(".narration.pleased, .narration.singing, .narration.right-call")) == 1
  match (is_red, is_green) {
    (true, true) => "both"
    (true, false) => "red"
    (false, true) => "green"
    (false, false) => "plain"
  }
}

pub fn win_first_crow(tab: BrowserTab) { say(tab, first_win) }

pub fn start_over(tab: BrowserTab) {
  for control in ["Start this crow over", "Give it back"] { tab.click(control) }
}

// Turns down the magpie's offer.
pub fn see_her_rules(tab: BrowserTab) {
  for control in ["See her rules", "Give up the dare"] { tab.click(control) }
}

// Goes to a resident by the list of crows.
pub fn go_to(tab: BrowserTab, name: Str) {
  tab.click("Crows")
  tab.click(css(".residents .name", text: name))
}

// Saves one crow's notes, as another tab would.
pub fn store_notes(tab: BrowserTab, number: Int, notes: Notes, is_heard: Bool = true) {
  text = "\{\"notes\":[[{number},{json.encode(notes)}]]}"
  tab.store(:unsent, slot_key, text, is_heard: is_heard)
}

// Saves a speech without making it, which is quicker, most of all if it has thousands of tiles.
pub fn open_after_speech(number: Int, text: Str) -> BrowserTab {
  tab = open_tab("/?crow={number}")
  store_notes(tab, number, Notes { speeches: [speech_of(text)] })
  tab
}

// Opens a crow that one speech has won, and accepts the magpie's dare.
pub fn open_dare(number: Int, winning: Str) -> BrowserTab {
  tab = open_after_speech(number, winning)
  tab.set_frame_rate(4)
  tab.click("Accept the dare")
  tab
}

// The magpie's speech that's on show.
pub fn posed(tab: BrowserTab) -> List<Word> { speech_of(tab.texts(css(".posed label")).join(" ")) }

pub fn pick_call(tab: BrowserTab, call: Verdict) {
  tab.click(match call {
    :interrupted(at) => "She’ll cut in at word {at + 1}, “{posed(tab)[at].text}”"
    :unfinished => role(:radio, "She’ll wait for more")
    :complete => role(:radio, "It’s a whole compliment")
  })
}

// Confirms this call, and skips to her answer.
pub fn make_call(tab: BrowserTab, call: Verdict) {
  pick_call(tab, call)
  tab.click("Confirm my call")
  tab.click("Skip")
}

// Makes this many calls, as a fox who believes that she has this taste.
pub fn call_by(tab: BrowserTab, taste: Taste, count: Int) {
  for _ in 0..count { make_call(tab, plain_verdict(taste, posed(tab))) }
}
